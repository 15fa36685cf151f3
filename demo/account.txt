Revised account: Mill Lane, Area A
Quoted rates hold within 20% of each quoted quantity.

Excavation
Item  Description                  Unit  Quoted    Rate  Measured  New rate    Amount  Basis
P1    Pits to 0.5 m deep           each       5   85.00         9     73.89    665.00  overrun
P2    Pits 0.5 to 1.2 m deep       each       2  300.00         2    300.00    600.00  within band
D1    Ditches                      m         40   50.00        49     48.98  2,400.00  overrun
L1    Occupation layers            m2        60   12.00        27     14.44    390.00  underrun
F112  pit, 1.8 x 1.6 x 1.5 m       each       -       -         1         -         -  unpriced
F203  gully, 9 x 0.7 x 0.4 m       each       -       -         1         -         -  unpriced
F401  posthole, 0.6 x 0.6 x 0.4 m  each       -       -         1         -         -  unpriced
F402  well, 2.2 x 2.2 x 4.5 m      each       -       -         1         -         -  unpriced
F501  grave, 1.9 x 0.6 x 0.7 m     each       -       -         1         -         -  unpriced

How the new rates were reached
P1  excavation  labor 540.00 + fixed costs 125.00
D1  excavation  held at the price of 48, the edge of the band: labor 1,960.00 + fixed costs 440.00
L1  excavation  labor 270.00 + fixed costs 120.00

Left for negotiation
F112  excavation  pit, 1.8 x 1.6 x 1.5 m: the quote has nothing of a comparable kind
F203  excavation  gully, 9 x 0.7 x 0.4 m: the quote has nothing of a comparable kind
F401  excavation  posthole, 0.6 x 0.6 x 0.4 m: the quote has nothing of a comparable kind
F402  excavation  well, 2.2 x 2.2 x 4.5 m: the quote has nothing of a comparable kind
F501  excavation  grave, 1.9 x 0.6 x 0.7 m: the quote has nothing of a comparable kind

Summary
         Quoted   Revised   Change
Total  3,745.00  4,055.00  +310.00  and 5 unpriced lines
