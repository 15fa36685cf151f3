Revised account: Mill Lane, Area A
Quoted rates hold within 20% of each quoted quantity.

Excavation
Item  Description                  Unit  Quoted    Rate  Measured  New rate    Amount  Basis
P1    Pits to 0.5 m deep           each       5   85.00         9     73.89    665.00  overrun
P2    Pits 0.5 to 1.2 m deep       each       2  300.00         2    300.00    600.00  within band
D1    Ditches                      m         40   50.00        49     48.98  2,400.00  overrun
L1    Occupation layers            m2        60   12.00        27     14.44    390.00  underrun
F112  pit, 1.8 x 1.6 x 1.5 m       each       -       -         1    518.40    518.40  derived
F203  gully, 9 x 0.7 x 0.4 m       m          -       -         9     16.00    144.00  derived
F401  posthole, 0.6 x 0.6 x 0.4 m  each       -       -         1     21.60     21.60  derived
F402  well, 2.2 x 2.2 x 4.5 m      each       -       -         1         -         -  unpriced
F501  grave, 1.9 x 0.6 x 0.7 m     each       -       -         1         -         -  unpriced

How the new rates were reached
P1    excavation  labor 540.00 + fixed costs 125.00
D1    excavation  held at the price of 48, the edge of the band: labor 1,960.00 + fixed costs 440.00
L1    excavation  labor 270.00 + fixed costs 120.00
F112  excavation  labor rate of P2, 240.00 x 4.32 m3 found / 2 m3 assumed per unit
F203  excavation  labor rate of D1, 40.00 x 0.28 m3 found / 0.7 m3 assumed per unit
F401  excavation  labor rate of P1, 60.00 x 0.144 m3 found / 0.4 m3 assumed per unit

Left for negotiation
F402  excavation  well, 2.2 x 2.2 x 4.5 m: it differs too much in size from the comparable items
F501  excavation  grave, 1.9 x 0.6 x 0.7 m: the quote has nothing of a comparable kind

Summary
         Quoted   Revised   Change
Total  3,745.00  4,739.00  +994.00  and 2 unpriced lines
