Revised account: Mill Lane, Area A
Quoted rates hold within 20% of each quoted quantity.

Excavation
Item  Description                  Unit  Quoted    Rate  Measured  New rate    Amount  Basis
P1    Pits to 0.5 m deep           each       5   85.00         9     73.89    665.00  overrun
P2    Pits 0.5 to 1.2 m deep       each       2  300.00         2    300.00    600.00  within band
D1    Ditches                      m         40   50.00        49     48.16  2,360.00  overrun
L1    Occupation layers            m2        60   12.00        27     14.44    390.00  underrun
F112  pit, 1.8 x 1.6 x 1.5 m       each       -       -         1    518.40    518.40  derived
F203  gully, 9 x 0.7 x 0.4 m       m          -       -         9     16.00    144.00  derived
F401  posthole, 0.6 x 0.6 x 0.4 m  each       -       -         1     21.60     21.60  derived
F402  well, 2.2 x 2.2 x 4.5 m      each       -       -         1         -         -  unpriced
F501  grave, 1.9 x 0.6 x 0.7 m     each       -       -         1         -         -  unpriced

Cleaning of finds
Item     Description  Unit  Quoted   Rate  Measured  New rate  Amount  Basis
M1       pottery      kg        14  22.00      24.9     20.25  504.20  overrun
M2       animal bone  kg         8  16.00      8.25     16.00  132.00  within band
tile     1 bag        kg         -      -       2.6     18.00   46.80  derived
leather  1 bag        kg         -      -      0.42         -       -  unpriced

Reporting on finds
Item     Description  Unit  Quoted  Rate  Measured  New rate    Amount  Basis
M1       pottery      each     800  1.10     1,500      0.96  1,440.00  overrun
M2       animal bone  each     400  0.90       430      0.90    387.00  within band
tile     1 bag        each       -     -        64      0.80     51.20  derived
leather  1 bag        each       -     -         3         -         -  unpriced

Storage of finds
Item     Description  Unit  Quoted   Rate  Measured  New rate  Amount  Basis
M1       pottery      box        3  95.00         5     85.00  425.00  overrun
M2       animal bone  box        2  95.00         2     95.00  190.00  within band
tile     1 bag        box        -      -         1     70.00   70.00  derived
leather  1 bag        kg         -      -      0.42         -       -  unpriced

How the new rates were reached
P1    excavation  labor 540.00 + fixed costs 125.00
D1    excavation  labor 1,960.00 + fixed costs 400.00
L1    excavation  labor 270.00 + fixed costs 120.00
F112  excavation  labor rate of P2, 240.00 x 4.32 m3 found / 2 m3 assumed per unit
F203  excavation  labor rate of D1, 40.00 x 0.28 m3 found / 0.7 m3 assumed per unit
F401  excavation  labor rate of P1, 60.00 x 0.144 m3 found / 0.4 m3 assumed per unit
M1    cleaning    labor 448.20 + fixed costs 56.00
tile  cleaning    labor rate of M1
M1    reporting   labor 1,200.00 + fixed costs 240.00
tile  reporting   labor rate of M1
M1    storage     labor 350.00 + fixed costs 75.00
tile  storage     labor rate of M1

Left for negotiation
F402     excavation  well, 2.2 x 2.2 x 4.5 m: it differs too much in size from the comparable items
F501     excavation  grave, 1.9 x 0.6 x 0.7 m: the quote has nothing of a comparable kind
leather  cleaning    1 bag: the quote has nothing of a comparable kind
leather  reporting   1 bag: the quote has nothing of a comparable kind
leather  storage     1 bag: the quote has nothing of a comparable kind

Figures to negotiate on
Kind   Number    m    m2     m3
well        1  2.2  4.84  21.78
grave       1  1.9  1.14  0.798

Summary
                      Quoted   Revised     Change
Excavation          3,745.00  4,699.00    +954.00  and 2 unpriced lines
Cleaning of finds     436.00    683.00    +247.00  and 1 unpriced line
Reporting on finds  1,240.00  1,878.20    +638.20  and 1 unpriced line
Storage of finds      475.00    685.00    +210.00  and 1 unpriced line
Total               5,896.00  7,945.20  +2,049.20  and 5 unpriced lines
