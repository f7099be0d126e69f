Parts to stock: 7
Part    Stock  Was  Required  Name
LOCK        1    1         1  Lockout kit
AID         1    1         1  First aid kit
OIL         1    2            Hydraulic oil, 5 l
FILTER      1    1            Hydraulic filter
HOSE        1    0            Pressure hose
RELAY       1    0            Contactor
FUSE        3    3         2  Fuse

Parts to load: 2
Part   Units  Value  Name
HOSE       1  38.00  Pressure hose
RELAY      1  48.00  Contactor

Parts to unload: 1
Part  Units  Value  Name
OIL       1  30.00  Hydraulic oil, 5 l

Spend: 86.00 of 93.00

         Completed on first visit  Weight (kg)   Value
Old kit                   2 of 11       11.960  159.50
New kit                   5 of 11        9.360  215.50
Limit                                   12.000  400.00

Jobs won: 4
Job  Date        Needs
103  2026-11-05  1 x RELAY, 3 x FUSE
107  2026-11-12  1 x OIL, 1 x HOSE
109  2026-11-17  1 x RELAY, 3 x FUSE
111  2026-11-20  1 x OIL, 1 x HOSE

Jobs lost: 1
Job  Date        Needs
105  2026-11-09  2 x OIL, 1 x FILTER
