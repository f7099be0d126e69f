Parts to stock: 8
Part   Stock  Was  Required  Name
LOCK       1    1         1  Lockout kit
AID        1    1         1  First aid kit
OIL        1    2            Hydraulic oil, 5 l
HOSE       1    0            Pressure hose
BELT       1    0            Drive belt
TENS       1    0            Belt tensioner
RELAY      1    0            Contactor
FUSE       3    3         2  Fuse

Parts no longer stocked: 1
Part    Was  Name
FILTER    1  Hydraulic filter

         Completed on first visit  Weight (kg)   Value
Old kit                   2 of 11       11.960  159.50
New kit                   8 of 11       10.460  286.50
Limit                                   12.000  400.00

Jobs won: 7
Job  Date        Needs
102  2026-11-03  1 x BELT, 1 x TENS
103  2026-11-05  1 x RELAY, 3 x FUSE
106  2026-11-10  1 x BELT, 1 x TENS
107  2026-11-12  1 x OIL, 1 x HOSE
109  2026-11-17  1 x RELAY, 3 x FUSE
110  2026-11-19  1 x BELT, 1 x TENS
111  2026-11-20  1 x OIL, 1 x HOSE

Jobs lost: 1
Job  Date        Needs
105  2026-11-09  2 x OIL, 1 x FILTER
