job,date,part,quantity
101,2026-11-02,OIL,2
101,2026-11-02,FILTER,1
101,2026-11-02,PUMP,1
102,2026-11-03,BELT,1
102,2026-11-03,TENS,1
103,2026-11-05,RELAY,1
103,2026-11-05,FUSE,3
104,2026-11-06,,
105,2026-11-09,OIL,2
105,2026-11-09,FILTER,1
106,2026-11-10,BELT,1
106,2026-11-10,TENS,1
107,2026-11-12,OIL,1
107,2026-11-12,HOSE,1
108,2026-11-16,OIL,2
108,2026-11-16,FILTER,1
108,2026-11-16,PUMP,1
109,2026-11-17,RELAY,1
109,2026-11-17,FUSE,3
110,2026-11-19,BELT,1
110,2026-11-19,TENS,1
111,2026-11-20,OIL,1
111,2026-11-20,HOSE,1
