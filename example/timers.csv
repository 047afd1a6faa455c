project,start,end,note
Admin,2026-11-27 13:00,2026-11-27 15:00,
Initech,2026-12-02 09:30,2026-12-02 12:30,
Admin,2026-12-04 13:00,2026-12-04 14:40,
Acme,2026-12-07 09:20,2026-12-07 12:30,Stock model
Acme,2026-12-07 13:15,2026-12-07 15:52,Stock model
Globex,2026-12-07 16:10,2026-12-07 17:00,
Globex,2026-12-08 09:00,2026-12-08 12:30,Audit
Initech,2026-12-08 13:15,,Migration plan
Initech,2026-12-09 10:47,2026-12-09 12:30,
Acme,2026-12-10 09:20,2026-12-10 12:30,
Globex,2026-12-10 13:15,2026-12-10 17:38,Audit report
Globex,2026-12-11 09:00,2026-12-11 11:00,Audit report
