lamp,start,end
Mill Lane 2,2026-10-24 20:00,2026-10-24 23:00
Mill Lane 2,2026-10-24 22:00,2026-10-25 01:30+01:00
