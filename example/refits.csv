lamp,at,watts,schedule
High St 1,2026-10-25 11:30,24,night
Mill Lane 2,2026-10-26 09:00,none,
