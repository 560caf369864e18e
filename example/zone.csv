from,offset
2026-01-01,+00:00
2026-03-29T01:00Z,+01:00
2026-10-25T01:00Z,+00:00
2027-03-28T01:00Z,+01:00
2027-10-31T01:00Z,+00:00
2028-01-01,unknown
