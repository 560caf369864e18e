#!/bin/sh
# Bills a town of 5,000 lamps with 100,000 outages and as many refits for a year, and adds up the
# printed figures.
set -e

awk 'BEGIN {
  print "lamp,latitude,longitude,watts,schedule"
  for (i = 0; i < 5000; i++) printf "L%d,%.4f,%.4f,%.1f,night\n", i, 51 + i / 9000, i / 7000, 20 + i / 40
}' > lamps.csv
awk 'BEGIN {
  print "lamp,start,end"
  for (i = 0; i < 100000; i++) {
    month = i % 12 + 1; day = i % 27 + 1
    printf "L%d,2026-%02d-%02d 21:%02d,2026-%02d-%02d 04:00\n", i % 4999, month, day, i % 60, month, day + 1
  }
}' > outages.csv
# The refits are in reverse order, and every other one is for the same lamp.
awk 'BEGIN {
  print "lamp,at,watts,schedule"
  for (i = 99999; i >= 0; i--) {
    date = sprintf("2026-%02d-%02d", int(i / 8400) + 1, int(i / 300) % 28 + 1)
    time = sprintf("%02d:%02d", int(i % 300 / 15), i % 15 * 4)
    printf "L%d,%sT%sZ,%s\n", i % 2 ? i % 4999 + 1 : 0, date, time, i % 6 ? i % 90 ",night" : "none,"
  }
}' > refits.csv
printf 'schedule,from,to,percent\nnight,23:00,05:00,50\n' > schedules.csv
printf 'from,offset\n2026-01-01,Z\n2026-03-29T01:00Z,+01:00\n2026-10-25T01:00Z,Z\n2027-01-01,unknown\n' \
  > zone.csv

bill_and_add_up() {
  "$PROGRAM" --lamps lamps.csv --zone zone.csv --schedules schedules.csv --outages outages.csv \
    --refits refits.csv --from 2026-01-01 --to 2026-12-31 --angle 6 "$@" > report.csv

  # Without their decimal points, the figures are whole numbers, which awk adds exactly.
  tr -d . < report.csv | awk -F, '
    NR == 1 { next }
    $2 != "total" { days++; hours += $5; kwh += $6; all_hours += $5; all_kwh += $6; next }
    $1 == "" { hours = all_hours; kwh = all_kwh }
    $5 + 0 != hours || $6 + 0 != kwh { print "the days do not add up to " $0; wrong = 1 }
    { totals++; hours = kwh = 0 }
    END { exit wrong || days != 5000 * 365 || totals != 5001 }
  '
}

bill_and_add_up
bill_and_add_up --decimals 2
