#!/bin/sh
# Runs the built program, $PROGRAM, on real files.
set -eu

printf 'year,month,start\n1445,9,2024-03-11\n1445,10,2024-04-10\n' > months.csv
printf 'person,event,date\n7,hire,25/9/1445\n' > export.csv
"$PROGRAM" export.csv --months months.csv --from 1950-01-01 --to 2027-12-31 --out results
grep -q '^7,hire,25/9/1445,2024-04-04,,settled' results/records.csv
