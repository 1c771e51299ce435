#!/bin/sh
# Runs README.md's example through the built program, $PROGRAM, and then answers as a clerk would.
set -eu

example=$(dirname "$0")/../example
convert() {
  "$PROGRAM" "$1" --months "$example/months.csv" --rules "$example/rules.csv" \
    --from 1950-01-01 --to 2026-12-31 --out "$2" > summary
}

code=0
convert "$example/export.csv" first || code=$?
test "$code" = 1
grep -qx '9 records: 8 settled, 1 for a clerk' summary
grep -q '02/03/2022.*several readings remain.*2022-03-02 G' first/clerk.csv

sed 's|02/03/2022,,,,|&2022-03-02 G|' "$example/export.csv" > answered.csv
convert answered.csv second
grep -qx '9 records: 9 settled, 0 for a clerk' summary
grep -q '^103,Dana,hire,02/03/2022,,,,2022-03-02 G,2022-03-02,,settled' second/records.csv
