#!/bin/sh
# Runs README.md's example through the built program, $PROGRAM, and then answers as a clerk would.
set -eu

example=$(dirname "$0")/../example
convert() {
  "$PROGRAM" "$1" --months "$example/months.csv" --rules "$example/rules.csv" \
    --sources "$example/sources.csv" --from 1950-01-01 --to 2026-12-31 --out "$2" > summary
}

code=0
convert "$example/export.csv" first || code=$?
test "$code" = 1
grep -qx '12 records: 11 settled, 1 for a clerk' summary
grep -q '02/03/2022.*several readings remain.*2022-03-02 G' first/clerk.csv
test "$(grep '^104,' first/records.csv | cut -d, -f10 | paste -sd' ' -)" = '2018-11-12 2019-03-04 2021-02-01'

sed '9s/$/2022-03-02 G/' "$example/export.csv" > answered.csv
convert answered.csv second
grep -qx '12 records: 12 settled, 0 for a clerk' summary
grep -q '^103,Dana,,hire,02/03/2022,,,,2022-03-02 G,2022-03-02,,settled' second/records.csv
