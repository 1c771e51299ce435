#!/usr/bin/env python3
"""Converts a large made-up export whose true dates are known, and checks the results against them.

The argument, if any, is the number of people. Each has ten rows.
"""
import csv
import os
import random
import subprocess
import sys
import time
from collections import defaultdict
from datetime import date, timedelta

PEOPLE = int(sys.argv[1]) if len(sys.argv) > 1 else 10_000
WEEKDAYS = "Mon Tue Wed Thu Fri Sat Sun".split()
rng = random.Random(1)


def write_months():
    """Writes a table whose months are irregular, and returns each day's Hijri date by it."""
    hijri, start = {}, date(1950, 10, 13)
    with open("months.csv", "w") as file:
        print("year,month,start", file=file)
        for year in range(1370, 1455):
            for month, length in enumerate(rng.sample([29, 30] * 6, 12), 1):
                print(year, month, start, sep=",", file=file)
                for day in range(1, length + 1):
                    hijri[start] = (year, month, day)
                    start += timedelta(1)
    return hijri


hijri = write_months()


def scrambled(real):
    year, month, day = rng.choice([hijri[real], (real.year, real.month, real.day)])
    year = rng.choice([year, f"{year % 100:02}"])
    text = rng.choice([f"{day}/{month}/{year}", f"{month}/{day}/{year}"])
    return [text, rng.choice([WEEKDAYS[real.weekday()], ""])]


def career(person):
    """Yields each row, with its true date and end."""
    def event(name, real):
        return [person, name, *scrambled(real), "", "", ""], real, None

    born = date(1955, 1, 1) + timedelta(rng.randrange(12_000))
    hired = born + timedelta(rng.randrange(6_600, 10_000))
    yield event("birth", born)
    yield event("hire", hired)
    for _ in range(2):
        yield event("promotion", hired + timedelta(rng.randrange(4_000)))
    for _ in range(6):
        first, days = hired + timedelta(rng.randrange(4_000)), rng.randint(1, 90)
        last = first + timedelta(days - 1)
        yield [person, "annual leave", *scrambled(first), *scrambled(last), days], first, last


def read(name):
    with open(f"results/{name}", newline="", encoding="utf-8-sig") as file:
        return list(csv.reader(file))[1:]


truth = [row for person in range(PEOPLE) for row in career(person)]
rng.shuffle(truth)
with open("export.csv", "w", newline="") as file:
    writer = csv.writer(file)
    writer.writerow("person event date weekday end end_weekday duration".split())
    writer.writerows(cells for cells, _, _ in truth)

began = time.monotonic()
options = "export.csv --months months.csv --from 1952-01-01 --to 2027-12-31 --out results"
assert subprocess.run([os.environ["PROGRAM"], *options.split()]).returncode == 1
print(f"took {time.monotonic() - began:.1f} s")

records, clerk, pieces = read("records.csv"), read("clerk.csv"), defaultdict(list)
assert {problem for *_, problem, _ in clerk} == {"several readings remain"}
listed = {(int(row), field) for row, _, _, field, *_ in clerk}
for row, *_, first, last, days, in_ramadan in read("leave.csv"):
    start = date.fromisoformat(first)
    assert start + timedelta(int(days) - 1) == date.fromisoformat(last)
    pieces[int(row)] += [(start + timedelta(n), in_ramadan == "yes") for n in range(int(days))]

assert len(records) == len(truth)
for row, (record, (cells, first, last)) in enumerate(zip(records, truth), 2):
    assert record[:7] == [str(cell) for cell in cells], row
    date_is_listed, end_is_listed = (row, "date") in listed, (row, "end") in listed
    assert record[7] == ("" if date_is_listed else str(first)), row
    assert record[8] == ("" if end_is_listed or not last else str(last)), row
    assert record[9] == ("needs clerk" if date_is_listed or end_is_listed else "settled"), row
    is_split = last and record[9] == "settled"
    away = [first + timedelta(n) for n in range(cells[6])] if is_split else []
    assert pieces[row] == [(day, hijri[day][1] == 9) for day in away], row

# Sending everything to the clerk would pass the checks above.
assert sum(record[9] == "settled" for record in records) > 0.8 * len(records)
