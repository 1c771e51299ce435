#!/usr/bin/env python3
"""Converts a large made-up export whose true dates are known, and checks the results against them.

It does that with dates in any form, then with dates from three sources that keep to theirs, and then
with one of those sources leaving its ends to be filled in.
The argument, if any, is the number of people. Each has ten rows.
"""
import csv
import os
import random
import shutil
import subprocess
import sys
import time
from collections import defaultdict
from datetime import date, timedelta

PEOPLE = int(sys.argv[1]) if len(sys.argv) > 1 else 10_000
WEEKDAYS = "Mon Tue Wed Thu Fri Sat Sun".split()
SOURCES = """source,calendar,order,from,to
payroll,gregorian,ymd,,
ledger,hijri,dmy,,2016-09-30
ledger,gregorian,dmy,2016-10-01,
*,gregorian,mdy,,
"""
rng = random.Random(1)


def write_months():
    """Writes a table whose months are irregular, and returns each day's Hijri date by it."""
    hijri, start = {}, date(1950, 10, 13)
    with open("months.csv", "w") as file:
        print("year,month,start", file=file)
        for year in range(1370, 1455):
            for month, length in enumerate(rng.sample([29, 30] * 6, 12), 1):
                print(year, month, start, sep=",", file=file)
                for day in range(1, length + 1):
                    hijri[start] = (year, month, day)
                    start += timedelta(1)
    return hijri


hijri = write_months()


def scrambled(real, source):
    """Returns the cells for a date and its weekday. With no source, the date has any form."""
    if source:
        is_hijri = source == "ledger" and real < date(2016, 10, 1)
    else:
        is_hijri = rng.choice([True, False])
    year, month, day = hijri[real] if is_hijri else (real.year, real.month, real.day)
    year = rng.choice([year, f"{year % 100:02}"])
    texts = {
        "ledger": f"{day}/{month}/{year}",
        "branch": f"{month}/{day}/{year}",
        "payroll": f"{year}-{month}-{day}",
    }
    text = texts[source or rng.choice(["ledger", "branch"])]
    return [text, rng.choice([WEEKDAYS[real.weekday()], ""])]


def career(person, pick_source, writes_no_ends):
    """Yields each row, with its true date and end."""
    def event(name, real):
        source = pick_source()
        return [person, name, *scrambled(real, source), "", "", "", source], real, None

    born = date(1955, 1, 1) + timedelta(rng.randrange(12_000))
    hired = born + timedelta(rng.randrange(6_600, 10_000))
    yield event("birth", born)
    yield event("hire", hired)
    for _ in range(2):
        yield event("promotion", hired + timedelta(rng.randrange(4_000)))
    for _ in range(6):
        first, days = hired + timedelta(rng.randrange(4_000)), rng.randint(1, 90)
        last = first + timedelta(days - 1)
        source = pick_source()
        period = [*scrambled(first, source), *scrambled(last, source), days]
        if source == writes_no_ends:
            period[2] = ""
        yield [person, "annual leave", *period, source], first, last


def read(name):
    with open(f"results/{name}", newline="", encoding="utf-8-sig") as file:
        return list(csv.reader(file))[1:]


def share_settled(pick_source, more_options="", writes_no_ends=None):
    """Converts a new export, checks every result, and returns the share that was settled."""
    truth = [row for person in range(PEOPLE) for row in career(person, pick_source, writes_no_ends)]
    rng.shuffle(truth)
    with open("export.csv", "w", newline="") as file:
        writer = csv.writer(file)
        writer.writerow("person event date weekday end end_weekday duration source".split())
        writer.writerows(cells for cells, _, _ in truth)

    shutil.rmtree("results", ignore_errors=True)
    began = time.monotonic()
    options = "export.csv --months months.csv --from 1952-01-01 --to 2027-12-31 --out results"
    command = [os.environ["PROGRAM"], *options.split(), *more_options.split()]
    assert subprocess.run(command).returncode == 1
    print(f"took {time.monotonic() - began:.1f} s")

    records, clerk, pieces = read("records.csv"), read("clerk.csv"), defaultdict(list)
    listed = {(int(row), field) for row, _, _, field, *_ in clerk}
    for row, _, _, field, original, problem, _ in clerk:
        if field == "end" and not original:
            assert problem == "the end can't be filled in until the start is settled", row
            assert (int(row), "date") in listed, row
        else:
            assert problem == "several readings remain", row
    for row, *_, first, last, days, in_ramadan in read("leave.csv"):
        start = date.fromisoformat(first)
        assert start + timedelta(int(days) - 1) == date.fromisoformat(last)
        pieces[int(row)] += [(start + timedelta(n), in_ramadan == "yes") for n in range(int(days))]

    assert len(records) == len(truth)
    for row, (record, (cells, first, last)) in enumerate(zip(records, truth), 2):
        assert record[:8] == [str(cell) for cell in cells], row
        date_is_listed, end_is_listed = (row, "date") in listed, (row, "end") in listed
        assert record[8] == ("" if date_is_listed else str(first)), row
        assert record[9] == ("" if end_is_listed or not last else str(last)), row
        assert record[10] == ("needs clerk" if date_is_listed or end_is_listed else "settled"), row
        is_split = last and record[10] == "settled"
        away = [first + timedelta(n) for n in range(cells[6])] if is_split else []
        assert pieces[row] == [(day, hijri[day][1] == 9) for day in away], row

    return sum(record[10] == "settled" for record in records) / len(records)


# Sending everything to the clerk would pass the checks above.
assert share_settled(lambda: "") > 0.8

with open("sources.csv", "w") as file:
    file.write(SOURCES)
names = ["payroll", "ledger", "branch"]
assert share_settled(lambda: rng.choice(names), "--sources sources.csv") > 0.99

# Fewer are settled here. A two-digit year may fit both of the ledger's forms, and there's no longer
# an end to choose between them.
assert share_settled(lambda: rng.choice(names), "--sources sources.csv --fill-ends", "ledger") > 0.97
