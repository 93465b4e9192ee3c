#!/usr/bin/env python3
"""Simulates a line in which each product has one slow station, and checks that $PROGRAM finds it,
and that --gain advises it. Then the slow stations' loggers drop out, and each verdict and each piece
of advice has to stay the same or be doubted. Then a second of waiting is logged before every part,
which --max-pause has to see past. Last, the log loses its seconds, which has to be warned of.

The line has eight arms with no buffers between them, and runs two shifts a day. An argument sets
the number of days.
"""
import csv
import os
import random
import subprocess
import sys
from datetime import datetime, timedelta

DAYS = int(sys.argv[1]) if len(sys.argv) > 1 else 30
STATIONS = [f"Arm {number}" for number in range(1, 9)]
SLOW_STATION = {"Hinge": "Arm 3", "Bracket": "Arm 7"}
STATES = ["working", "waiting", "blocked", "down", "changeover", "unlogged"]
HOUR = 3600
SHIFT, BREAK_START, BREAK = 8 * HOUR, 4 * HOUR, HOUR // 2
SCHEDULED = SHIFT - BREAK


def simulate_shift(product):
    """Yields (scheduled second, station, state), in order for each station."""
    free_at = [0] * (len(STATIONS) + 1)
    for name in STATIONS:
        yield 0, name, "waiting"
    while free_at[0] < SCHEDULED:
        now = free_at[0]
        for index, name in enumerate(STATIONS):
            yield now, name, "working"
            now += random.randint(15, 35) + (8 if name == SLOW_STATION[product] else 0)
            if free_at[index + 1] > now:
                yield now, name, "blocked"
                now = free_at[index + 1]
            yield now, name, "waiting"
            free_at[index] = now


def write(name, rows):
    with open(name, "w", newline="") as file:
        csv.writer(file).writerows(rows)


def after(start, seconds):
    return start + timedelta(seconds=seconds)


def state_rows(shifts):
    yield "time", "station", "state"
    for start, _, product in shifts:
        for second, name, state in simulate_shift(product):
            if second < SCHEDULED:
                yield after(start, second + (BREAK if second >= BREAK_START else 0)), name, state
        for name in STATIONS:
            yield after(start, SHIFT), name, "unlogged"


def with_dropouts(rows):
    """Leaves about one cycle an hour unlogged, at each slow station."""
    for time, name, state in rows:
        is_lost = name in SLOW_STATION.values() and state == "working" and random.random() < 1 / 90
        yield time, name, "unlogged" if is_lost else state


def with_pauses(rows):
    """Logs the first second of every part as waiting."""
    for time, name, state in rows:
        yield after(datetime.fromisoformat(time), 1) if state == "working" else time, name, state


def without_seconds(rows):
    for time, name, state in rows:
        yield time[:len("2027-03-15 06:00")], name, state


def main_bottlenecks():
    run = subprocess.run([os.environ["PROGRAM"], "."], capture_output=True, text=True)
    assert run.returncode == 0 and not run.stderr, run.stderr
    return [line for line in run.stdout.splitlines() if line.startswith("Main bottleneck: ")]


def csv_rows(*options):
    command = [os.environ["PROGRAM"], ".", "--format", "csv", *options]
    run = subprocess.run(command, capture_output=True)
    assert run.returncode == 0 and not run.stderr, run.stderr
    return list(csv.DictReader(run.stdout.decode("utf-8-sig").splitlines()))


random.seed(1)
shifts = [
    (datetime(2027, 3, 15, hour) + timedelta(days=day), shift, random.choice(list(SLOW_STATION)))
    for day in range(DAYS)
    for hour, shift in [(6, "Day"), (14, "Evening")]
]
write("line.csv", [["station"]] + [[name] for name in STATIONS])
write("shifts.csv", [("shift", "start", "end")]
      + [(shift, start, after(start, SHIFT)) for start, shift, _ in shifts])
write("runs.csv", [("product", "start", "end")]
      + [(product, start, after(start, SHIFT)) for start, _, product in shifts])
write("breaks.csv", [("break", "start", "end")]
      + [("Meal", after(start, BREAK_START), after(start, BREAK_START + BREAK))
         for start, _, _ in shifts])
write("states.csv", state_rows(shifts))

rows = csv_rows()
for row in rows:
    assert sum(int(row[state]) for state in STATES) == int(row["scheduled"]), row
    assert int(row["bottleneck"]) <= int(row["working"]) and row["unlogged"] == "0", row

for scope in ["all", "product", "shift", "product_shift"]:
    total = sum(int(row["scheduled"]) for row in rows if row["scope"] == scope)
    assert total == len(shifts) * SCHEDULED * len(STATIONS), scope

for product, slow in SLOW_STATION.items():
    section = [row for row in rows if row["scope"] == "product" and row["product"] == product]
    assert max(section, key=lambda row: int(row["bottleneck"]))["station"] == slow, section
    assert [row["station"] for row in section if row["verdict"] == "main"] == [slow], section

gains = csv_rows("--gain")
for plain, row in zip(rows, gains, strict=True):
    assert plain.items() <= row.items() and row["advice"] != "doubtful", row
    assert 2 * int(row["saved"]) <= int(row["limiting"]) == int(row["bottleneck"]), row
    if row["product"]:
        assert (row["advice"] == "best") == (row["station"] == SLOW_STATION[row["product"]]), row

fully_logged = main_bottlenecks()
assert fully_logged and not any("unlogged" in line for line in fully_logged), fully_logged

os.replace("states.csv", "full.csv")
with open("full.csv", newline="") as file:
    write("states.csv", with_dropouts(csv.reader(file)))
for truth, printed in zip(fully_logged, main_bottlenecks(), strict=True):
    assert printed == truth or printed.endswith("could hide another."), (truth, printed)
for truth, printed in zip(gains, csv_rows("--gain"), strict=True):
    assert printed["advice"] != "best" or truth["advice"] == "best", (truth, printed)
    assert printed["verdict"] != "main" or truth["verdict"] == "main", (truth, printed)

with open("full.csv", newline="") as file:
    write("states.csv", with_pauses(csv.reader(file)))
chopped, joined = csv_rows("--gain"), csv_rows("--gain", "--max-pause", "1s")
for truth, plain, row in zip(gains, chopped, joined, strict=True):
    assert all(row[column] == plain[column] for column in STATES + ["lost"]), (plain, row)
    if row["station"] == SLOW_STATION.get(row["product"]):
        # The pauses themselves take about 3% of the slow arm's work.
        nearly_all = 0.95 * int(truth["bottleneck"])
        assert int(plain["bottleneck"]) < nearly_all < int(row["bottleneck"]), (truth, plain, row)
        assert row["advice"] == "best", row

with open("full.csv", newline="") as file:
    write("states.csv", without_seconds(csv.reader(file)))
run = subprocess.run([os.environ["PROGRAM"], "."], capture_output=True, text=True)
assert run.returncode == 0 and len(run.stderr.splitlines()) == 1, run.stderr
assert run.stderr.startswith("bottleneck: warning: Every time in states.csv is a whole minute")
