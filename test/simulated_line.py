#!/usr/bin/env python3
"""Simulates a line in which each product has one slow station, and checks what $PROGRAM makes of
its log, whole and with three kinds of flaw. Each check is a function that can be read alone.

The line has eight arms with no buffers between them, and runs two shifts a day. An argument sets
the number of days.
"""
import csv
import os
import random
import shutil
import subprocess
import sys
from datetime import datetime, timedelta
from functools import cache
from pathlib import Path

DAYS = int(sys.argv[1]) if len(sys.argv) > 1 else 30
STATIONS = [f"Arm {number}" for number in range(1, 9)]
SLOW_STATION = {"Hinge": "Arm 3", "Bracket": "Arm 7"}
STATES = ["working", "waiting", "blocked", "down", "changeover", "unlogged"]
HOUR = 3600
SHIFT, BREAK_START, BREAK = 8 * HOUR, 4 * HOUR, HOUR // 2
SCHEDULED = SHIFT - BREAK
SHIFT_STARTS = [(6, "Day"), (14, "Evening")]


def simulate_shift(product):
    """Yields (scheduled second, station, state), in order for each station."""
    free_at = [0] * (len(STATIONS) + 1)
    for name in STATIONS:
        yield 0, name, "waiting"
    while free_at[0] < SCHEDULED:
        now = free_at[0]
        for index, name in enumerate(STATIONS):
            yield now, name, "working"
            now += random.randint(15, 35) + (8 if name == SLOW_STATION[product] else 0)
            if free_at[index + 1] > now:
                yield now, name, "blocked"
                now = free_at[index + 1]
            yield now, name, "waiting"
            free_at[index] = now


def write(path, rows):
    with open(path, "w", newline="") as file:
        csv.writer(file).writerows(rows)


def after(start, seconds):
    return start + timedelta(seconds=seconds)


def state_rows(shifts):
    yield "time", "station", "state"
    for start, _, product in shifts:
        for second, name, state in simulate_shift(product):
            if second < SCHEDULED:
                yield after(start, second + (BREAK if second >= BREAK_START else 0)), name, state
        for name in STATIONS:
            yield after(start, SHIFT), name, "unlogged"


def with_dropouts(rows):
    """Leaves about one cycle an hour unlogged, at each slow station."""
    for time, name, state in rows:
        is_lost = name in SLOW_STATION.values() and state == "working" and random.random() < 1 / 90
        yield time, name, "unlogged" if is_lost else state


def with_pauses(rows):
    """Logs the first second of every part as waiting."""
    for time, name, state in rows:
        yield after(datetime.fromisoformat(time), 1) if state == "working" else time, name, state


def without_seconds(rows):
    for time, name, state in rows:
        yield time[:len("2027-03-15 06:00")], name, state


def write_simulation(folder):
    shifts = [
        (datetime(2027, 3, 15, hour) + timedelta(days=day), shift, random.choice(list(SLOW_STATION)))
        for day in range(DAYS)
        for hour, shift in SHIFT_STARTS
    ]
    folder.mkdir()
    write(folder / "line.csv", [["station"]] + [[name] for name in STATIONS])
    write(folder / "shifts.csv", [("shift", "start", "end")]
          + [(shift, start, after(start, SHIFT)) for start, shift, _ in shifts])
    write(folder / "runs.csv", [("product", "start", "end")]
          + [(product, start, after(start, SHIFT)) for start, _, product in shifts])
    write(folder / "breaks.csv", [("break", "start", "end")]
          + [("Meal", after(start, BREAK_START), after(start, BREAK_START + BREAK))
             for start, _, _ in shifts])
    write(folder / "states.csv", state_rows(shifts))


def flawed_copy(folder, flaw):
    """Returns a new folder with the same files, except that the log has the flaw."""
    copy = Path(flaw.__name__)
    shutil.copytree(folder, copy, ignore=shutil.ignore_patterns("states.csv"))
    with open(folder / "states.csv", newline="") as file:
        write(copy / "states.csv", flaw(csv.reader(file)))
    return copy


@cache
def run(folder, *options):
    """A folder never changes once it's written, so the checks can share a run."""
    command = [os.environ["PROGRAM"], folder, *options]
    return subprocess.run(command, capture_output=True, encoding="utf-8-sig")


def printed_lines(folder, *options):
    """Returns the output of a run that has to succeed with no warning."""
    outcome = run(folder, *options)
    assert outcome.returncode == 0 and not outcome.stderr, outcome.stderr
    return outcome.stdout.splitlines()


def main_bottlenecks(folder):
    return [line for line in printed_lines(folder) if line.startswith("Main bottleneck: ")]


def csv_rows(folder, *options):
    return list(csv.DictReader(printed_lines(folder, "--format", "csv", *options)))


def check_that_the_states_add_up(full):
    for row in csv_rows(full):
        assert sum(int(row[state]) for state in STATES) == int(row["scheduled"]), row
        assert int(row["bottleneck"]) <= int(row["working"]) and row["unlogged"] == "0", row


def check_that_each_kind_of_section_covers_the_schedule(full):
    for scope in ["all", "product", "shift", "product_shift"]:
        total = sum(int(row["scheduled"]) for row in csv_rows(full) if row["scope"] == scope)
        assert total == DAYS * len(SHIFT_STARTS) * SCHEDULED * len(STATIONS), scope


def check_that_the_slow_station_is_the_main_bottleneck(full):
    rows = csv_rows(full)
    for product, slow in SLOW_STATION.items():
        section = [row for row in rows if row["scope"] == "product" and row["product"] == product]
        assert max(section, key=lambda row: int(row["bottleneck"]))["station"] == slow, section
        assert [row["station"] for row in section if row["verdict"] == "main"] == [slow], section


def check_that_gain_advises_the_slow_station(full):
    for plain, row in zip(csv_rows(full), csv_rows(full, "--gain"), strict=True):
        assert plain.items() <= row.items() and row["advice"] != "doubtful", row
        assert 2 * int(row["saved"]) <= int(row["limiting"]) == int(row["bottleneck"]), row
        if row["product"]:
            is_slow = row["station"] == SLOW_STATION[row["product"]]
            assert (row["advice"] == "best") == is_slow, row


def check_that_a_full_log_leaves_no_doubt(full):
    lines = main_bottlenecks(full)
    assert lines and not any("unlogged" in line for line in lines), lines


def check_that_dropouts_change_no_answer_without_a_doubt(full):
    flawed = flawed_copy(full, with_dropouts)
    for truth, printed in zip(main_bottlenecks(full), main_bottlenecks(flawed), strict=True):
        assert printed == truth or printed.endswith("could hide another."), (truth, printed)
    for truth, printed in zip(csv_rows(full, "--gain"), csv_rows(flawed, "--gain"), strict=True):
        assert printed["advice"] != "best" or truth["advice"] == "best", (truth, printed)
        assert printed["verdict"] != "main" or truth["verdict"] == "main", (truth, printed)


def check_that_max_pause_sees_past_a_pause_before_every_part(full):
    flawed = flawed_copy(full, with_pauses)
    chopped = csv_rows(flawed, "--gain")
    joined = csv_rows(flawed, "--gain", "--max-pause", "1s")
    for truth, plain, row in zip(csv_rows(full, "--gain"), chopped, joined, strict=True):
        assert all(row[column] == plain[column] for column in STATES + ["lost"]), (plain, row)
        if row["station"] == SLOW_STATION.get(row["product"]):
            # The pauses themselves take about 3% of the slow arm's work.
            nearly_all = 0.95 * int(truth["bottleneck"])
            assert int(plain["bottleneck"]) < nearly_all < int(row["bottleneck"]), (truth, plain, row)
            assert row["advice"] == "best", row


def check_that_lost_seconds_are_warned_of(full):
    outcome = run(flawed_copy(full, without_seconds))
    assert outcome.returncode == 0 and len(outcome.stderr.splitlines()) == 1, outcome.stderr
    assert outcome.stderr.startswith("bottleneck: warning: Every time in states.csv is a whole minute")


def main():
    random.seed(1)
    full = Path("full")
    write_simulation(full)
    check_that_the_states_add_up(full)
    check_that_each_kind_of_section_covers_the_schedule(full)
    check_that_the_slow_station_is_the_main_bottleneck(full)
    check_that_gain_advises_the_slow_station(full)
    check_that_a_full_log_leaves_no_doubt(full)
    check_that_dropouts_change_no_answer_without_a_doubt(full)
    check_that_max_pause_sees_past_a_pause_before_every_part(full)
    check_that_lost_seconds_are_warned_of(full)


main()
