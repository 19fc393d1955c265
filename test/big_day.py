#!/usr/bin/env python3
"""Runs $PROGRAM on a day larger than any real airport's, and checks what it prints.

The day is played with enough units, and with so few that the queues last for days. Both are played
again with 200 aircraft that keep coming back, and the staffed day with slots as well.
"""
import os
import random
import re
import subprocess
from collections import defaultdict
from pathlib import Path

from day_files import clock, write_table

FLIGHTS = 2000
GATES = 200
KINDS = ["ramp crew", "cleaning crew", "loader", "fuel truck"]
EXAMPLE = Path(__file__).resolve().parent.parent / "examples" / "morning"


def minutes_of(text):
    hours, minutes = text.split(":")
    return int(hours) * 60 + int(minutes)


def travel(gate, other):
    return abs(int(gate[1:]) // 10 - int(other[1:]) // 10)


def previous_of(number):
    """Each aircraft comes back in the next wave, to another gate."""
    wave = number // GATES
    return (wave - 1) * GATES + (number + 7) % GATES if wave else None


def write_day(folder, units_per_kind, has_returns):
    rng = random.Random(1)
    for name in ["tasks", "exclusions"]:
        write_table(folder, name, (EXAMPLE / f"{name}.csv").read_text().splitlines())

    flights = ["flight,aircraft,gate,due_in,actual_in,due_out" + ",previous,away" * has_returns]
    types = []
    for number in range(FLIGHTS):
        due_in = 300 + number // GATES * 100 + rng.randrange(45)
        times = [due_in, due_in + rng.choice([-5, 0, 0, 5, 20, 70]), due_in + 55]
        aircraft = rng.choice(["A320", "ATR72"])
        link = ",," * has_returns
        if has_returns and (previous := previous_of(number)) is not None:
            aircraft, link = types[previous], f",F{previous},"
            if number % 4:
                times[1] = due_in - 5
        types.append(aircraft)
        row = f"F{number},{aircraft},G{number % GATES}," + ",".join(map(clock, times))
        flights.append(row + link)

    units = ["unit,kind,base,start,end"] + [
        f"U{index}_{number},{kind},G{rng.randrange(GATES)},,"
        for index, kind in enumerate(KINDS)
        for number in range(units_per_kind)
    ]
    trips = ["from,to,minutes"] + [
        f"G{a},G{b},{travel(f'G{a}', f'G{b}')}" for a in range(GATES) for b in range(a)
    ]
    for name, rows in [("flights", flights), ("units", units), ("travel", trips)]:
        write_table(folder, name, rows)


def add_slots(folder):
    """Gives every other flight a slot, up to an hour after its due_out, and returns them by row."""
    rng = random.Random(2)
    header, *rows = (folder / "flights.csv").read_text().splitlines()
    due_outs = [minutes_of(row.split(",")[5]) for row in rows]
    slots = {at: due_outs[at] + rng.randrange(60) for at in range(0, FLIGHTS, 2)}
    rows = [f"{row},{clock(slots[at]) if at in slots else ''}" for at, row in enumerate(rows)]
    write_table(folder, "flights", [f"{header},slot", *rows])
    return slots


def run(*arguments):
    command = [os.environ["PROGRAM"], *map(str, arguments)]
    return subprocess.run(command, check=True, stdout=subprocess.PIPE, text=True).stdout


def check_shares(report):
    flights, breakdowns, causes, _ = (part.splitlines()[1:] for part in report.split("\n\n"))
    delays = {row.split()[0]: int(row.split()[-1]) for row in flights}
    assert len(delays) == FLIGHTS
    shares = dict.fromkeys(delays, 0)
    for row in breakdowns:
        name, share = re.match(r"(?:(F\d+) +\d+)? +(\d+)  ", row).groups()
        flight = name or flight
        shares[flight] += int(share)
    assert shares == delays
    assert sum(int(row.split()[-2]) for row in causes) == sum(delays.values())


def check_returns(report):
    """No aircraft is back before it has been away for the whole scheduled gap."""
    rows = [row.split()[3:7] for row in report.splitlines()[1 : FLIGHTS + 1]]
    times = [list(map(minutes_of, row)) for row in rows]
    for number in range(GATES, FLIGHTS):
        due_in, arrived, _, _ = times[number]
        _, _, due_out, departed = times[previous_of(number)]
        assert arrived - departed >= due_in - due_out


def check_slots(report, slots):
    """No flight leaves before its slot, and some wait for theirs."""
    departures = [minutes_of(row.split()[6]) for row in report.splitlines()[1 : FLIGHTS + 1]]
    assert all(departures[at] >= slot for at, slot in slots.items())
    assert "departure slot of" in report


def check_units(timelines):
    """Each unit has time to get between the jobs that the flights' timelines give it."""
    jobs = defaultdict(list)
    for line in timelines.splitlines():
        if heading := re.match(r"F\d+ \(\w+, gate (G\d+)\)", line):
            gate = heading[1]
        elif units := re.findall(r"U\d+_\d+", line) if "█" in line else []:
            _, start, end = map(minutes_of, re.findall(r"\d+:\d\d", line))
            for unit in units:
                jobs[unit].append((start, end, gate))
    assert sum(map(len, jobs.values())) > FLIGHTS * 4
    for stops in map(sorted, jobs.values()):
        for (_, end, here), (start, _, there) in zip(stops, stops[1:]):
            assert end + travel(here, there) <= start


for name, units_per_kind in [("staffed", 70), ("swamped", 5)]:
    write_day(Path(name), units_per_kind, has_returns=False)
    check_shares(run("run", name))
    check_units(run("timeline", name))

    linked = f"{name}_returns"
    write_day(Path(linked), units_per_kind, has_returns=True)
    report = run("run", linked)
    check_shares(report)
    check_returns(report)
    check_units(run("timeline", linked))

assert "because" in run("explain", "swamped", f"F{FLIGHTS - 1}")
assert run("compare", "swamped", "staffed").endswith("min less delay.\n")
assert "waited for its aircraft" in run("explain", "swamped_returns", f"F{FLIGHTS - 1}")

write_day(Path("slots"), 70, has_returns=True)
slots = add_slots(Path("slots"))
report = run("run", "slots")
check_shares(report)
check_returns(report)
check_slots(report, slots)
check_units(run("timeline", "slots"))
assert run("compare", "slots", "staffed_returns").endswith("min less delay.\n")
