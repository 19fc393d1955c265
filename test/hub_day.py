#!/usr/bin/env python3
"""Times $PROGRAM on a well-staffed hub, with 14 tasks a turn, seven pairs and shifts with breaks.

Tracing the blame is timed against `timeline`, which plays the same day and traces none, so that the
speed of the machine doesn't matter.
"""
import os
import random
import subprocess

from day_files import clock, write_table

MOST_TIMES_SLOWER = 20
TASKS = """
    chock,2,ramp, deplane,10,agent,chock unloadF,12,ramp+loader,chock
    unloadA,12,ramp+ramp+loader,chock clean,14,clean,deplane cater,12,cater,deplane
    fuel,18,truck,chock water,6,water,chock lav,7,lav,chock loadF,14,ramp+loader,unloadF
    loadA,14,ramp+ramp+loader,unloadA board,20,agent,clean+cater walk,5,ramp,chock
    push,4,tug+ramp,board+loadF+loadA+fuel+water+lav+walk""".split()
PAIRS = "fuel,board fuel,deplane water,lav loadA,fuel walk,loadF unloadF,unloadA cater,unloadF".split()
TEAM = "ramp ramp ramp ramp loader loader agent agent clean truck cater water lav tug".split()


def write_day(folder, flight_count, gates, teams):
    rng = random.Random(1)
    due_ins = [300 + number // gates * 110 + rng.randrange(35) for number in range(flight_count)]
    flights = []
    for number, due_in in enumerate(due_ins):
        times = [due_in, due_in + rng.choice([-10, 0, 0, 0, 5, 20, 70]), due_in + 70]
        flights.append(f"F{number},A,G{number % gates}," + ",".join(map(clock, times)))

    units = []
    for kind in TEAM:
        for start in [270, 750, 1230] * teams:
            unit = f"U{len(units)},{kind},G{rng.randrange(gates)}"
            rest = start + rng.randint(180, 300)
            end = clock(start + 500) if start < 1230 else ""
            units += [f"{unit},{clock(start)},{clock(rest)}", f"{unit},{clock(rest + 30)},{end}"]

    trips = [f"G{gate},G{gate + 1},{int(gate % 8 == 0)}" for gate in range(gates - 1)]
    for name, header, rows in [
        ("flights", "flight,aircraft,gate,due_in,actual_in,due_out", flights),
        ("tasks", "aircraft,task,minutes,needs,after", [f"A,{row}" for row in TASKS]),
        ("exclusions", "aircraft,task,other", [f"A,{pair}" for pair in PAIRS]),
        ("units", "unit,kind,base,start,end", units),
        ("travel", "from,to,minutes", trips),
    ]:
        write_table(folder, name, [header, *rows])


def cpu_seconds(*arguments):
    before = os.times().children_user
    subprocess.run([os.environ["PROGRAM"], *arguments], check=True, stdout=subprocess.DEVNULL)
    return os.times().children_user - before


def expect_quick(command, folder, *rest):
    seconds, to_play = cpu_seconds(command, folder, *rest), cpu_seconds("timeline", folder)
    message = f"{command} {folder} took {seconds:.1f} s, and timeline {to_play:.1f} s"
    assert seconds <= to_play * MOST_TIMES_SLOWER, message


write_day("hub", 2000, gates=200, teams=70)
expect_quick("run", "hub")

# Time mustn't run away with the flights, the gates or the units, for any command that traces blame.
for flight_count, gates, teams in [(1000, 100, 35), (1000, 200, 70), (600, 200, 140)]:
    folder = f"hub_{flight_count}_{gates}_{teams}"
    write_day(folder, flight_count, gates, teams)
    expect_quick("run", folder)
    expect_quick("explain", folder, f"F{flight_count - 1}")
