#!/usr/bin/env python3
"""Loads files of many shapes, in which a late sheet has to cost about as much as an early one."""
from cave import Server, batch, load, sheet

SHEETS = 4_000


def sample(n, kind=""):
    return f"SAMPLE S{n}{kind} {10 * n} {10 * n + 50} {kind}"


def layer(n, *lines, trench="A"):
    return sheet(f"{trench}/{n} Ash", f"ABOVE {trench}/{n + 1}", *lines)


def dated_now_and_then(n):
    return layer(n, sample(n)) if n % 10 == 0 else layer(n)


def slow_layer(n):
    return layer(n, *(f"SAMPLE S{age} {age} {age} SPOT" for age in (10 * n, 10 * n + 5)))


def matched_layer(n):
    return layer(n, f"MATCHES A/{n}", trench="B") if n % 3 == 0 else layer(n, trench="B")


ALL, HALF = range(SHEETS), range(SHEETS // 2)
FILES = {
    "from the top down": [layer(n, f"CUTS B/{n}", sample(n)) for n in ALL],
    "from the bottom up": [layer(n, f"CUTS B/{n}", sample(n)) for n in reversed(ALL)],
    "undated": [layer(n) for n in ALL],
    "dated now and then": [dated_now_and_then(n) for n in ALL],
    "of spot samples": [slow_layer(n) for n in ALL],
    "all on bedrock": [sheet(f"A/{n}", "ABOVE A/ROCK", sample(n)) for n in ALL],
    "of matches": [sheet(f"A/{n}", f"MATCHES B/{n}", f"MATCHES B/{n + 1}") for n in ALL],
    "of two trenches at once": [
        each for n in HALF for each in (layer(n, f"MATCHES B/{n}", sample(n)), matched_layer(n))
    ],
    "of one trench and then another": [*map(dated_now_and_then, HALF), *map(matched_layer, HALF)],
    "all for one deposit": [sheet(f"A/1 Lens {n}", f"CUTS B/{n}") for n in ALL],
    "sent twice": 2 * [layer(n, sample(n)) for n in HALF],
}


def seconds_to_load(server, sheets):
    before = server.processor_time()
    replies = load(batch(sheets))
    assert replies.count("OK Accepted.") + replies.count("OK Nothing changed.") == len(sheets)
    return server.processor_time() - before


too_slow = []
for name, sheets in FILES.items():
    with Server() as server:
        quarters = [sheets[at : at + SHEETS // 4] for at in range(0, SHEETS, SHEETS // 4)]
        first, _, _, last = [seconds_to_load(server, quarter) for quarter in quarters]

    # If a sheet's cost grew with the cave, the last quarter would take seven times the first.
    print(f"{name}: {first:.2f} s at first, and {last:.2f} s at last")
    if last > 3 * first:
        too_slow.append(name)

assert not too_slow, too_slow
