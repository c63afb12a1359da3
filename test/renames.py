#!/usr/bin/env python3
"""Runs the largest renames that there's room for on the built server.

One files half a cave again. In the other, half a cave repeats the rest.
"""
from cave import MAX_LINES, MAX_RECORDS, Client, Server, fill, padded, sheet

HALF = MAX_RECORDS // 2
OLD, NEW, LAST_CUT = padded("T", 1), padded("T", 2), padded("U", HALF - 1)


def half_a_cave(deposit):
    for first in range(0, HALF, MAX_LINES):
        yield sheet(deposit, *(f"CUTS {padded('U', n)}" for n in range(first, first + MAX_LINES)))


with Server() as server:
    fill(half_a_cave(OLD))
    ann = Client()
    loop = ann.expect([f"RENAME {OLD} {LAST_CUT}"], "CONFLICT")
    assert len(loop) == 2 and loop[0].startswith(f"#{HALF} ")
    before = server.processor_time()
    receipt = ann.expect([f"RENAME {OLD} {NEW}"], "OK Accepted.")
    assert server.processor_time() - before < 10
    assert len(receipt) == MAX_RECORDS + 1
    assert receipt[HALF - 1] == f"#{MAX_RECORDS} {NEW} cuts {LAST_CUT}"
    ann.expect([f"RENAME {NEW} {OLD}"], "ERR The server has no room")

    server.crash_and_restart()
    Client().expect([f"SHOW {OLD}"], f"OK {OLD} is no longer in the sequence.")

with Server():
    fill([*half_a_cave(OLD), *half_a_cave(NEW)])
    receipt = Client().expect([f"RENAME {OLD} {NEW}"], "OK Accepted.")
    assert sum(line.startswith("Already recorded: ") for line in receipt) == HALF
