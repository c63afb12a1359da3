#!/usr/bin/env python3
"""Runs the largest renames that there's room for on the built server.

One files half a cave again. In the other, half a cave repeats the rest.
"""
from cave import MAX_LINES, MAX_RECORDS, Client, Server

HALF = MAX_RECORDS // 2
OLD, NEW = f"{'T' * 32}/{'1' * 32}", f"{'T' * 32}/{'2' * 32}"


def cut_half_a_cave(client, deposit):
    for first in range(0, HALF, MAX_LINES):
        cuts = [f"CUTS {'U' * 32}/{n:032}" for n in range(first, first + MAX_LINES)]
        assert client.send(f"SHEET {deposit}", *cuts, "SUBMIT")[-1] == "OK Accepted."


with Server() as server:
    ann = Client()
    cut_half_a_cave(ann, OLD)
    loop = ann.expect([f"RENAME {OLD} {'U' * 32}/{HALF - 1:032}"], "CONFLICT")
    assert len(loop) == 2 and loop[0].startswith(f"#{HALF} ")
    before = server.processor_time()
    receipt = ann.expect([f"RENAME {OLD} {NEW}"], "OK Accepted.")
    assert server.processor_time() - before < 10
    assert len(receipt) == MAX_RECORDS + 1
    assert receipt[HALF - 1] == f"#{MAX_RECORDS} {NEW} cuts {'U' * 32}/{HALF - 1:032}"
    ann.expect([f"RENAME {NEW} {OLD}"], "ERR The server has no room")

    server.crash_and_restart()
    Client().expect([f"SHOW {OLD}"], f"OK {OLD} is no longer in the sequence.")

with Server():
    bo = Client()
    cut_half_a_cave(bo, OLD)
    cut_half_a_cave(bo, NEW)
    receipt = bo.expect([f"RENAME {OLD} {NEW}"], "OK Accepted.")
    assert sum(line.startswith("Already recorded: ") for line in receipt) == HALF
