#!/usr/bin/env python3
"""Runs the largest renames that there's room for on the built server.

One files half a cave again. In the other, half a cave repeats the rest.
"""
import shutil

from cave import MAX_LINES, MAX_RECORDS, Client, processor_time, start

HALF = MAX_RECORDS // 2
OLD, NEW = f"{'T' * 32}/{'1' * 32}", f"{'T' * 32}/{'2' * 32}"


def cut_half_a_cave(client, deposit):
    for first in range(0, HALF, MAX_LINES):
        cuts = [f"CUTS {'U' * 32}/{n:032}" for n in range(first, first + MAX_LINES)]
        assert client.send(f"SHEET {deposit}", *cuts, "SUBMIT")[-1] == "OK Accepted."


server = start()
try:
    ann = Client()
    cut_half_a_cave(ann, OLD)
    loop = ann.expect([f"RENAME {OLD} {'U' * 32}/{HALF - 1:032}"], "CONFLICT")
    assert len(loop) == 2 and loop[0].startswith(f"#{HALF} ")
    before = processor_time(server)
    receipt = ann.expect([f"RENAME {OLD} {NEW}"], "OK Accepted.")
    assert processor_time(server) - before < 10
    assert len(receipt) == MAX_RECORDS + 1
    assert receipt[HALF - 1] == f"#{MAX_RECORDS} {NEW} cuts {'U' * 32}/{HALF - 1:032}"
    ann.expect([f"RENAME {NEW} {OLD}"], "ERR The server has no room")

    server.kill()
    server.wait()
    server = start()
    Client().expect([f"SHOW {OLD}"], f"OK {OLD} is no longer in the sequence.")

    server.kill()
    server.wait()
    shutil.rmtree("data")
    server = start()
    bo = Client()
    cut_half_a_cave(bo, OLD)
    cut_half_a_cave(bo, NEW)
    receipt = bo.expect([f"RENAME {OLD} {NEW}"], "OK Accepted.")
    assert sum(line.startswith("Already recorded: ") for line in receipt) == HALF
finally:
    server.kill()
