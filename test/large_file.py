#!/usr/bin/env python3
"""Fills the built server from one file of ordinary sheets, and kills it."""
import time

from cave import Client, Server, fill, sheet

SHEETS = [
    sheet(f"A/{n} Ash", f"ABOVE A/{n + 1}", f"CUTS B/{n}", f"SAMPLE S{n} {10 * n} {10 * n + 50}")
    for n in range(12_500)
]
LAST = "#50000 A/12499 is dated to 124,990-125,040 years by sample S12499"

with Server() as server:
    began = time.monotonic()
    replies = fill(SHEETS)
    print(f"{len(SHEETS)} sheets in {time.monotonic() - began:.1f} s")
    assert replies[-2] == f"  {LAST}"
    assert server.processor_time() < 60

    server.crash_and_restart()
    assert LAST in Client().send("SHOW A/12499")
