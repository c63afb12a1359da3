#!/usr/bin/env python3
"""Fills the built server from one file of ordinary sheets, and kills it."""
import time

from cave import Client, Server, load

SHEETS = 12_500
FILE = "BATCH\n" + "".join(
    f"SHEET A/{n} Ash\nABOVE A/{n + 1}\nCUTS B/{n}\nSAMPLE S{n} {10 * n} {10 * n + 50}\nSUBMIT\n"
    for n in range(SHEETS)
)
LAST = "#50000 A/12499 is dated to 124,990-125,040 years by sample S12499"

with Server() as server:
    began = time.monotonic()
    replies = load(FILE.encode())
    print(f"{SHEETS} sheets in {time.monotonic() - began:.1f} s")
    assert replies.count("OK Accepted.") == SHEETS and replies[-2] == f"  {LAST}"
    assert server.processor_time() < 60

    server.crash_and_restart()
    assert LAST in Client().send("SHOW A/12499")
