#!/usr/bin/env python3
"""In a nearly full cave, resolves a full sheet whose every line contradicts an accepted record.

The last DROP tries all the dropped records again, within one change's limit on processor time.
"""
from cave import DEPTH, MAX_LINES, Client, Server, fill

with Server():
    ann = Client()
    for n in range(MAX_LINES):
        ann.send(f"SHEET B/{n}", "ABOVE A/0", "SUBMIT")
    fill(ann, DEPTH - 2)

    ann.expect(["SHEET A/0", *[f"ABOVE B/{n}" for n in range(MAX_LINES)], "SUBMIT"], "CONFLICT")
    ann.expect([f"DROP #{n}" for n in range(1, MAX_LINES)], "CONFLICT")
    receipt = ann.expect([f"DROP +{MAX_LINES}"], "OK Accepted.")
    assert sum(line.startswith("Withdrawn: ") for line in receipt) == MAX_LINES - 1
