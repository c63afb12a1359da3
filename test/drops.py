#!/usr/bin/env python3
"""In a nearly full cave, resolves a full sheet whose every line contradicts an accepted record.

The last DROP tries all the dropped records again, within one change's limit on processor time.
"""
from cave import MAX_LINES, MAX_RECORDS, Client, Server, fill, sheet, wide_layers

with Server():
    fill(sheet(f"B/{n}", "ABOVE A/0") for n in range(MAX_LINES))
    fill(wide_layers(MAX_RECORDS - 2 * MAX_LINES))

    ann = Client()
    ann.expect(sheet("A/0", *[f"ABOVE B/{n}" for n in range(MAX_LINES)]), "CONFLICT")
    ann.expect([f"DROP #{n}" for n in range(1, MAX_LINES)], "CONFLICT")
    receipt = ann.expect([f"DROP +{MAX_LINES}"], "OK Accepted.")
    assert sum(line.startswith("Withdrawn: ") for line in receipt) == MAX_LINES - 1
