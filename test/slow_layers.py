#!/usr/bin/env python3
"""Nearly fills the built server with layers that built up slowly, each with many spot samples and
many matches, and runs on it each command that works with dates.
"""
from cave import DEPTH, Client, Server, fill, sheet


def slow_layer(layer):
    matches = [f"MATCHES T/{layer}-{n}" for n in range(98)]
    spots = [f"SAMPLE S{age} {age} {age} SPOT" for age in range(100 * layer, 100 * layer + 100)]
    return sheet(f"A/{layer}", f"ABOVE A/{layer + 1}", *matches, *spots)


with Server():
    fill(map(slow_layer, range(DEPTH)))
    ann = Client()
    ann.expect(["SHOW T/5-0"], "OK T/5-0 (no sheet yet): start 599-600 years old, end 499-500 years")
    clash = ann.expect(["SHEET T/5-0", "SAMPLE ROOT 550 MORE INTRUSIVE", "SUBMIT"], "CONFLICT")
    assert len(clash) == 4 and ann.expect(["REVIEW"], "CONFLICT") == clash
    ann.expect(["CANCEL", "SHEET T/5-0", "SAMPLE BONE 9000 9500 REWORKED", "SUBMIT"], "OK Accepted.")
    ann.expect(["SEQUENCE"], f"OK {DEPTH + 1} deposits, oldest first.")
    ann.expect(["SEPARATE A/5 T/5-0"], "OK Accepted.")
    ann.expect(["SHOW T/5-0"], "OK T/5-0: start age unknown, end at most 9,500 years old")
