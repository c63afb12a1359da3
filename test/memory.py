#!/usr/bin/env python3
"""Reads three nearly full caves, with just the memory that README.md asks for."""
import time

from cave import Client, chain_of_matches, padded, read_while, sheet, wide_layers, with_least_memory


def submit_sheets(client):
    for n in range(60):
        assert client.send(f"SHEET Q/{n} x", "SUBMIT")[-1] == "OK Accepted."
        time.sleep(0.02)


def renamed_descriptions():
    yield from (sheet(f"A/50 {n:x<500}") for n in range(999))
    yield from ([f"RENAME A/{n} A/{n - 1}"] for n in range(50, 1, -1))


with with_least_memory(wide_layers(49_000)):
    read_while(lambda client: client.expect(["SEQUENCE"], "OK "), submit_sheets)

with with_least_memory(chain_of_matches(24_990, "SAMPLE P 1000 9000", "SAMPLE Q 5000 6000 SPOT")):
    last = padded("B", 24_990)
    report = Client().expect([f"SHOW {last}"], f"OK {last} (no sheet yet): start 5,000-9,000 years")
    assert sum(line.startswith("#") for line in report) == 4 * (49_980 + 1)

with with_least_memory(renamed_descriptions()):
    assert Client().send("SHOW A/1")[-1] == "OK A/1: age unknown"
