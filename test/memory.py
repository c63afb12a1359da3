#!/usr/bin/env python3
"""Reads three nearly full caves, with just the memory that README.md asks for."""
import time

from cave import Client, padded, read_while, with_least_memory


def wide_layers():
    for n in range(245):
        cuts = [f"CUTS {padded('T', 199 * n + i)}" for i in range(199)]
        yield from [f"SHEET A/{n}", f"ABOVE A/{n + 1}", *cuts, "SUBMIT"]


def submit_sheets(client):
    for n in range(60):
        assert client.send(f"SHEET Q/{n} x", "SUBMIT")[-1] == "OK Accepted."
        time.sleep(0.02)


def long_explanation():
    for n in range(24_990):
        yield f"SHEET {padded('A', n)}"
        yield from [f"MATCHES {padded('B', n)}", f"MATCHES {padded('B', n + 1)}", "SUBMIT"]
    yield f"SHEET {padded('B', 0)}"
    yield from ["SAMPLE P 1000 9000", "SAMPLE Q 5000 6000 SPOT", "SUBMIT"]


def renamed_descriptions():
    for n in range(999):
        yield from [f"SHEET A/50 {n:x<500}", "SUBMIT"]
    yield from (f"RENAME A/{n} A/{n - 1}" for n in range(50, 1, -1))


with with_least_memory(wide_layers()):
    read_while(lambda client: client.expect(["SEQUENCE"], "OK "), submit_sheets)

with with_least_memory(long_explanation()):
    last = padded("B", 24_990)
    report = Client().expect([f"SHOW {last}"], f"OK {last} (no sheet yet): start 5,000-9,000 years")
    assert sum(line.startswith("#") for line in report) == 4 * (49_980 + 1)

with with_least_memory(renamed_descriptions()):
    assert Client().send("SHOW A/1")[-1] == "OK A/1: age unknown"
