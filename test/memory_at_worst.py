#!/usr/bin/env python3
"""With just the memory that README.md asks for, one excavator reads while another submits.

The caves are as full as leaves room for that, of whatever is longest. Each kind of report is read,
and each kind of change is made.
"""
from cave import MAX_RECORDS, padded, read_while, with_least_memory

COUNT = MAX_RECORDS - 20
FIRST = padded("A", 0)


def descriptions():
    for n in range(COUNT):
        yield from [f"SHEET {padded('A', n)} {n:x<500}", "SUBMIT"]


def most_deposits():
    for n in range(COUNT):
        yield from [f"SHEET {padded('A', n)}", f"MATCHES {padded('B', n)}", "SUBMIT"]


def longest_explanations():
    for n in range(COUNT // 2 - 1):
        yield f"SHEET {padded('B', n)}"
        yield from [f"MATCHES {padded('A', n)}", f"MATCHES {padded('A', n + 1)}", "SUBMIT"]
    yield f"SHEET {padded('A', COUNT // 2 - 1)}"
    yield f"SAMPLE {'P' * 32} 1000000000 4000000000"
    yield from [f"SAMPLE {'Q' * 32} 2000000000 3000000000 SPOT", "SUBMIT"]


def read(client):
    client.expect(["SEQUENCE"], "OK ")
    client.expect([f"SHOW {FIRST}"], f"OK {FIRST}")
    clash = [f"SHEET {FIRST}", "SAMPLE Y 5 6", "SAMPLE Y 5 7", "SUBMIT"]
    client.expect([*clash, "REVIEW"], "CONFLICT")
    client.send("CANCEL")


def submit(client):
    for n in range(4):
        client.expect([f"SHEET Q/{n} x", f"MATCHES R/{n}", "SUBMIT"], "OK Accepted.")
        client.expect([f"SEPARATE Q/{n} R/{n}"], "OK Accepted.")
        client.expect([f"RENAME Q/{n} S/{n}"], "OK Accepted.")
        client.expect([f"SHEET S/{n}", f"CUTS S/{n}", "CUTS T/1", "SUBMIT"], "CONFLICT")
        client.expect(["DROP +1"], "OK Accepted.")


for cave in descriptions, most_deposits, longest_explanations:
    with with_least_memory(cave()):
        read_while(read, submit)
