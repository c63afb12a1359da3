#!/usr/bin/env python3
"""With just the memory that README.md asks for, one excavator reads while another submits.

The caves are as full as leaves room for that, of whatever is longest. Each kind of report is read,
and each kind of change is made.
"""
from cave import MAX_RECORDS, chain_of_matches, padded, read_while, sheet, with_least_memory

COUNT = MAX_RECORDS - 20
CHAIN_END = COUNT // 2 - 1
SHOWN = padded("B", CHAIN_END)  # Each of the caves has this deposit.

descriptions = (sheet(f"{padded('B', n)} {n:x<500}") for n in range(COUNT))
most_deposits = (sheet(padded("B", n), f"MATCHES {padded('A', n)}") for n in range(COUNT))
longest_explanations = chain_of_matches(
    CHAIN_END,
    f"SAMPLE {'P' * 32} 1000000000 4000000000",
    f"SAMPLE {'Q' * 32} 2000000000 3000000000 SPOT",
)


def read(client):
    client.expect(["SEQUENCE"], "OK ")
    client.expect([f"SHOW {SHOWN}"], f"OK {SHOWN}")
    clash = [f"SHEET {SHOWN}", "SAMPLE Y 5 6", "SAMPLE Y 5 7", "SUBMIT"]
    client.expect([*clash, "REVIEW"], "CONFLICT")
    client.send("CANCEL")


def submit(client):
    for n in range(4):
        client.expect([f"SHEET Q/{n} x", f"MATCHES R/{n}", "SUBMIT"], "OK Accepted.")
        client.expect([f"SEPARATE Q/{n} R/{n}"], "OK Accepted.")
        client.expect([f"RENAME Q/{n} S/{n}"], "OK Accepted.")
        client.expect([f"SHEET S/{n}", f"CUTS S/{n}", "CUTS T/1", "SUBMIT"], "CONFLICT")
        client.expect(["DROP +1"], "OK Accepted.")


for cave in descriptions, most_deposits, longest_explanations:
    with with_least_memory(cave):
        read_while(read, submit)
