#!/usr/bin/env python3
"""Fills the built server with one deep stack of layers, and runs each command on it."""
from cave import DEPTH, MAX_LINES, MAX_RECORDS, Client, Server, fill, wide_layers

with Server() as server:
    fill(wide_layers(MAX_RECORDS - 3))
    ann = Client()
    ann.expect(["SHEET B/0", "MATCHES A/0", "SAMPLE TOP 1000 2000", "SUBMIT"], "OK Accepted.")
    loop = ann.expect([f"SHEET A/{DEPTH}", "ABOVE B/0", "SAMPLE BASE 5 9", "SUBMIT"], "CONFLICT")
    assert len(loop) == DEPTH + 3
    clash = ann.expect(["DROP +1"], "CONFLICT B/0 would be at least 1,000")
    assert len(clash) == DEPTH + 4
    assert ann.expect(["REVIEW"], "CONFLICT") == clash
    ann.expect(["CANCEL", f"SHEET A/{DEPTH}", "SAMPLE BASE 5000 9000", "SUBMIT"], "OK Accepted.")
    ann.expect(["SHEET C/1 " + "x" * 500, "SUBMIT"], "ERR The server has no room")
    ann.expect([f"ABOVE C/{n + 2}" for n in range(MAX_LINES)], "ERR A sheet holds 200 lines.")

    # After BATCH, a sheet ends at SUBMIT even if it's too long or there's no room for it.
    too_many = [f"ABOVE C/{n + 2}" for n in range(MAX_LINES + 1)]
    ann.expect(["CANCEL", "BATCH", "SHEET C/1", *too_many, "SUBMIT"], "ERR The sheet for C/1 was")
    ann.expect(["SHEET C/1 Ash", "SUBMIT"], "ERR The server has no room")
    ann.expect(["SHEET A/0", "ABOVE A/1", "SUBMIT"], "OK Nothing changed.")

    server.crash_and_restart()

    # Clients that ask for the sequence and never read it don't hold up the rest.
    stalled = [Client() for _ in range(10)]
    for client in stalled:
        client.socket.sendall(b"SEQUENCE\n")

    bo = Client()
    bo.expect(["SEQUENCE"], f"OK {MAX_RECORDS - 2:,} deposits, oldest first.")
    bo.expect(["SHOW A/1"], "OK A/1: 1,000-9,000 years old")
    bo.expect(["SEPARATE A/0 B/0"], "OK Accepted.")
    bo.expect(["SHOW A/1"], "OK A/1: at most 9,000 years old")
    bo.expect([f"WITHDRAW #{MAX_RECORDS}"], "OK Accepted.")
    bo.expect(["SHOW A/1"], "OK A/1: age unknown")

    assert server.stop() == 0
