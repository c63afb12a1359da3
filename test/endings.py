#!/usr/bin/env python3
"""Sends files to the built server and closes the sending side, which a scene can't do."""
from cave import Client, load, start

NO_NEWLINE = "ERR The last line had no newline, so it was ignored."
OPENED, UNSAVED = "OK The sheet for V/1 is open.", "BYE The sheet for V/1 wasn't saved."

server = start()
try:
    ann = Client()
    assert ann.send("SHEET T/1 Sand", "SUBMIT")[-1] == "OK Accepted."

    assert load(b"BATCH\nSHEET V/1 Ash\nSUBMIT")[-3:] == [OPENED, NO_NEWLINE, UNSAVED]
    assert load(b"BATCH\nSHEET V/1 Ash\n")[-2:] == [OPENED, UNSAVED]
    assert load(b"WITHDRAW #1") == [NO_NEWLINE]
    assert load(b"SHEET V/1\nSUBMIT") == [OPENED, NO_NEWLINE]
    assert ann.send("SHOW T/1")[0] == "#1 T/1 is described as: Sand"
    assert ann.send("SHOW V/1") == ["ERR No record mentions V/1."]

    # A browser's request still gets no reply.
    assert load(b"POST / HTTP/1.1\r\n\r\nWITHDRAW #1") == []
finally:
    server.kill()
