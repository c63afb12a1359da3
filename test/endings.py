#!/usr/bin/env python3
"""Sends files to the built server and closes the sending side, which a scene can't do."""
from cave import Client, Server, load

NO_NEWLINE = "ERR The last line had no newline, so it was ignored."
OPENED, UNSAVED = "OK The sheet for V/1 is open.", "BYE The sheet for V/1 wasn't saved."
BOM = b"\xef\xbb\xbf"


def check_every_ending(file):
    """Wherever a file is cut off, the replies tell of each line and sheet that it loses."""
    for size in range(len(file) + 1):
        *lines, rest = (line.removeprefix(BOM).strip() for line in file[:size].split(b"\n"))
        whole = file[:size].rpartition(b"\n")[0]
        *expected, farewell = load(whole + b"\nQUIT\n")
        assert sum(not reply.startswith(" ") for reply in expected) == sum(map(bool, lines))
        expected += [NO_NEWLINE] * bool(rest) + [farewell] * (farewell != "BYE Goodbye.")
        assert load(file[:size]) == expected, file[:size]


with Server():
    ann = Client()
    assert ann.send("SHEET T/1 Sand", "SUBMIT")[-1] == "OK Accepted."

    assert load(b"BATCH\nSHEET V/1 Ash\nSUBMIT")[-3:] == [OPENED, NO_NEWLINE, UNSAVED]
    assert load(b"BATCH\nSHEET V/1 Ash\n")[-2:] == [OPENED, UNSAVED]
    assert load(b"WITHDRAW #1") == [NO_NEWLINE]
    assert load(b"SHEET V/1\nSUBMIT") == [OPENED, NO_NEWLINE]
    assert ann.send("SHOW T/1")[0] == "#1 T/1 is described as: Sand"
    assert ann.send("SHOW V/1") == ["ERR No record mentions V/1."]

    # These save nothing, so each gets the same replies whenever it's sent.
    sheets = b"SHEET T/1 Sand\r\n \t\r\nSUBMIT\r\nSHEET V/1\nABOVE ?\nSHEET V/2\nSUBMIT\n"
    check_every_ending(BOM + b"BATCH\n" + BOM + sheets)
    check_every_ending(b"SHEET T/1\nABOVE T/1\nSUBMIT\nCANCEL\nSHEET V/1\rSUBMIT\n")
    check_every_ending(b"BATCH\nSHEET V/1\n" + BOM + b" " * 1_030 + b"x  ")
    assert load(b"BATCH\nSHEET V/1\nx" + b" " * 1_000_000)[-2:] == [NO_NEWLINE, UNSAVED]
    assert load(b"BATCH\nSHEET V/1\n" + b" " * 1_000_000)[-2:] == [OPENED, UNSAVED]

    # A DROP that's cut off doesn't answer the conflict.
    sample = "#2 W/5 is dated to 300-400 years by sample W4"
    assert ann.send("SHEET W/5", "SAMPLE W4 300 400", "SUBMIT") == [sample, "OK Accepted."]
    *_, conflict, last = load(b"SHEET W/2\nSAMPLE W4 300 400\nSUBMIT\nDROP #2")
    assert conflict.startswith("CONFLICT Sample W4 would be recorded in two") and last == NO_NEWLINE
    assert ann.send("SHOW W/5") == [sample, "OK W/5: 300-400 years old"]

    # A browser's request still gets no reply.
    assert load(b"POST / HTTP/1.1\r\n\r\nWITHDRAW #1") == []
    assert load(b"\x16\x03\x01\x02\x00\x01\x00\x01\xfc\x03\x03" + bytes(32)) == []
