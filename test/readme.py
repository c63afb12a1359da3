#!/usr/bin/env python3
"""Follows README.md's commands and dialogues on the built server, and then loads a large file."""
import pathlib
import re
import subprocess
import textwrap

from cave import PORT, PROJECT, README, Server

BLOCKS = re.findall(r"(?:^    .*\n)+", README, re.MULTILINE)


def block(words):
    return textwrap.dedent(next(text for text in BLOCKS if words in text))


def load(file, is_typed=False):
    """Runs the README's commands on a file, and returns the lines that they print."""
    commands = block("/dev/tcp").replace("7000", str(PORT)).replace("examples/cave.txt", '"$0"')
    if is_typed:
        commands = commands.replace("echo BATCH; ", "")
    bash = subprocess.run(["bash", "-c", commands, file], stdout=subprocess.PIPE, timeout=120)
    return bash.stdout.decode().splitlines()


def check_loaded(lines, accepted, deposits):
    assert lines.count("OK Accepted.") == accepted, lines[-2:]
    assert lines[-2].startswith(f"OK {deposits} deposits, oldest first."), lines[-2:]
    assert lines[-1] == "BYE Goodbye."


def check_dialogue(words):
    dialogue = block(words).splitlines()
    typed = [line[2:] for line in dialogue if line.startswith("> ")]
    expected = [line for line in dialogue if not line.startswith("> ")]
    pathlib.Path("typed.txt").write_text("\n".join(typed) + "\n")
    assert load("typed.txt", is_typed=True)[1 : 1 + len(expected)] == expected


with Server():
    example = PROJECT / "examples/cave.txt"
    assert textwrap.indent(example.read_text("utf-8"), "    ") in README
    printed, sequence = load(example), block("1. B/2").splitlines()
    check_loaded(printed, accepted=4, deposits=4)
    assert printed[-len(sequence) - 1 :] == ["OK Accepted.", *sequence]

    check_dialogue("> CUTS A/1")
    check_dialogue("> SHOW A/3")
    check_dialogue("> SHOW J/2")
    check_dialogue("> RENAME A/3 ")
    check_dialogue("> RENAME A/30 ")

    # This is the size of the largest cave's file, which is more than the sockets' buffers hold.
    # Canceling the sheets keeps it quick.
    canceled = f"SHEET C/1 {'x' * 500}\nCANCEL\n" * 50_000
    pathlib.Path("large.txt").write_text(canceled + "SHEET C/1 Sand\nSUBMIT\n")
    check_loaded(load("large.txt"), accepted=1, deposits=7)

    flawed = "SHEET D/1 Ash\nSAMPLE S 1,000 2,000\nSUBMIT\nSHEET D/2\nABOVE D/2\nSUBMIT\n"
    pathlib.Path("flawed.txt").write_text(flawed + "SHEET D/3 Sand\nSUBMIT\n")
    check_loaded(load("flawed.txt"), accepted=1, deposits=8)

    # This has a byte order mark, and no last newline.
    pathlib.Path("exported.txt").write_bytes(b"\xef\xbb\xbfSHEET E/1 Ash\r\nSUBMIT")
    check_loaded(load("exported.txt"), accepted=1, deposits=9)
