#!/usr/bin/env python3
"""Fills the built server with one deep stack of layers, and runs each command on it.

The test runner sets PROGRAM and PORT.
"""
import os
import socket
import subprocess
import time

MAX_RECORDS, MAX_LINES = 50_000, 200
DEPTH = 250
PORT = int(os.environ["PORT"])


class Client:
    def __init__(self):
        self.socket = socket.create_connection(("127.0.0.1", PORT), timeout=60)
        self.lines = self.socket.makefile(encoding="utf-8")
        self.reply()

    def reply(self):
        lines = [self.lines.readline()]
        while lines[-1].startswith(" "):
            lines.append(self.lines.readline())
        return [line.strip() for line in lines]

    def send(self, *commands):
        """Returns the reply to the last command."""
        self.socket.sendall("".join(f"{command}\n" for command in commands).encode())
        return [self.reply() for _ in commands][-1]

    def expect(self, commands, last_line):
        began = time.monotonic()
        reply = self.send(*commands)
        assert reply[-1].startswith(last_line), (commands[0], reply[-1])
        print(f"{commands[0][:24]}: {len(reply)} lines in {time.monotonic() - began:.2f} s")
        return reply


def start():
    command = [os.environ["PROGRAM"], "--listen", f"127.0.0.1:{PORT}", "--data", "data"]
    server = subprocess.Popen(command, stdout=subprocess.PIPE)
    assert server.stdout.readline().startswith(b"listening on")
    return server


def fill(client):
    """Each layer lies on the next and cuts many others. This leaves room for three records."""
    for layer in range(DEPTH):
        count = MAX_LINES - 1 - (3 if layer == 0 else 0)
        cuts = [f"CUTS {'T' * 32}/{layer:016}{n:016}" for n in range(count)]
        reply = client.send(f"SHEET A/{layer}", f"ABOVE A/{layer + 1}", *cuts, "SUBMIT")
        assert reply[-1] == "OK Accepted.", reply[-1]


server = start()
try:
    ann = Client()
    fill(ann)
    ann.expect(["SHEET B/0", "MATCHES A/0", "SAMPLE TOP 1000 2000", "SUBMIT"], "OK Accepted.")
    loop = ann.expect([f"SHEET A/{DEPTH}", "ABOVE B/0", "SAMPLE BASE 5 9", "SUBMIT"], "CONFLICT")
    assert len(loop) == DEPTH + 3
    clash = ann.expect(["DROP +1"], "CONFLICT B/0 would be at least 1,000")
    assert len(clash) == DEPTH + 4
    ann.expect(["CANCEL", f"SHEET A/{DEPTH}", "SAMPLE BASE 5000 9000", "SUBMIT"], "OK Accepted.")
    ann.expect(["SHEET C/1 " + "x" * 500, "SUBMIT"], "ERR The server has no room")
    ann.expect([f"ABOVE C/{n + 2}" for n in range(MAX_LINES)], "ERR A sheet holds 200 lines.")

    server.kill()
    server.wait()
    server = start()

    # Clients that ask for the sequence and never read it don't hold up the rest.
    stalled = [Client() for _ in range(10)]
    for client in stalled:
        client.socket.sendall(b"SEQUENCE\n")

    bo = Client()
    bo.expect(["SEQUENCE"], f"OK {MAX_RECORDS - 2:,} deposits, oldest first.")
    bo.expect(["SHOW A/1"], "OK A/1: 1,000-9,000 years old")
    bo.expect(["SEPARATE A/0 B/0"], "OK Accepted.")
    bo.expect(["SHOW A/1"], "OK A/1: at most 9,000 years old")
    bo.expect([f"WITHDRAW #{MAX_RECORDS}"], "OK Accepted.")
    bo.expect(["SHOW A/1"], "OK A/1: age unknown")

    server.terminate()
    assert server.wait(20) == 0
finally:
    server.kill()
