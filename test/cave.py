"""Starts the built server and fills it, for the scripts that need a large cave."""
import os
import pathlib
import socket
import subprocess
import threading
import time

MAX_RECORDS, MAX_LINES = 50_000, 200
DEPTH = 250
PORT = int(os.environ["PORT"])


class Client:
    def __init__(self):
        self.socket = socket.create_connection(("127.0.0.1", PORT), timeout=60)
        self.lines = self.socket.makefile(encoding="utf-8")
        self.reply()

    def reply(self):
        lines = [self.lines.readline()]
        while lines[-1].startswith(" "):
            lines.append(self.lines.readline())
        return [line.strip() for line in lines]

    def send(self, *commands):
        """Returns the reply to the last command."""
        self.socket.sendall("".join(f"{command}\n" for command in commands).encode())
        return [self.reply() for _ in commands][-1]

    def expect(self, commands, last_line):
        began = time.monotonic()
        reply = self.send(*commands)
        assert reply[-1].startswith(last_line), (commands[0], reply[-1])
        print(f"{commands[0][:24]}: {len(reply)} lines in {time.monotonic() - began:.2f} s")
        return reply


def load(file):
    """Sends the bytes and closes the sending side. Returns every line after the greeting."""
    client = Client()

    def send():
        client.socket.sendall(file)
        client.socket.shutdown(socket.SHUT_WR)

    threading.Thread(target=send, daemon=True).start()
    return client.lines.read().splitlines()


def start():
    command = [os.environ["PROGRAM"], "--listen", f"127.0.0.1:{PORT}", "--data", "data"]
    server = subprocess.Popen(command, stdout=subprocess.PIPE)
    assert server.stdout.readline().startswith(b"listening on")
    return server


def processor_time(server):
    """In seconds. Unlike the time that passes, a slow disk or a busy machine hardly changes it."""
    threads = pathlib.Path(f"/proc/{server.pid}/task").glob("*/schedstat")
    return sum(int(thread.read_text().split()[0]) for thread in threads) / 1e9


def fill(client, depth=DEPTH):
    """Each layer lies on the next and cuts many others. DEPTH leaves room for three records."""
    for layer in range(depth):
        count = MAX_LINES - 1 - (3 if layer == 0 else 0)
        cuts = [f"CUTS {'T' * 32}/{layer:016}{n:016}" for n in range(count)]
        reply = client.send(f"SHEET A/{layer}", f"ABOVE A/{layer + 1}", *cuts, "SUBMIT")
        assert reply[-1] == "OK Accepted.", reply[-1]
