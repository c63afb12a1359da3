"""What the scripts share: the built server, its clients, and the caves that fill it.

The test runner sets PROGRAM and PORT.
"""
import contextlib
import os
import pathlib
import re
import shutil
import socket
import subprocess
import threading
import time
from concurrent.futures import ThreadPoolExecutor

MAX_RECORDS, MAX_LINES = 50_000, 200
DEPTH = MAX_RECORDS // MAX_LINES  # the number of full sheets that fill a cave
PORT = int(os.environ["PORT"])
PROJECT = pathlib.Path(__file__).resolve().parent.parent
README = (PROJECT / "README.md").read_text("utf-8")


class Server:
    """Runs for the length of a `with` block, and begins with an empty cave."""

    def __enter__(self):
        self._start()
        return self

    def __exit__(self, *_):
        self._kill()
        shutil.rmtree("data")

    def crash_and_restart(self, **settings):
        self._kill()
        self._start(**settings)

    def stop(self):
        """Asks it to shut down, and returns its exit code."""
        self.process.terminate()
        return self.process.wait(20)

    def processor_time(self):
        """In seconds. Unlike the time that passes, a slow disk or a busy machine hardly changes it."""
        threads = pathlib.Path(f"/proc/{self.process.pid}/task").glob("*/schedstat")
        return sum(int(thread.read_text().split()[0]) for thread in threads) / 1e9

    def _start(self, **settings):
        command = [os.environ["PROGRAM"], "--listen", f"127.0.0.1:{PORT}", "--data", "data"]
        self.process = subprocess.Popen(command, stdout=subprocess.PIPE, env=os.environ | settings)
        if not self.process.stdout.readline().startswith(b"listening on"):
            self._kill()
            raise AssertionError("the server didn't start")

    def _kill(self):
        self.process.kill()
        self.process.wait()


class Client:
    def __init__(self):
        self.socket = socket.create_connection(("127.0.0.1", PORT), timeout=60)
        self.lines = self.socket.makefile(encoding="utf-8")
        self.reply()

    def reply(self):
        lines = [self.lines.readline()]
        while lines[-1].startswith(" "):
            lines.append(self.lines.readline())
        return [line.strip() for line in lines]

    def send(self, *commands):
        """Returns the reply to the last command."""
        self.socket.sendall("".join(f"{command}\n" for command in commands).encode())
        return [self.reply() for _ in commands][-1]

    def expect(self, commands, last_line):
        began = time.monotonic()
        reply = self.send(*commands)
        assert reply[-1].startswith(last_line), (commands[0], reply[-1])
        print(f"{commands[0][:24]}: {len(reply)} lines in {time.monotonic() - began:.2f} s")
        return reply


def load(file):
    """Sends the bytes and closes the sending side. Returns every line after the greeting."""
    client = Client()

    def send():
        client.socket.sendall(file)
        client.socket.shutdown(socket.SHUT_WR)

    threading.Thread(target=send, daemon=True).start()
    return client.lines.read().splitlines()


def batch(changes):
    """Makes a file that begins with BATCH. Each change is a list of lines."""
    return "\n".join(["BATCH", *(line for change in changes for line in change), ""]).encode()


def fill(changes):
    """Loads changes that all have to be accepted, and returns the replies."""
    changes = list(changes)
    replies = load(batch(changes))
    problems = [reply for reply in replies if reply.startswith(("ERR", "CONFLICT", "BYE"))]
    assert not problems and replies.count("OK Accepted.") == len(changes), problems[:1]
    return replies


def sheet(heading, *lines):
    return [f"SHEET {heading}", *lines, "SUBMIT"]


def padded(trench, name):
    """A deposit's name, made as long as one can be."""
    return f"{trench:_<32}/{name:032}"


def wide_layers(records):
    """Each layer lies on the next, from A/0 down, and cuts as many others as its sheet holds."""
    for layer, first in enumerate(range(0, records, MAX_LINES)):
        cuts = [f"CUTS {padded('T', n)}" for n in range(first + 1, min(first + MAX_LINES, records))]
        yield sheet(f"A/{layer}", f"ABOVE A/{layer + 1}", *cuts)


def chain_of_matches(last, *samples):
    """The samples are of B/0, and each B is two matches from the next, as far as B/last."""
    for n in range(last):
        yield sheet(padded("A", n), f"MATCHES {padded('B', n)}", f"MATCHES {padded('B', n + 1)}")
    yield sheet(padded("B", 0), *samples)


@contextlib.contextmanager
def with_least_memory(changes):
    """Fills an empty cave, and restarts it with the memory that README.md asks for."""
    megabytes = re.search(r"allow at least (\d+) MB", README)[1]
    with Server() as server:
        fill(changes)
        server.crash_and_restart(STET_MEMORY=f"{megabytes}M")
        yield


def read_while(read, work):
    """Calls `read` over and over until `work` is done. Each gets a connection of its own."""
    with ThreadPoolExecutor() as pool:
        reader, working = Client(), pool.submit(work, Client())
        while True:
            read(reader)
            if working.done():
                return working.result()
