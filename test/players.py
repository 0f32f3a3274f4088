"""Players whose networks can go dead, for scripts that try the built server.

The simulated network has no keepalive probes or retransmissions, so these use real sockets.
"""
import contextlib
import ctypes
import os
import re
import socket
import struct
import subprocess
import sys
import time
import traceback
from concurrent.futures import ThreadPoolExecutor

SO_ATTACH_FILTER = 26
SO_DETACH_FILTER = 27


@contextlib.contextmanager
def server(turn_seconds=180):
    """Runs PROGRAM, and yields its port."""
    flags = ["--listen", "127.0.0.1:0", "--seed", "1", "--turn-seconds", str(turn_seconds)]
    with subprocess.Popen([os.environ["PROGRAM"], *flags], stdout=subprocess.PIPE) as process:
        try:
            yield int(process.stdout.readline().rsplit(b":")[-1])
        finally:
            process.terminate()


class Player:
    def __init__(self, port, first_line):
        self.socket = socket.create_connection(("127.0.0.1", port))
        self.unread = ""
        self.type(first_line)

    def type(self, line):
        self.socket.sendall(f"{line}\n".encode())

    def read_until(self, pattern, seconds=10):
        """Returns the match, and forgets the text up to its end."""
        deadline = time.monotonic() + seconds
        while not (found := re.search(pattern, self.unread, re.DOTALL)):
            self.socket.settimeout(max(deadline - time.monotonic(), 0.001))
            received = self.socket.recv(1 << 16)
            assert received, f"the server hung up after: {self.unread}"
            self.unread += received.decode()
        self.unread = self.unread[found.end():]
        return found

    def read_board(self, seconds=10):
        """Returns the next board's turn, and how many seconds it gives."""
        found = self.read_until(r"Turn (\d+) of 24.*?You have (\d+) second.*?\n", seconds)
        return int(found[1]), int(found[2])

    def lose_network(self):
        """Drops every packet that comes for this socket, and leaves it open."""
        drop_all = ctypes.create_string_buffer(struct.pack("HBBI", 6, 0, 0, 0))
        program = struct.pack("HL", 1, ctypes.addressof(drop_all))
        self.socket.setsockopt(socket.SOL_SOCKET, SO_ATTACH_FILTER, program)

    def regain_network(self):
        self.socket.setsockopt(socket.SOL_SOCKET, SO_DETACH_FILTER, 0)


def join(port, room, name):
    player = Player(port, f"join {room} {name}")
    player.rejoin_line = player.read_until(r"type: (rejoin .*?)\nIn room .*?\n")[1]
    return player


def start_race(port, room="den"):
    """Returns ann, bob and cat, who have read the board of turn 1."""
    players = [join(port, room, name) for name in ["ann", "bob", "cat"]]
    players[0].type("start")
    for player in players:
        player.read_board()
    return players


def run_together(cases):
    """Runs each (function, arguments...) at the same time, since they mostly wait, and exits."""
    if sys.platform != "linux":
        with open(os.environ.get("SKIP_FILE", "/dev/stderr"), "w") as reason:
            reason.write("only Linux can drop one socket's packets\n")
        sys.exit(0)

    with ThreadPoolExecutor(len(cases)) as pool:
        runs = [pool.submit(*case) for case in cases]
    for (function, *arguments), run in zip(cases, runs):
        if run.exception():
            print(f"failed: {function.__name__} {arguments}", file=sys.stderr)
            traceback.print_exception(run.exception())
    sys.exit(any(run.exception() for run in runs))
