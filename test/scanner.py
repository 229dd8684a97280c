"""A stand-in scanner for the scripts here.

`python3 test/scanner.py PORT` serves a small sample, and with `noisy` after it, a noisy one.
"""
import os
import random
import socket
import subprocess
import sys
import threading
import zlib


class Scanner:
    """Serves `cells_of(z)` for `depth` slices, or without end if that's None.

    The slices in `damaged` are corrupted the first time, and those in `lost` are never sent.
    """

    def __init__(self, width, height, depth, cells_of, damaged=(), lost=(), port=0):
        self.width, self.height, self.depth, self.cells_of = width, height, depth, cells_of
        self.damaged, self.lost = damaged, lost
        self.scanned = 0
        self.is_halted = False  # Once this is set, it scans no further, wherever its pause is.
        self.listener = socket.create_server(("127.0.0.1", port))
        self.listener.settimeout(120)

    def send(self, worker, z, is_damaged):
        if z not in self.lost:
            cells = self.cells_of(z)
            worker.sendall(b"SLICE %d %d %d\n" % (z, len(cells), zlib.crc32(cells)))
            worker.sendall(bytes(255 - cell for cell in cells) if is_damaged else cells)

    def talk(self, worker):
        worker.sendall(b"CORE %d %d\n" % (self.width, self.height))
        for request in worker.makefile("rb"):
            verb, number = request.split()
            if verb == b"RESEND":
                self.send(worker, int(number), False)
                continue
            while self.scanned < int(number) and self.scanned != self.depth and not self.is_halted:
                self.send(worker, self.scanned, self.scanned in self.damaged)
                self.scanned += 1
            state = b"END" if self.scanned == self.depth else b"PAUSED"
            worker.sendall(b"%s %d\n" % (state, self.scanned))

    def serve(self):
        with self.listener, self.listener.accept()[0] as worker:
            worker.settimeout(120)
            worker.setsockopt(socket.IPPROTO_TCP, socket.TCP_NODELAY, 1)
            try:
                self.talk(worker)
            except ConnectionError:
                pass  # The worker may close the connection at any time.

    def start_worker(self, *options, stdout=subprocess.PIPE, stderr=subprocess.PIPE):
        """Serves in the background, and starts the built program against it."""
        threading.Thread(target=self.serve, daemon=True).start()
        address = "127.0.0.1:%d" % self.listener.getsockname()[1]
        command = [os.environ["PROGRAM"], "--scanner", address, *map(str, options)]
        return subprocess.Popen(command, stdout=stdout, stderr=stderr)


def sample(z):
    """A wishbone, a pebble, and a long bone that slice 50 cuts across."""

    def is_dense(x, y):
        wishbone = 2 <= z <= 30 and abs(abs(x - 32) - max(20 - z, 0)) <= 1 and abs(y - 16) <= 1
        pebble = (x - 20) ** 2 + (y - 44) ** 2 + (z - 12) ** 2 <= 36
        bone = 40 <= z <= 60 and (x - 48) ** 2 + (y - 40) ** 2 <= 9
        return wishbone or pebble or bone

    return bytes(200 if is_dense(x, y) else 60 for y in range(64) for x in range(64))


def noisy_sample(z):
    """The same, with one cell of the rock in fifty just dense enough to count."""
    rng = random.Random(z)
    return bytes(max(cell, 140) if rng.random() < 0.02 else cell for cell in sample(z))


if __name__ == "__main__":
    core = noisy_sample if sys.argv[2:] == ["noisy"] else sample
    Scanner(64, 64, 64, core, damaged={12}, lost={50}, port=int(sys.argv[1])).serve()
