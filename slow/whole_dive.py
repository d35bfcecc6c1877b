#!/usr/bin/env python3
"""Thrashes the arm for a whole dive of the built program, and then times the replay's jumps.

It takes over four minutes, so the gate doesn't run it. After `stet build`, run:

    slow/whole_dive.py tmp/main
"""
import fcntl
import os
import pty
import random
import select
import struct
import sys
import termios
import time

MAX_JUMP_SECONDS = 0.2
MAX_MEGABYTES = 100

UP, DOWN, RIGHT, LEFT = "\x1b[A", "\x1b[B", "\x1b[C", "\x1b[D"


def read_for(terminal, seconds):
    output, end = b"", time.monotonic() + seconds
    while select.select([terminal], [], [], max(end - time.monotonic(), 0))[0]:
        output += os.read(terminal, 1 << 16)
    return output


def fly(terminal):
    rng, end = random.Random(1), time.monotonic() + 400
    while b"battery is flat" not in read_for(terminal, 0.2):
        assert time.monotonic() < end, "the battery never ran flat"
        os.write(terminal, (rng.choice("asdfjk\r") * 4).encode())


def time_key(terminal, key):
    """Returns how long the screen took to finish changing, or 0 if the key changed nothing."""
    start, took = time.monotonic(), 0.0
    os.write(terminal, key.encode())
    while select.select([terminal], [], [], 0.02 if took else 2 * MAX_JUMP_SECONDS)[0]:
        os.read(terminal, 1 << 16)
        took = time.monotonic() - start
    return took


def main():
    child, terminal = pty.fork()
    if child == 0:
        os.execv(sys.argv[1], [sys.argv[1], "--site", "1"])
    fcntl.ioctl(terminal, termios.TIOCSWINSZ, struct.pack("HHHH", 24, 80, 0, 0))
    read_for(terminal, 1)
    os.write(terminal, b"\r")
    fly(terminal)
    read_for(terminal, 1)

    # Stepping back over a hundred frames meets every distance from a frame that's kept whole.
    keys = ["v"] + [RIGHT] * 240 + [","] * 110 + [LEFT] * 240
    keys += ([DOWN] * 20 + [UP] * 20 + ["\t", "v", "v"]) * 7
    times = [time_key(terminal, key) for key in keys]
    os.write(terminal, b"qq")
    _, status, usage = os.wait4(child, 0)

    jumps, megabytes = [took for took in times if took], usage.ru_maxrss * 1024 / 1e6
    print(f"{len(jumps)} jumps, the slowest in {max(jumps) * 1000:.0f} ms, and {megabytes:.0f} MB")
    assert status == 0 and len(jumps) > 600
    assert max(jumps) < MAX_JUMP_SECONDS and megabytes < MAX_MEGABYTES


main()
