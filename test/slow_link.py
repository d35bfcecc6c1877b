#!/usr/bin/env python3
"""Dives in the built program, PROGRAM, on real terminals that are read slowly or not at all.

A real terminal has a buffer, which the fake in src/main.tests hasn't. The smaller the frames are,
the more of the dive that holds, so this tries NO_COLOR too.
"""
import fcntl
import os
import pty
import re
import select
import struct
import subprocess
import termios
import time
from concurrent.futures import ThreadPoolExecutor

FULL_COLOR = {"TERM": "xterm-256color", "COLORTERM": "truecolor"}
NO_COLOR = {"TERM": "xterm", "NO_COLOR": "1"}

FRAME_START, FRAME_END = b"\x1b[?2026h", b"\x1b[?2026l"


def read_until(terminal, pattern):
    output, end = b"", time.monotonic() + 20
    while not re.search(pattern, output, re.DOTALL):
        assert time.monotonic() < end, f"it never showed {pattern}"
        if select.select([terminal], [], [], 1)[0]:
            output += os.read(terminal, 1 << 16)
    return output


def read_slowly(terminal, rate, seconds):
    output, start = b"", time.monotonic()
    while (elapsed := time.monotonic() - start) < seconds:
        allowed = int(rate * elapsed) - len(output)
        if allowed > 0 and select.select([terminal], [], [], 0)[0]:
            output += os.read(terminal, allowed)
        time.sleep(0.01)
    return output


def seconds_used(output):
    minutes, seconds = re.findall(rb" (\d):(\d\d)", output)[-1]
    return 240 - 60 * int(minutes) - int(seconds)


def dive(colors, columns, rows, rate):
    terminal, its_end = pty.openpty()
    fcntl.ioctl(terminal, termios.TIOCSWINSZ, struct.pack("HHHH", rows, columns, 0, 0))
    command = [os.environ["PROGRAM"], "--site", "1"]
    game = subprocess.Popen(command, stdin=its_end, stdout=its_end, env=colors, start_new_session=True)
    os.close(its_end)
    try:
        read_until(terminal, b"dive at site")
        os.write(terminal, b"\r")
        output = read_slowly(terminal, rate, 30)
        os.write(terminal, b"p")
        output += read_until(terminal, b"Paused.*" + re.escape(FRAME_END))
        frames, used = output.count(FRAME_START), seconds_used(output)
        report = f"{columns} by {rows} at {rate} bytes a second: {frames} frames for {used} s"
        assert used <= 1 if rate == 0 else 20 * used <= frames + 20, report

        os.write(terminal, b"p")
        later = 240 - used - 2
        read_until(terminal, f" {later // 60}:{later % 60:02}".encode())
        return report
    finally:
        game.kill()
        game.wait()


def main():
    links = [(80, 24, 0), (80, 24, 20_000), (240, 67, 125_000)]
    with ThreadPoolExecutor(6) as pool:
        dives = [pool.submit(dive, colors, *link) for colors in (FULL_COLOR, NO_COLOR) for link in links]
        for each in dives:
            print(each.result())


main()
