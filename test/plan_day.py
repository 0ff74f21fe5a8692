#!/usr/bin/env python3
"""Presses P in the built program, $PROGRAM, at 16 hourly gaps with a library of 5,000 songs."""
import atexit
import collections
import fcntl
import json
import os
import pty
import random
import signal
import struct
import subprocess
import sys
import termios
import time

signal.signal(signal.SIGALRM, lambda *_: sys.exit("planning took too long"))
signal.alarm(60)

HOUR = 3600
COUNT = 5000
draw = random.Random(1)


def item(title, length):
    return {"title": title, "role": {"item": "normal"}, "length": length}


def cpu_seconds(program):
    """The gate runs other work beside this, so the time on the clock would count that too."""
    with open(f"/proc/{program.pid}/stat") as file:
        fields = file.read().rpartition(")")[2].split()
    return (int(fields[11]) + int(fields[12])) / os.sysconf("SC_CLK_TCK")


def plan_a_day(folder, library, artists, gaps_left):
    os.mkdir(folder)
    with open(f"{folder}/songs.csv", "w") as file:
        file.write("title,artist,length,fade\n")
        for n, (length, fade) in enumerate(library):
            file.write(f"Song {n},Artist {n % artists},{length},{fade}\n")

    for day in [*range(8, 15), *range(16, 23)]:
        with open(f"{folder}/2027-01-{day:02}.json", "w") as file:
            rows = [item(f"Song {draw.randrange(COUNT)}", 210) for _ in range(250)]
            json.dump({"sign_on": 6 * HOUR, "rows": rows}, file)

    # Each gap is an odd number of seconds, and about 45 minutes.
    rows = []
    for hour in range(7, 23):
        rows.append(item("Talk", 701 + 2 * hour))
        rows.append({"title": "Forecast", "role": {"bulletin": hour * HOUR}, "length": 180})
    with open(f"{folder}/2027-01-15.json", "w") as file:
        json.dump({"sign_on": 6 * HOUR + 180, "rows": rows}, file)

    keyboard, terminal = pty.openpty()
    fcntl.ioctl(terminal, termios.TIOCSWINSZ, struct.pack("4H", 24, 80, 0, 0))
    command = [os.environ["PROGRAM"], folder, "--date", "2027-01-15"]
    program = subprocess.Popen(command, stdin=terminal, stdout=terminal)
    atexit.register(program.kill)
    os.close(terminal)

    def wait_for(text):
        screen = b""
        while text not in screen:
            screen += os.read(keyboard, 4096)

    wait_for(b"quit")
    began, spent = time.monotonic(), cpu_seconds(program)
    os.write(keyboard, b"P")
    wait_for(b"still")
    spent = cpu_seconds(program) - spent
    print(f"{folder}: {time.monotonic() - began:.2f} s, of which it worked for {spent:.2f} s")

    os.write(keyboard, b"q")
    try:
        while os.read(keyboard, 4096):
            pass
    except OSError:
        pass  # The program has closed the terminal.

    assert program.wait() == 0
    assert spent <= 1, "the ticket allows a second"
    with open(f"{folder}/2027-01-15-log.csv") as file:
        kinds = collections.Counter(line.split(",")[2] for line in file)
    assert (kinds["gap"], kinds["overrun"]) == (gaps_left, 0) and kinds["optional"] > 100, kinds


plan_a_day("ordinary", [(draw.randint(120, 330), draw.randint(0, 25)) for _ in range(COUNT)], 400, 0)

# Even lengths close no odd gap, so every song of each run is dropped in turn, to no avail.
plan_a_day("even", [(2 * draw.randint(60, 165), 0) for _ in range(COUNT)], 1, 16)
plan_a_day("mixed", [(20 + n % 400 * 2, 0) for n in range(COUNT - 1)] + [(2400, 0)], 400, 16)
plan_a_day("jingles", [(2 * draw.randint(5, 15), 0) for _ in range(COUNT)], 1, 16)
