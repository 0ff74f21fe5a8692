#!/usr/bin/env python3
"""Runs the built program, $PROGRAM, on a day of 2,000 rows and a library of 20,000 songs."""
import csv
import fcntl
import json
import os
import pty
import signal
import struct
import subprocess
import termios
import time

signal.alarm(60)
os.mkdir("radio")

# Every length is even, so the search has to try everything to find that an odd gap can't be filled.
with open("radio/songs.csv", "w") as file:
    file.write("title,length,fade\nConcert,3600,0\n")
    file.writelines(f"Song {n},{20 + n % 400 * 2},0\n" for n in range(20_000))

# The first bulletin comes after a gap of 2,001 seconds, which is too long for any two songs.
rows = []
for hour in range(1, 26):
    rows += [{"title": f"Notice {hour}.{n}", "role": {"item": "normal"}, "length": 20} for n in range(79)]
    rows.append({"title": "Forecast", "role": {"bulletin": hour * 3600}, "length": 120})
with open("radio/2027-01-07.json", "w") as file:
    json.dump({"sign_on": 19, "rows": rows}, file)

keyboard, terminal = pty.openpty()
fcntl.ioctl(terminal, termios.TIOCSWINSZ, struct.pack("4H", 24, 80, 0, 0))
command = [os.environ["PROGRAM"], "radio", "--date", "2027-01-07"]
program = subprocess.Popen(command, stdin=terminal, stdout=terminal)
os.close(terminal)

screen = b""
while b"repeats" not in screen:  # It says that no songs fit within the limit on repeats.
    screen += os.read(keyboard, 4096)

# Go down 50 rows, enter a duration that makes the gap even, fill it and quit.
began = time.monotonic()
os.write(keyboard, b"\x1b[B" * 50 + b"\r21\rfq")
try:
    while os.read(keyboard, 4096):
        pass
except OSError:
    pass  # The program has closed the terminal.

assert program.wait() == 0
print(f"{(time.monotonic() - began) / 56 * 1000:.0f} ms a key")

with open("radio/2027-01-07-log.csv", encoding="utf-8-sig") as file:
    log = list(csv.DictReader(file))
assert (log[49]["on air"], log[49]["timing"]) == ("00:00:21", "actual"), log[49]
assert [line["kind"] for line in log[79:83]] == ["optional"] * 3 + ["bulletin"], log[79:83]
assert log[82]["start"] == "01:00:00"
