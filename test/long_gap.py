#!/usr/bin/env python3
"""Types into the built program, $PROGRAM, at a gap that's too long for any three songs.

A new day has such gaps, since it has only its bulletins, and the search runs again at each key.
"""
import atexit
import fcntl
import json
import os
import pty
import signal
import struct
import subprocess
import sys
import termios
import time

# This takes a second or two, and took minutes when the search tried every split of the gap.
signal.signal(signal.SIGALRM, lambda *_: sys.exit("the keys took too long"))
signal.alarm(45)

HOUR = 3600
SONGS = [(100 + n % 320, n % 20) for n in range(3000)]
PROGRAMMES = [(600 + n * 15, 30) for n in range(200)]


def type_a_notice(folder, library, gap):
    os.mkdir(folder)
    with open(f"{folder}/songs.csv", "w") as file:
        file.write("title,length,fade\n")
        file.writelines(f"Song {n},{length},{fade}\n" for n, (length, fade) in enumerate(library))
    with open(f"{folder}/2027-01-07.json", "w") as file:
        json.dump({"sign_on": 0, "rows": [{"title": "Forecast", "role": {"bulletin": gap}, "length": 60}]}, file)

    keyboard, terminal = pty.openpty()
    fcntl.ioctl(terminal, termios.TIOCSWINSZ, struct.pack("4H", 24, 80, 0, 0))
    command = [os.environ["PROGRAM"], folder, "--date", "2027-01-07"]
    program = subprocess.Popen(command, stdin=terminal, stdout=terminal)
    atexit.register(program.kill)
    os.close(terminal)

    screen = b""
    while b"repeats" not in screen:  # It says that no songs fit within the limit on repeats.
        screen += os.read(keyboard, 4096)

    title = "Greetings" * 20
    keys = f"a{title}\t60\rq".encode()
    began = time.monotonic()
    os.write(keyboard, keys)
    try:
        while os.read(keyboard, 4096):
            pass
    except OSError:
        pass  # The program has closed the terminal.

    assert program.wait() == 0
    print(f"{folder}: {(time.monotonic() - began) / len(keys) * 1000:.0f} ms a key")
    with open(f"{folder}/2027-01-07.json") as file:
        assert json.load(file)["rows"][0]["title"] == title


type_a_notice("programmes", SONGS + PROGRAMMES, 6 * HOUR)

# One far longer recording mustn't undo that, whether the gap is longer or shorter than it is.
type_a_notice("tape", SONGS + PROGRAMMES + [(3 * HOUR, 60)], 6 * HOUR)
type_a_notice("overnight", SONGS + PROGRAMMES + [(6 * HOUR, 60)], 4 * HOUR)

# A spreadsheet has turned every 3:25 into hours and minutes.
type_a_notice("hours", [(length * 60, fade * 60) for length, fade in SONGS[:320]], 23 * HOUR)
