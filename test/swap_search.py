#!/usr/bin/env python3
"""Types into the built program, $PROGRAM, at a gap where only the furthest song can be swapped.

The search runs again at each key, and here it has to go up through every row before the bulletin.
"""
import atexit
import fcntl
import json
import os
import pty
import signal
import struct
import subprocess
import sys
import termios
import time

signal.signal(signal.SIGALRM, lambda *_: sys.exit("the keys took too long"))
signal.alarm(60)


def item(title, length):
    return {"title": title, "role": {"item": "optional"}, "length": length}


def swap_the_first_song(folder, row_count, song_count):
    os.mkdir(folder)

    # The gap is one second. Any of these songs would close it, but each has had its play today.
    played = [f"Played {n:05}" for n in range(row_count)]
    with open(f"{folder}/repeats.json", "w") as file:
        json.dump({"plays_per_day": 1}, file)
    with open(f"{folder}/songs.csv", "w") as file:
        file.write("title,length,fade\n")
        file.writelines(f"Unused {n:05},{100 + n % 200 * 2},0\n" for n in range(song_count - row_count))
        file.writelines(f"{title},62,5\n" for title in played)
        file.write("Moon,150,0\nStar,151,0\n")

    rows = [item("Moon", 150)] + [item(title, 60) for title in played]
    rows.append({"title": "Forecast", "role": {"bulletin": 151 + 60 * row_count}, "length": 60})
    with open(f"{folder}/2027-01-07.json", "w") as file:
        json.dump({"sign_on": 0, "rows": rows}, file)

    keyboard, terminal = pty.openpty()
    fcntl.ioctl(terminal, termios.TIOCSWINSZ, struct.pack("4H", 24, 80, 0, 0))
    command = [os.environ["PROGRAM"], folder, "--date", "2027-01-07"]
    program = subprocess.Popen(command, stdin=terminal, stdout=terminal)
    atexit.register(program.kill)
    os.close(terminal)

    screen = b""
    while b"quit" not in screen:
        screen += os.read(keyboard, 4096)

    began = time.monotonic()
    os.write(keyboard, b"\x1b[B" * 48 + b"sq")
    try:
        while os.read(keyboard, 4096):
            pass
    except OSError:
        pass  # The program has closed the terminal.

    assert program.wait() == 0
    print(f"{folder}: {(time.monotonic() - began) / 50 * 1000:.1f} ms a key")
    with open(f"{folder}/2027-01-07.json") as file:
        assert [row["title"] for row in json.load(file)["rows"]] == ["Star", *played, "Forecast"]


swap_the_first_song("hour", 60, 5000)
swap_the_first_song("large", 2000, 20_000)
