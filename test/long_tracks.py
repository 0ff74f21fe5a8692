#!/usr/bin/env python3
"""Types into the built program, $PROGRAM, with tracks that are hours long, and may fade for hours."""
import atexit
import fcntl
import json
import os
import pty
import random
import signal
import struct
import subprocess
import sys
import termios

signal.signal(signal.SIGALRM, lambda *_: sys.exit("the keys took too long"))
signal.alarm(60)

HOUR = 3600

# Each is a length and a fade. The first are the sample station's.
SAMPLE = [(192, 12), (161, 8), (228, 20), (255, 25), (178, 0), (210, 0), (134, 10), (183, 15), (277, 18)]
SAMPLE += [(112, 12), (58, 30), (20, 12)]
SONGS = [(120 + n * 7 % 211, n % 20) for n in range(500)]


def cpu_seconds(program):
    """The gate runs other work beside this, so the time on the clock would count that too."""
    with open(f"/proc/{program.pid}/stat") as file:
        fields = file.read().rpartition(")")[2].split()
    return (int(fields[11]) + int(fields[12])) / os.sysconf("SC_CLK_TCK")


def type_and_plan(folder, library, sign_on, gap):
    os.mkdir(folder)
    with open(f"{folder}/songs.csv", "w") as file:
        file.write("title,length,fade\n")
        file.writelines(f"Song {n},{length},{fade}\n" for n, (length, fade) in enumerate(library))
    with open(f"{folder}/2027-01-07.json", "w") as file:
        forecast = {"title": "Forecast", "role": {"bulletin": sign_on + gap}, "length": 180}
        json.dump({"sign_on": sign_on, "rows": [forecast]}, file)

    keyboard, terminal = pty.openpty()
    fcntl.ioctl(terminal, termios.TIOCSWINSZ, struct.pack("4H", 24, 80, 0, 0))
    command = [os.environ["PROGRAM"], folder, "--date", "2027-01-07"]
    program = subprocess.Popen(command, stdin=terminal, stdout=terminal)
    atexit.register(program.kill)
    os.close(terminal)

    def press(keys, text):
        spent, screen = cpu_seconds(program), b""
        os.write(keyboard, keys.encode())
        while text.encode() not in screen:
            screen += os.read(keyboard, 4096)
        return cpu_seconds(program) - spent

    press("", "quit")
    left = gap - 90
    times = [
        press("aFuneral notice: Tui family\t1:30\r", f"GAP {left // HOUR}:{left // 60 % 60:02}:{left % 60:02} at"),
        press("\x1b[B", "» GAP"),
        press("p", "still"),
    ]
    print("{}: {:.2f} s for the notice, {:.2f} s for Down and {:.2f} s for p".format(folder, *times))
    assert max(times) < 1, "the ticket allows a second for each"
    program.kill()
    os.close(keyboard)


type_and_plan("sample", SAMPLE + [(6 * HOUR, 6 * HOUR - 60)], 23 * HOUR, 7 * HOUR)
type_and_plan("larger", SONGS + [(8 * HOUR, 8 * HOUR - 60)], 23 * HOUR, 9 * HOUR)

# The search takes longest where nothing fits. So these gaps are a little too short for a long track,
# or too long for any three tracks, as far as the day's clock allows.
draw = random.Random(1)
for count in [1, 2, 3, 30, 3000]:
    for hours in [3, 15, 24]:
        lengths = [draw.randint(hours * HOUR * 3 // 4, hours * HOUR) for _ in range(count)]
        for name, kept, gap in [
            ("short", hours * HOUR // 2, hours * HOUR // 2 - 1),
            ("long", 1, min(sum(sorted(lengths)[-3:]) + HOUR, 48 * HOUR - 1)),
        ]:
            tracks = [(length, length - kept - draw.randrange(600)) for length in lengths]
            type_and_plan(f"{count}-tracks-{hours}-hours-{name}-gap", SONGS + tracks, 0, gap)
