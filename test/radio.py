"""What the scripts here share: writing a station's folder, and running $PROGRAM on a terminal."""
import atexit
import csv
import fcntl
import json
import os
import pty
import signal
import struct
import subprocess
import sys
import termios
import time

HOUR = 3600
DATE = "2027-01-07"
DOWN = "\x1b[B"


def give_up_after(seconds):
    signal.signal(signal.SIGALRM, lambda *_: sys.exit(f"it took more than {seconds} seconds"))
    signal.alarm(seconds)


def item(title, length, importance="normal"):
    return {"title": title, "role": {"item": importance}, "length": length}


def forecast(start, length):
    return {"title": "Forecast", "role": {"bulletin": start}, "length": length}


def numbered(songs):
    """Gives each (length, fade) a title."""
    return [(f"Song {n}", *song) for n, song in enumerate(songs)]


class Station:
    """Makes a folder with these songs, each of which has a value for each column."""

    def __init__(self, folder, songs, columns=("title", "length", "fade")):
        self.folder = folder
        os.mkdir(folder)
        with open(f"{folder}/songs.csv", "w") as file:
            csv.writer(file, lineterminator="\n").writerows([columns, *songs])

    def write_limit(self, **limit):
        with open(f"{self.folder}/repeats.json", "w") as file:
            json.dump(limit, file)

    def write_day(self, sign_on, rows, date=DATE):
        with open(f"{self.folder}/{date}.json", "w") as file:
            json.dump({"sign_on": sign_on, "rows": rows}, file)

    def saved_titles(self):
        with open(f"{self.folder}/{DATE}.json") as file:
            return [row["title"] for row in json.load(file)["rows"]]

    def log(self, date=DATE):
        with open(f"{self.folder}/{date}-log.csv", encoding="utf-8-sig") as file:
            return list(csv.DictReader(file))


class Window:
    """The program, running on a terminal of 80 by 24."""

    def __init__(self, station, date=DATE):
        self.keyboard, terminal = pty.openpty()
        fcntl.ioctl(terminal, termios.TIOCSWINSZ, struct.pack("4H", 24, 80, 0, 0))
        command = [os.environ["PROGRAM"], station.folder, "--date", date]
        self.program = subprocess.Popen(command, stdin=terminal, stdout=terminal)
        atexit.register(self.program.kill)
        os.close(terminal)

    def cpu_seconds(self):
        """The gate runs other work beside this, so the time on the clock would count that too."""
        with open(f"/proc/{self.program.pid}/stat") as file:
            fields = file.read().rpartition(")")[2].split()
        return (int(fields[11]) + int(fields[12])) / os.sysconf("SC_CLK_TCK")

    def wait_for(self, text):
        drawn = b""
        while text.encode() not in drawn:
            drawn += os.read(self.keyboard, 4096)

    def press(self, keys, text):
        """Types the keys, waits for the text, and returns the processor time that this took."""
        before = self.cpu_seconds()
        os.write(self.keyboard, keys.encode())
        self.wait_for(text)
        return self.cpu_seconds() - before

    def type_and_quit(self, keys=""):
        """Types the keys and q, waits for a clean exit, and returns the time on the clock."""
        began = time.monotonic()
        os.write(self.keyboard, f"{keys}q".encode())
        try:
            while os.read(self.keyboard, 4096):
                pass
        except OSError:
            pass  # The program has closed the terminal.

        assert self.program.wait() == 0
        return time.monotonic() - began

    def kill(self):
        self.program.kill()
        os.close(self.keyboard)
