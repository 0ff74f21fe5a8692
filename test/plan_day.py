#!/usr/bin/env python3
"""Presses P in the built program at 16 hourly gaps with a library of 5,000 songs."""
import collections
import random

from radio import HOUR, Station, Window, forecast, give_up_after, item

give_up_after(60)

TODAY = "2027-01-15"
COUNT = 5000
draw = random.Random(1)


def plan_a_day(folder, library, artists, gaps_left):
    songs = [(f"Song {n}", f"Artist {n % artists}", *song) for n, song in enumerate(library)]
    station = Station(folder, songs, ("title", "artist", "length", "fade"))
    for day in [*range(8, 15), *range(16, 23)]:
        rows = [item(f"Song {draw.randrange(COUNT)}", 210) for _ in range(250)]
        station.write_day(6 * HOUR, rows, f"2027-01-{day:02}")

    # Each gap is an odd number of seconds, and about 45 minutes.
    rows = []
    for hour in range(7, 23):
        rows += [item("Talk", 701 + 2 * hour), forecast(hour * HOUR, 180)]
    station.write_day(6 * HOUR + 180, rows, TODAY)

    window = Window(station, TODAY)
    window.wait_for("quit")
    spent = window.press("P", "still")
    print(f"{folder}: {spent:.2f} s")
    window.type_and_quit()

    assert spent <= 1, "README.md allows a second"
    kinds = collections.Counter(line["kind"] for line in station.log(TODAY))
    assert (kinds["gap"], kinds["overrun"]) == (gaps_left, 0) and kinds["optional"] > 100, kinds


plan_a_day("ordinary", [(draw.randint(120, 330), draw.randint(0, 25)) for _ in range(COUNT)], 400, 0)

# Even lengths close no odd gap, so every song of each run is dropped in turn, to no avail.
plan_a_day("even", [(2 * draw.randint(60, 165), 0) for _ in range(COUNT)], 1, 16)
plan_a_day("mixed", [(20 + n % 400 * 2, 0) for n in range(COUNT - 1)] + [(2400, 0)], 400, 16)
plan_a_day("jingles", [(2 * draw.randint(5, 15), 0) for _ in range(COUNT)], 1, 16)
