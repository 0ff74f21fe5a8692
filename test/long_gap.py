#!/usr/bin/env python3
"""Types into the built program at a gap that's too long for any three songs.

A new day has such gaps, since it has only its bulletins, and the search runs again at each key.
"""
from radio import HOUR, Station, Window, forecast, give_up_after, numbered

# This takes a second or two, and took minutes when the search tried every split of the gap.
give_up_after(45)

SONGS = [(100 + n % 320, n % 20) for n in range(3000)]
PROGRAMMES = [(600 + n * 15, 30) for n in range(200)]


def type_a_notice(folder, library, gap):
    station = Station(folder, numbered(library))
    station.write_day(0, [forecast(gap, 60)])
    window = Window(station)
    window.wait_for("repeats")  # It says that no songs fit within the limit on repeats.

    title = "Greetings" * 20
    keys = f"a{title}\t60\r"
    print(f"{folder}: {window.type_and_quit(keys) / (len(keys) + 1) * 1000:.0f} ms a key")
    assert station.saved_titles()[0] == title


type_a_notice("programmes", SONGS + PROGRAMMES, 6 * HOUR)

# One far longer recording mustn't undo that, whether the gap is longer or shorter than it is.
type_a_notice("tape", SONGS + PROGRAMMES + [(3 * HOUR, 60)], 6 * HOUR)
type_a_notice("overnight", SONGS + PROGRAMMES + [(6 * HOUR, 60)], 4 * HOUR)

# A spreadsheet has turned every 3:25 into hours and minutes.
type_a_notice("hours", [(length * 60, fade * 60) for length, fade in SONGS[:320]], 23 * HOUR)
