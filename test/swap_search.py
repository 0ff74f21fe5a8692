#!/usr/bin/env python3
"""Types into the built program at a gap where only the furthest song can be swapped.

The search runs again at each key, and here it has to go up through every row before the bulletin.
"""
from radio import DOWN, Station, Window, forecast, give_up_after, item

give_up_after(60)


def swap_the_first_song(folder, row_count, song_count):
    # The gap is one second. Any of these songs would close it, but each has had its play today.
    played = [f"Played {n:05}" for n in range(row_count)]
    songs = [(f"Unused {n:05}", 100 + n % 200 * 2, 0) for n in range(song_count - row_count)]
    songs += [(title, 62, 5) for title in played]
    station = Station(folder, songs + [("Moon", 150, 0), ("Star", 151, 0)])
    station.write_limit(plays_per_day=1)

    rows = [item("Moon", 150, "optional")] + [item(title, 60, "optional") for title in played]
    station.write_day(0, rows + [forecast(151 + 60 * row_count, 60)])

    window = Window(station)
    window.wait_for("quit")
    seconds = window.type_and_quit(DOWN * 48 + "s")
    print(f"{folder}: {seconds / 50 * 1000:.1f} ms a key")
    assert station.saved_titles() == ["Star", *played, "Forecast"]


swap_the_first_song("hour", 60, 5000)
swap_the_first_song("large", 2000, 20_000)
