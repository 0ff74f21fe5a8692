#!/usr/bin/env python3
"""Runs the built program on a day of 2,000 rows and a library of 20,000 songs."""
from radio import DOWN, HOUR, Station, Window, forecast, give_up_after, item, numbered

give_up_after(60)

# Every length is even, so the search has to try everything to find that an odd gap can't be filled.
station = Station("radio", [("Concert", HOUR, 0)] + numbered((20 + n % 400 * 2, 0) for n in range(20_000)))

# The first bulletin comes after a gap of 2,001 seconds, which is too long for any two songs.
rows = []
for hour in range(1, 26):
    rows += [item(f"Notice {hour}.{n}", 20) for n in range(79)]
    rows.append(forecast(hour * HOUR, 120))
station.write_day(19, rows)

window = Window(station)
window.wait_for("repeats")  # It says that no songs fit within the limit on repeats.

# Go down 50 rows, enter a duration that makes the gap even, and fill it.
seconds = window.type_and_quit(DOWN * 50 + "\r21\rf")
print(f"{seconds / 56 * 1000:.0f} ms a key")

log = station.log()
assert (log[49]["on air"], log[49]["timing"]) == ("00:00:21", "actual"), log[49]
assert [line["kind"] for line in log[79:83]] == ["optional"] * 3 + ["bulletin"], log[79:83]
assert log[82]["start"] == "01:00:00"
