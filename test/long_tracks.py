#!/usr/bin/env python3
"""Types into the built program with tracks that are hours long, and may fade for hours."""
import random

from radio import DOWN, HOUR, Station, Window, forecast, give_up_after, numbered

give_up_after(60)

# Each is a length and a fade. The first are the sample station's.
SAMPLE = [(192, 12), (161, 8), (228, 20), (255, 25), (178, 0), (210, 0), (134, 10), (183, 15), (277, 18)]
SAMPLE += [(112, 12), (58, 30), (20, 12)]
SONGS = [(120 + n * 7 % 211, n % 20) for n in range(500)]


def type_and_plan(folder, library, sign_on, gap):
    station = Station(folder, numbered(library))
    station.write_day(sign_on, [forecast(sign_on + gap, 180)])
    window = Window(station)
    window.wait_for("quit")

    left = gap - 90
    gap_left = f"GAP {left // HOUR}:{left // 60 % 60:02}:{left % 60:02} at"
    times = [
        window.press("aFuneral notice: Tui family\t1:30\r", gap_left),
        window.press(DOWN, "» GAP"),
        window.press("p", "still"),
    ]
    print("{}: {:.2f} s for the notice, {:.2f} s for Down and {:.2f} s for p".format(folder, *times))
    assert max(times) < 1, "README.md allows a second for each"
    window.kill()


type_and_plan("sample", SAMPLE + [(6 * HOUR, 6 * HOUR - 60)], 23 * HOUR, 7 * HOUR)
type_and_plan("larger", SONGS + [(8 * HOUR, 8 * HOUR - 60)], 23 * HOUR, 9 * HOUR)

# The search takes longest where nothing fits. So these gaps are a little too short for a long track,
# or too long for any three tracks, as far as the day's clock allows.
draw = random.Random(1)
for count in [1, 2, 3, 30, 3000]:
    for hours in [3, 15, 24]:
        lengths = [draw.randint(hours * HOUR * 3 // 4, hours * HOUR) for _ in range(count)]
        for name, kept, gap in [
            ("short", hours * HOUR // 2, hours * HOUR // 2 - 1),
            ("long", 1, min(sum(sorted(lengths)[-3:]) + HOUR, 48 * HOUR - 1)),
        ]:
            tracks = [(length, length - kept - draw.randrange(600)) for length in lengths]
            type_and_plan(f"{count}-tracks-{hours}-hours-{name}-gap", SONGS + tracks, 0, gap)
