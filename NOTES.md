# Notes

## Open questions
- **What is the station's limit on repeats?** SPEC.md doesn't say, so the station sets it: a rest
  between two starts of a song, and a number of plays a day. Until it does, they're 3 hours and 3.
- **Are "up to three songs" a set or three choices?** Here they're a set of one, two or three songs
  that fill the gap together, and a key asks for another set.
- **Is a permitted overlap always used?** Here it's only a permission: that much of a row's end may
  be faded or talked over, and it's used only to meet a bulletin. A song's fade is its overlap.

## Rules that must always hold
1. A fixed bulletin starts at its time, whatever I edit and however long anything runs.
2. Every gap and overrun is shown, and is right to the second.
3. If I start an item by its latest time, I can still make the next bulletin.
4. I'm never told to cut an essential notice, a bulletin or something that has gone out.
5. The songs that I'm offered, three at most, fill the gap exactly within their allowed fades.
6. I'm never offered a song that would break the station's limit on repeats.
7. What I've entered is saved, or I'm told that it isn't. A crash never leaves half a file.
