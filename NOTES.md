# Notes

## Open questions
None.

## Rules that must always hold
1. A fixed bulletin starts at its time, whatever I edit and however long anything runs.
2. Every gap and overrun is shown, and is right to the second.
3. If I start an item by its latest time, I can still make the next bulletin.
4. I'm never told to cut or swap an essential notice, a bulletin, the item that's on air or something
   that has gone out.
5. An essential item loses none of its time while an optional or normal item before the same bulletin
   has overlap left that could still be used.
6. The songs that I'm offered, three at most, fill the gap exactly within their allowed fades.
7. No song that's offered, planned or swapped in breaks the station's limit on repeats, however its
   plays' ʻokina and spaces were written. That holds within one gap and across the gaps of one press.
8. No song is offered or planned for a gap that's past, and that gap stays in the table and the log
   until I change the rows myself.
9. A plan never causes an overrun, and every row that was already there keeps its start and its time
   on air.
10. If an offer could fill a gap without a song that I passed over, `p` meets that bulletin to the
    second.
11. `s` makes just the swap that the panel named, and that bulletin is then met to the second. No other
    row is added, removed or edited.
12. Alt with a character never changes the running order.
13. What I've entered is saved, or I'm told that it isn't. A crash never leaves half a file.

## Other rules
**Times and durations**
- A day's clock counts on past midnight, up to 47:59:59, and ignores clock changes. To carry on with
  last night's programme after a restart, give its `--date`. A row is at most 24 hours long.
- A bulletin's time can't be edited. Delete it and add it again. No two share a time.
- An overlap that a day's file gives to a bulletin is ignored.
- Rows that overrun are timed on past the bulletin.
- A duration that's entered ahead of time stops all cuts and offers above it, until it and any that
  stay assumed are cleared.
- Blanking an assumed duration works as blanking an entered one does, and either goes on up past a row
  that has none. Deleting or moving a row clears no other's duration.

**Cuts**
- Optional items are cut before normal ones, and short before long. A cut row leaves the log too.
- `c` makes every cut that the panel counts, even if there's no room to name them all.

**Songs**
- `n` passes over every song in the offer, so A with C isn't offered after A with B.
- Any row with a song's title is a play of it, aired or planned, earlier or later.
- A song's rest is measured to the nearer end of the gap, and crosses into other days.
- A song's turn is measured from the starts of its plays. A day that's more than seven away doesn't
  count toward it, even if a long rest reaches that day.
- Library lines whose titles match are one song. Any of them may be offered or planned, but never two
  for one gap, and adding it by its title alone takes the first. For ties in turn, each line has its
  own place in the library's order.
- Among a plan's two or three closing songs, the turn only decides between songs of the same length.
- The three rows above a planned song are any rows, including talk and bulletins, and may be on the
  other side of a bulletin. They don't reach into the day before.
- `P` goes on to the later gaps even if the panel shows a past gap, an overrun or a bulletin that's on
  time. Those aren't counted as tried, or as still open.
- A gap gets no swap while any songs can be offered for it, even ones that were passed over. A swap
  goes by the old row's own length, and not the library's.

**The screen**
- The table is laid out for 80 columns. In a narrower window, its cells may end in `…`.
- The panel grows to about half the screen, which is some 20 titles at 80 by 24, and a longer list of
  cuts ends in `…`. A swap's titles wrap in the same way.
- Whenever the panel shows a gap that isn't past, it names `p` and `P`. A swap takes the place of its
  words that no songs fit.

**The folder**
- A new day starts with the sign-on and bulletins of the last saved day before it, or else at 06:00.
- songs.csv, repeats.json and nearby days are read at the start. Those are the seven days on either
  side, and any more that a song's rest could reach. A mistake in one of them, or in the day's own
  file, is reported and stops the program, with nothing overwritten.
- Only one copy can have a station's folder open.
- A failed save shows NOT SAVED and is retried. If it still fails at the end, the running order is
  printed, and the exit code is 1.
