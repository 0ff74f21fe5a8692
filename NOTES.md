# Notes

## Open questions
None.

## Rules that must always hold
1. A fixed bulletin starts at its time, whatever I edit and however long anything runs.
2. Every gap and overrun is shown, and is right to the second.
3. If I start an item by its latest time, I can still make the next bulletin.
4. I'm never told to cut or swap an essential notice, a bulletin, the item that's on air or something
   that has gone out.
5. The songs that I'm offered, three at most, fill the gap exactly within their allowed fades.
6. I'm never offered a song that would break the station's limit on repeats, whichever marks for the
   ʻokina or spaces its plays were written with. README.md lists those.
7. What I've entered is saved, or I'm told that it isn't. A crash never leaves half a file.
8. I'm never offered songs for a gap that's past, and that gap stays in the table and the log until I
   change the rows myself.
9. A plan never breaks the limit on repeats, within one gap or across the gaps of one press.
10. A plan never causes an overrun or fills a past gap, and every row that was already there keeps its
    start and its time on air.
11. If an offer could fill a gap without a song that I passed over, `p` meets that bulletin to the
    second.
12. After a swap, that bulletin is met to the second.
13. `s` makes just the swap that the panel named, and no other row is added, removed or edited.
14. Alt with a character never changes the running order.
15. An essential item loses none of its time while an optional or normal item before the same bulletin
    has overlap left that could still be used.

## Other rules
- A row has gone out once it or any row below it has an actual duration, entered or assumed, since
  the program doesn't watch the clock. So a duration that's entered ahead of time stops all cuts and
  offers above it, until it and any that stay assumed are cleared.
- An overlap is only a permission: that much of a row's end may be faded or talked over, and it's
  used only to meet a bulletin. A song's fade is its overlap.
- A bulletin has no overlap of its own, and one that a day's file gives it is ignored. Nor is an
  item's used once a later one before the same bulletin has an actual duration.
- Rows that overrun are timed on past the bulletin.
- A bulletin's time can't be edited. Delete it and add it again. No two share a time.
- A day's clock counts on past midnight, up to 47:59:59, and ignores clock changes. To carry on with
  last night's programme after a restart, give its `--date`. A row is at most 24 hours long.
- A new day starts with the sign-on and bulletins of the last saved day before it, or else at 06:00.
- The log calls a duration with a `~` assumed. Blanking one works as blanking an entered one does,
  and either goes on up past a row that has none. Deleting or moving a row clears no other's duration.
- Optional items are cut before normal ones, and short before long. If no cuts are enough, all that
  may go are suggested, with the overrun that's left. A cut row leaves the log too.
- `c` makes every cut that the panel counts, even if there's no room to name them all. The panel
  grows to about half the screen, which is some 20 titles at 80 by 24, and a longer list ends in `…`.
  A swap's titles wrap in the same way.
- The table is laid out for 80 columns. In a narrower window, its cells may end in `…`.
- An offer is one set of songs that fill the gap together, as few as will fit. They go just before
  the bulletin, as optional items. A gap that no three songs fill exactly gets no offer.
- A swap is offered only for a gap that isn't past and gets no offer, even of songs that were passed
  over. It cuts the nearest song above the bulletin that another can replace, going by the row's own
  length and not the library's. It takes the place of the panel's words that no songs fit.
- `n` passes over every song in the offer, so A with C isn't offered after A with B. Such a song
  is offered again only when nothing else fits, or after a restart. It isn't planned or swapped in
  until a restart.
- The station sets the limit on repeats: a rest between two starts of a song, and a number of plays
  a day. By default they're 180 minutes and 3.
- Any row with a song's title is a play of it, aired or planned, earlier or later.
- Library lines whose titles match are one song. Any of them may be offered or planned, but never two
  for one gap, and adding it by its title alone takes the first. For ties in a plan's turn, each line
  has its own place in the library's order. The song has the artist of its first line.
- A plan's two or three closing songs are chosen as an offer is, and the turn only decides between
  songs of the same length.
- The rest between plays is measured to the nearer end of the gap, and crosses into other days.
- The limit on repeats applies to an offer, a plan or a swap as the table stands then. It doesn't
  stop the presenter from adding or moving a song by hand.
- A song's turn is measured from the starts of its plays. A day that's more than seven away doesn't
  count toward it, even if a long rest reaches that day.
- The three rows above a planned song are any rows, including talk and bulletins, and may be on the
  other side of a bulletin. They don't reach into the day before.
- `P` goes on to the later gaps even if the panel shows a past gap, an overrun or a bulletin that's on
  time. Those aren't counted as tried, or as still open.
- Whenever the panel shows a gap that isn't past, it names `p` and `P`.
- songs.csv, repeats.json and nearby days are read at the start. Those are the seven days on either
  side, and any more that a song's rest could reach. A mistake in one of them, or in the day's own
  file, is reported and stops the program, with nothing overwritten.
- Only one copy can have a station's folder open.
- A failed save shows NOT SAVED and is retried. If it still fails at the end, the running order is
  printed, and the exit code is 1.
