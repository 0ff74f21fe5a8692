# Reviews

## 2027-01-08, at e0cdade

**No bug was found.**

### What was tried
All of it was done with the built program, in a terminal.
- 6,000 generated days, each with one press of `s`, `f`, `p` or `c`. The saved rows and the log agreed
  with a model that was written for this review. 607 presses changed the day, and 208 of those were
  swaps. The days had ties, repeated library lines, several spellings of a title, actual durations,
  rows past midnight and other days' plays. Where `u` followed, it brought back the rows.
- A library with a byte-order mark, other separators and encodings, short and empty rows, and control
  characters. A day's file that was empty, cut short or out of order. Extreme limits and dates.
- Links to the folder and its files, a second copy, the folder moved away and back while open, and the
  window closed straight after a key. `s` twice, pasted lines, odd titles, and windows down to 20 by 5.
- `P` with 20,000 songs and up to 47 gaps, including gaps that nothing closes. The slowest took 0.7 s.

### For the owner to decide
Each of these was seen. None breaks a stated rule, but each could hurt a presenter. The cases use the
swap ticket's library, the default limit and a sign-on at 06:00.

1. **Should a swap skip the song that's on air?** The rows are a 2:00 Talk, Moon, Palm and a Forecast
   at 06:10:30. Enter 1:53 for Talk, by which time Moon has begun. The panel says "Press s to cut Moon
   and play Star (2:45) instead." Doing that more than 12 seconds into Moon would overrun the
   Forecast, while the table says that it's on time. The program doesn't watch the clock, and a talk
   that runs short is just when a swap is wanted.
2. **Should there be a warning when `s` or `c` moves another song inside its rest?** There's none.
   NOTES.md asks this of `s`, but it's true of `c` too.
   - Tide, a 4:30 Talk, Palm, a 3:00 Forecast at 06:14, a 2:50:30 Service and Palm have the Palms just
     180 minutes apart. `s` swaps Tide for Canoe, and they're then at 06:08:00 and 09:07:30.
   - So do Palm, a 2:50:00 Service, a 1:00 Forecast at 08:56, Tide, Palm and a Forecast at 09:03. At
     that overrun `c` cuts Tide, and the Palms are then at 06:00:00 and 08:57:00.
3. **Should it notice a day's file that's replaced while that day is open,** as from a backup? The next
   change overwrites it without a word.
4. **Should a song that's hours long be queried?** If a spreadsheet turns 2:45 into `2:45:00`, as
   README.md warns, songs.csv still loads. The panel then just says that no songs fit.
5. **Should the folder's files be allowed to be links?** If songs.csv is a link to a file elsewhere,
   the program stops with "access is denied" and advice that's meant for a programmer. A day's file
   that's a link within the folder opens, but shows NOT SAVED from then on. A link to the whole folder
   works.
