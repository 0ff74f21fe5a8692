# Reviews

The bug below has been fixed, and the owner has settled every question. README.md says what holds now.

## 2027-01-08, at e0cdade

**No bug was found.**

### What was tried
All of it was done with the built program, in a terminal.
- 6,000 generated days, each with one press of `s`, `f`, `p` or `c`. The saved rows and the log agreed
  with a model that was written for this review. 607 presses changed the day, and 208 of those were
  swaps. The days had ties, repeated library lines, several spellings of a title, actual durations,
  rows past midnight and other days' plays. Where `u` followed, it brought back the rows.
- A library with a byte-order mark, other separators and encodings, short and empty rows, and control
  characters. A day's file that was empty, cut short or out of order. Extreme limits and dates.
- Links to the folder and its files, a second copy, the folder moved away and back while open, and the
  window closed straight after a key. `s` twice, pasted lines, odd titles, and windows down to 20 by 5.
- `P` with 20,000 songs and up to 47 gaps, including gaps that nothing closes. The slowest took 0.7 s.

### For the owner to decide
Each of these was seen. None breaks a stated rule, but each could hurt a presenter. The cases use the
swap ticket's library, the default limit and a sign-on at 06:00.

1. **Should a swap skip the song that's on air?** The rows are a 2:00 Talk, Moon, Palm and a Forecast
   at 06:10:30. Enter 1:53 for Talk, by which time Moon has begun. The panel says "Press s to cut Moon
   and play Star (2:45) instead." Doing that more than 12 seconds into Moon would overrun the
   Forecast, while the table says that it's on time. The program doesn't watch the clock, and a talk
   that runs short is just when a swap is wanted.
2. **Should there be a warning when `s` or `c` moves another song inside its rest?** There's none.
   NOTES.md asks this of `s`, but it's true of `c` too.
   - Tide, a 4:30 Talk, Palm, a 3:00 Forecast at 06:14, a 2:50:30 Service and Palm have the Palms just
     180 minutes apart. `s` swaps Tide for Canoe, and they're then at 06:08:00 and 09:07:30.
   - So do Palm, a 2:50:00 Service, a 1:00 Forecast at 08:56, Tide, Palm and a Forecast at 09:03. At
     that overrun `c` cuts Tide, and the Palms are then at 06:00:00 and 08:57:00.
3. **Should it notice a day's file that's replaced while that day is open,** as from a backup? The next
   change overwrites it without a word.
4. **Should a song that's hours long be queried?** If a spreadsheet turns 2:45 into `2:45:00`, as
   README.md warns, songs.csv still loads. The panel then just says that no songs fit.
5. **Should the folder's files be allowed to be links?** If songs.csv is a link to a file elsewhere,
   the program stops with "access is denied" and advice that's meant for a programmer. A day's file
   that's a link within the folder opens, but shows NOT SAVED from then on. A link to the whole folder
   works.

## 2027-01-08, second review, at 825417b

**One bug was found.**

### Bug: one long track with a long fade makes every key take seconds
- **Input.** Add an overnight filler that may be faded almost anywhere to sample/songs.csv, as the line
  `Ocean,,6:00:00,5:59:00`. The day signs on at 23:00, and its one row is a 3:00 Forecast at 30:00, so
  the panel shows GAP 7:00:00 and no offer. Press `a`, type `Funeral notice: Tui family`, Tab and
  `1:30`, and press Enter.
- **The right answer.** The form keeps up with the typing. The library has just 13 lines, all valid,
  and if Ocean's fade is 0:10 the same keys take 0.02 s in all.
- **What it did.** They took 72 s, about 2 s a key. Down took nearly 5 s, and `p` took 8 s. Typed at five
  keys a second, the notice was saved 57 s after Enter. With a hang-up signal 10 s after Enter, as when
  the window is closed, it was never saved.
- **Other sizes.** A 3:00:00 track that may fade 2:59:00 took 18 s at a gap of 4 hours, and a 1:00:00
  one that may fade 59:00 took 1.8 s at 90 minutes. With 500 songs, an 8:00:00 one that may fade 7:59:00
  was stopped after 100 s at a gap of 9 hours.

### What else was tried
All of it was done with the built program, in a terminal, and looks where the first review didn't.
- 500 generated sessions of up to 80 steps: adding, editing, moving and deleting rows and bulletins,
  entering and clearing durations, refused forms, undo, scrolling and restarts. Half were typed ahead in
  bursts. Some 21,000 screens, and each saved day and log, agreed with a model written for this review.
- Function, keypad and modified keys from several kinds of terminal, clicks, the wheel, and pasted
  text in and out of a form. SIGINT, SIGQUIT, SIGHUP and SIGTERM straight after a change all saved it.
- Today's date under ten settings of TZ, the arguments in either order, and relative or odd folders.
- songs.csv with stray quotes, commas, CR line ends, a repeated column or its text twice, and odd values
  in repeats.json. Titles such as `=1+1` and `- Break -` get a `'` in the log, and so aren't formulas.
- `p` at a 17-hour gap with 3,000 jingles, 300 moves and their undos on the resulting 3,000 rows, and ten
  years of saved days with a year's rest. Each took under a second.

### For the owner to decide
Each of these was seen, and the first review's five questions still stand. The cases use the swap
ticket's library, the default limit and a sign-on at 06:00.

1. **Should songs be offered for a gap that an overrun has already covered?** The rows are a 5:00
   Service and 3:00 Forecasts at 06:05 and 06:12. Enter 15:00 for Service. The first Forecast shows
   OVERRUN 10:00, but the second shows GAP 4:00 and offers Reef. After `f`, the log has Reef at 06:08:00,
   while Service was on air until 06:15:00. NOTES.md does say that rows are timed from each bulletin.
2. **Should clearing a duration also clear those that it made assumed?** The rows are Reef, Tide, a
   normal 2:00 Talk and a Forecast at 06:06. Enter 2:00 for Talk by mistake, and then blank it. Reef and
   Tide stay assumed, as NOTES.md says. So `c` cuts Talk and leaves 1:00 over, where cutting the optional
   Tide would have met the Forecast.
3. **Should Alt and a letter be ignored in a form?** It's read as Esc and then that letter. Alt-D, which
   deletes a word in a shell, closed the form for an essential notice and deleted the notice with no
   message. `u` brought it back. Alt-F threw away what was typed and filled the gap.
