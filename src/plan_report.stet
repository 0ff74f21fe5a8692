// Words what a press of `p` or `P` did, for the bottom line. Each report has to fit in 80 columns.
import ./app { App, Reach }
import ./music { Music }
import ./planner { Tally }

// `app` is as the press left it.
pub fn text(tally: Tally, reach: Reach, app: App, music: Music) -> Text {
  if tally.gaps_tried == 0 { return "No songs added: {why_not_tried(reach, app)}." }
  open = "{tally.gaps_open.with_noun("gap", "gaps")} still open"
  if tally.songs_added == 0 {
    return "No songs added, {open}: {why_no_songs(tally, app, music)}."
  }

  "{tally.songs_added.with_noun("song", "songs")} added, {open}."
}

fn why_not_tried(reach: Reach, app: App) -> Str {
  bulletin = app.next_bulletin() else return "no bulletin follows"
  if reach is :rest_of_day {
    return "from here on, each bulletin is on time, overrun or past"
  }

  margin = app.order.slots()[bulletin].margin()
  if margin > 0 { return "this gap is past" }
  if margin < 0 { "this is an overrun, not a gap" } else { "this bulletin is on time" }
}

fn why_no_songs(tally: Tally, app: App, music: Music) -> Str {
  if music.songs.is_empty() { return "there are none in songs.csv" }
  if tally.had_songs { return "no song that may be used is short enough" }
  if app.passed_over.ever.is_empty() { return "the limit on repeats rules out every song" }
  "n and the limit on repeats leave no song"
}
