// The state of the interface, and what the presenter can do to it. It knows nothing of the screen.
import ./advice { Advice, advise, is_sound }
import ./cuts { must_stay, spared }
import ./form { Form, Problem, Purpose }
import ./library { Song }
import ./music { Music, plays }
import ./offers { PassedOver, avoids, is_offer }
import ./order { Order, TimeTaken, fixed_times, keeps_the_past, past_is_kept, without_actual }
import ./planner { Tally }
import ./repeats { adds_no_repeat }
import ./row { Row }
import ./seconds { length_text, time_text }
import ./swaps { is_swap }
import ./timing { are_items }

// A line of the table. Each names a row of the order by its index.
pub type Line =
  | sign_on
  | row(Size)
  // The line above each bulletin, which shows the gap or the overrun.
  | junction(Size)

type Version { order: Order, cursor: Size }

pub type App {
  pub readonly order: Order,
  // An index into `lines`.
  pub readonly cursor: Size = 0,
  // The dialog that's open.
  pub form: Form? = none,
  // Why the last key did nothing, or what it planned.
  pub hint: Text = "",
  // The state is copied for each key, so earlier versions are shared.
  history: List<Frozen<Version>> = [],
  pub readonly passed_over: PassedOver = PassedOver {},
}
  // **No key moves a bulletin.** Only a form adds one, only `D` deletes one, and `u` undoes those.
  claim every method except [submit, apply, delete_row, undo] {
    fixed_times(@order.rows) == fixed_times(old @order.rows)
  }
  // Nor does a key make up time by moving the sign-on.
  claim every method except [submit, apply, undo] { @order.sign_on == old @order.sign_on }
  // **No key forgets that a song was passed over.**
  claim every method { @passed_over.ever.has_all(old @passed_over.ever) }

pub fn App.new(take order: Order) -> App { App { order } }

pub fn App.lines(self) -> List<Line> {
  var lines: List<Line> = [:sign_on]
  for index, row in @order.rows {
    if row.is_bulletin() { lines.push(:junction(index)) }
    lines.push(:row(index))
  }

  lines
}

pub fn App.select(edit self, cursor: Size) { @cursor = cursor }

fn App.line(self) -> Line { @lines()[@cursor] }

fn App.select_line(edit self, line: Line) {
  @cursor = @lines().find(line) else panic("the line is in the table")
}

fn App.version(self) -> Frozen<Version> { Frozen.of(Version { order: @order, cursor: @cursor }) }

// Call this before a change, so that it can be undone.
fn App.remember(edit self) { @history.push(@version()) }

pub fn App.undo(edit self) {
  earlier = @history.pop() else return @explain("There's nothing to undo.")
  @order = earlier.order
  @cursor = earlier.cursor
}

fn App.explain(edit self, hint: Str) { @hint = hint }

// Where a row would go to be just below the cursor.
fn App.index_below(self) -> Size {
  match @line() {
    :sign_on => 0
    :row(index) => index + 1
    :junction(bulletin) => bulletin
  }
}

pub fn App.begin_item(edit self) { @form = Form { purpose: :new_item(@index_below()) } }

pub fn App.begin_bulletin(edit self) { @form = Form { purpose: :new_bulletin } }

pub fn App.begin_change(edit self) {
  match @line() {
    :sign_on => @form = Form { purpose: :sign_on, time: time_text(@order.sign_on) }
    :row(index) => @form = Form.to_change(index, @order.rows[index])
    :junction(_) => {}
  }
}

pub fn App.begin_actual(edit self) {
  :row(index) = @line() else return @begin_change()
  length = if @order.rows[index].actual is some(actual) { length_text(actual.length) } else { "" }
  @form = Form { purpose: :actual(index), length }
}

// What a form may do to the rows, once it's accepted.
spec fn is_in_scope(purpose: Purpose, was: [Row], now: [Row]) -> Bool {
  match purpose {
    :sign_on => now == was
    :new_item(index) =>
      index < now.size and now.without(index) == was and not now[index].is_bulletin()
    :new_bulletin => any index in 0..now.size {
      now.without(index) == was and now[index].is_bulletin()
    }
    :change_item(index) | :change_bulletin(index, _) => index < was.size
      and now.size == was.size
      and now == was.with_item_at(index, now[index])
      and now[index].fixed_time() == was[index].fixed_time()
      and now[index].actual == was[index].actual
    :actual(_) => now.size == was.size
      and every i in 0..now.size { without_actual(now[i]) == without_actual(was[i]) }
  }
}

// Acts on the open form and closes it, or leaves it open with the reason why it's refused.
pub fn App.submit(edit self, music: Music) {
  // **A form changes only what it's for,** and one that's refused changes nothing.
  claim if old @form is some(submitted) and @form is none {
    is_in_scope(submitted.purpose, old @order.rows, @order.rows)
  } else {
    @order == old @order
  }

  claim @order.sign_on == old @order.sign_on or (old @form)?.purpose is some(:sign_on)

  var form = @form.take() else return
  form.complete_from(music.songs)
  before = @version()
  @apply(form) catch e {
    problem: Text = match e {
      Problem(problem) => problem.message
      TimeTaken(taken) => "There's already a bulletin at {time_text(taken.time)}."
    }

    @form = Form { ..form, problem }
  }

  if @order != before.order { @history.push(before) }
}

fn App.apply(edit self, form: Form) {
  claim if succeeds {
    is_in_scope(form.purpose, old @order.rows, @order.rows)
  } else {
    @order == old @order
  }

  match form.purpose {
    :sign_on => @order.set_sign_on(form.read_time())
    :new_item(index) => {
      @order.add_item(index, form.read_row(:item(form.importance)))
      @select_line(:row(index))
    }
    :new_bulletin => {
      index = @order.add_bulletin(form.read_row(:bulletin(form.read_time())))
      @select_line(:row(index))
    }
    :change_item(index) => @change_row(index, form.read_row(:item(form.importance)))
    :change_bulletin(index, time) => @change_row(index, form.read_row(:bulletin(time)))
    :actual(index) if form.length.is_blank() => @order.clear_actual(index)
    :actual(index) => {
      @order.set_actual(index, form.read_length())
      if @cursor + 1 < @lines().size { @cursor += 1 }
    }
  }
}

fn App.change_row(edit self, index: Size, typed: Row) {
  @order.replace(index, Row { ..typed, actual: @order.rows[index].actual })
}

pub fn App.delete_item(edit self) {
  :row(index) = @line() else return
  if @order.rows[index].is_bulletin() { return @explain("To delete a bulletin, press capital D.") }
  @delete_row()
}

pub fn App.delete_row(edit self) {
  // Only the row at the cursor goes.
  claim @order.rows
    == if (old self).line() is :row(index) {
      (old @order.rows).without(index)
    } else {
      old @order.rows
    }

  :row(index) = @line() else return
  @remember()
  if @order.rows[index].is_bulletin() { @select_line(:junction(index)) }  // That line goes too.
  @order.remove(index)
  @cursor = min(@cursor, @lines().size - 1)
}

pub table Direction | step: Int {
  up                | -1
  down              | 1
}

pub fn App.move_item(edit self, direction: Direction) {
  claim is_permutation(@order.rows, old @order.rows)
  claim if (old self).line() is :row(from) and 0 <= from + direction.step < @order.rows.size {
    moved = (old @order.rows)[from]
    moved.is_bulletin() or @order.rows[from + direction.step] == moved
  }

  :row(from) = @line() else return
  if @order.rows[from].is_bulletin() { return @explain("A bulletin is fixed, and can't be moved.") }
  to = from + direction.step
  if to < 0 or to >= @order.rows.size { return }
  @remember()
  @order.move_item(from, to)
  @select_line(:row(to))
}

// The first bulletin below the cursor, which is the one that advice is for.
pub fn App.next_bulletin(self) -> Size? {
  claim are_items(@order.rows, @index_below(), result else @order.rows.size)
  claim if result is some(found) {
    found < @order.rows.size and @order.rows[found].is_bulletin()
  }

  from = @index_below()
  from + (try @order.rows[from..].find_where(row => row.is_bulletin()))
}

// What the screen shows, and what `c`, `f` and `s` act on. `advise` decides it.
pub fn App.advice(self, bulletin: Size, music: Music) -> Advice {
  claim is_sound(result, @order, bulletin, music)

  // **No songs are offered for a gap that's past.**
  claim if @order.has_gone_out(bulletin) { result is not :play(_) | :swap(_) }

  // **It says that no songs fit only if none do,** even among those that were passed over.
  claim every set: List<Song> {
    if is_offer(set, @order, bulletin, music) { result is :play(_) }
  }

  // **A song that was passed over is offered again only if nothing else fits.**
  claim every set: List<Song> {
    if is_offer(set, @order, bulletin, music) and avoids(set, @passed_over.ever) {
      result is :play(songs) and avoids(songs, @passed_over.ever) and songs.size <= set.size
    }
  }

  // **A swap never cuts an essential item or one that has gone out,** or plays a song that was
  // passed over.
  claim if result is :swap(offered) {
    offered.index < bulletin
      and not must_stay(@order.rows[offered.index])
      and not @order.has_gone_out(offered.index)
      and not @passed_over.ever.has(offered.song.key)
  }

  // **The item that's on air is never suggested for a cut or a swap.**
  claim if result is :cut(named, _) {
    every cut in named { not @order.is_on_air(cut.index) }
  }

  claim if result is :swap(offered) { not @order.is_on_air(offered.index) }

  // **If no songs fit and there's a swap, the one nearest the bulletin is offered.**
  claim every index in 0..bulletin {
    every song in music.songs {
      if is_swap(index, song, @order, bulletin, music) and not @passed_over.ever.has(song.key) {
        result is :play(_) or (result is :swap(offered) and offered.index >= index)
      }
    }
  }

  advise(@order, bulletin, music, @passed_over)
}

pub fn App.accept_cuts(edit self, music: Music) {
  // **`c` removes just the items that were named,** and leaves the overrun that it said it would.
  claim if (old self).next_bulletin() is some(bulletin)
      and (old self).advice(bulletin, music) is :cut(named, left) {
    @order.rows == spared(old @order.rows, named, 0)
      and max(-@order.margin_before(bulletin - named.size), 0) == left
  } else {
    @order.rows == old @order.rows
  }

  // **No essential item, bulletin or row with an actual duration is lost or changed.**
  claim @order.rows.filter(must_stay) == (old @order.rows).filter(must_stay)

  claim keeps_the_past(old @order, @order)

  bulletin = @next_bulletin() else return
  :cut(chosen, _) = @advice(bulletin, music) else return
  if chosen.is_empty() { return }
  @remember()
  cuts.remove(edit @order, bulletin, chosen)
  @select_line(:junction(bulletin - chosen.size))
}

// The cursor stays where it is, since the next actual duration is entered there.
pub fn App.accept_songs(edit self, music: Music) {
  // **`f` adds just the songs on offer, and their bulletin is then met to the second.**
  claim if (old self).next_bulletin() is some(bulletin)
      and (old self).advice(bulletin, music) is :play(songs) {
    rows = old @order.rows
    @order.rows == rows[..bulletin] + songs.map(song => song.to_row()) + rows[bulletin..]
      and @order.margin_before(bulletin + songs.size) == 0
  } else {
    @order.rows == old @order.rows
  }

  claim keeps_the_past(old @order, @order) by { past_is_kept(old @order, @order) }

  bulletin = @next_bulletin() else return
  :play(songs) = @advice(bulletin, music) else return
  @remember()
  proof timing.overlaps_never_delay(@order.sign_on, @order.rows, bulletin)
  @order.add_songs(bulletin, songs)
}

pub fn App.pass_over_songs(edit self, music: Music) {
  // **`n` passes over every song on offer.**
  claim if (old self).next_bulletin() is some(bulletin)
      and (old self).advice(bulletin, music) is :play(songs) {
    every song in songs { @passed_over.ever.has(song.key) }
  }

  // **`n` changes nothing at a gap that's past.**
  claim if (old self).next_bulletin() is some(bulletin) and (old @order).has_gone_out(bulletin) {
    identical(self, old self)
  }

  bulletin = @next_bulletin() else return
  :play(songs) = @advice(bulletin, music) else return
  for song in songs {
    @passed_over.ever.add(song.key)
    @passed_over.this_round.add(song.key)
  }

  if offers.find(@order, bulletin, music, @passed_over.this_round) is none {
    @passed_over.this_round = Set()
    @explain("Nothing fits without a song you passed over, so here's the first offer again.")
  }
}

pub fn App.accept_swap(edit self, music: Music) {
  // **`s` changes just the row on offer, and its bulletin is then met to the second.**
  claim if (old self).next_bulletin() is some(bulletin)
      and (old self).advice(bulletin, music) is :swap(offered) {
    @order.rows == (old @order.rows).with_item_at(offered.index, offered.song.to_row())
      and @order.margin_before(bulletin) == 0
  } else {
    @order.rows == old @order.rows
  }

  claim keeps_the_past(old @order, @order) by { past_is_kept(old @order, @order) }

  no_swap = "Nothing changed: no swap is on offer."
  bulletin = @next_bulletin() else return @explain(no_swap)
  :swap(offered) = @advice(bulletin, music) else return @explain(no_swap)
  @remember()
  spec rows = @order.rows
  @order.replace(offered.index, offered.song.to_row())
  proof timing.one_item_replaced(@order.sign_on, rows, @order.rows, offered.index, bulletin)
}

// Which gaps to plan: the one that the panel shows, or that and every later one.
pub type Reach = this_gap | rest_of_day

// The cursor stays where it is, as it does after `f`.
pub fn App.plan(edit self, reach: Reach, music: Music) -> Tally {
  // **A plan only adds songs, within the limit on repeats,** and moves nothing that was there.
  claim planner.adds_only_songs(old @order, @order, music, old @passed_over.ever)
  claim adds_no_repeat(music.limit, plays(old @order), plays(@order), music.other_days)
  claim planner.keeps_rows(old @order, @order)
  claim keeps_the_past(old @order, @order)

  // **If an offer could fill the gap without a song that was passed over, `p` meets the bulletin.**
  claim if reach is :this_gap and (old self).next_bulletin() is some(bulletin) {
    every set: List<Song> {
      if is_offer(set, old @order, bulletin, music) and avoids(set, old @passed_over.ever) {
        moved = bulletin + @order.rows.size - old @order.rows.size
        @order.rows.get(moved) == (old @order.rows)[bulletin] and @order.margin_before(moved) == 0
      }
    }
  }

  bulletin = @next_bulletin() else return Tally {}
  end = match reach {
    :this_gap => bulletin + 1
    :rest_of_day => @order.rows.size
  }

  before = @version()
  tally = planner.plan(edit @order, bulletin, end, music, @passed_over.ever)
  if tally.songs_added > 0 { @history.push(before) }
  tally
}
