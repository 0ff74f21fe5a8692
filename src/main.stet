// running-order FOLDER [--date DATE]
//
// Times a radio station's running order around its fixed bulletins, and saves it as it changes.
import cli
import io
import json
import screen_io { ScreenIo }
import system
import terminal
import time { Date }
import zone
import extra/term_ui as ui
import ./app { App }
import ./order { Order }
import ./station
import ./view

// **A file is only ever replaced whole,** by a save that lasts through a power cut.
claim never uses files except [files.read, io.save, io.make_folders, io.lock]
claim before io.save(_, _, durable) { durable }

// Times a day's running order around its fixed bulletins, and keeps it in the station's FOLDER.
data Options {
  folder: cli.File,
  date: Date?,  // open this day, as in 2027-01-07, and not today
}

Options is cli.Cli { folder as "FOLDER", date as "--date DATE" }

// How long the program has to finish after a signal such as SIGTERM.
const time_to_stop = 5s
const save_interval = 250ms

type Failure { message: LogLine }

Failure is Shown {
  fn text(self) -> LogLine { @message }
}

// `saved` is the order that the files hold, or none if they disagree. `save_problem` is why the
// last save failed.
type State { app: App, saved: Order?, save_problem: Text? = none }

fn State.needs_save(self) -> Bool { @app.order != @saved or @save_problem is not none }

fn State.save(edit self, folder: Path, date: Date) {
  // **An order counts as saved only once that very order has been written.**
  claim if succeeds {
    station.save(order: @app.order) returned _ and @saved == @app.order and @save_problem is none
  } else {
    @saved == old @saved and @save_problem == old @save_problem
  }

  station.save(folder, date, @app.order)
  @saved = @app.order
  @save_problem = none
}

// The broadcast won't wait for a full disk, so work goes on after a failure, and the save is
// retried.
fn autosave(edit state: State, folder: Path, date: Date) {
  if state.needs_save() and ui.every("save", save_interval) {
    state.save(folder, date) catch e { state.save_problem = "{e.reason}" }
  }
}

fn today() -> Date { zone.local(system.time_zone()).to_local(Clock.now()).date }

fn run(folder: Path, date: Date) -> ui.Ending {
  io.make_folders(folder)

  // A second copy would overwrite this one's changes, or plan songs that this one can't see.
  _lock = io.lock("{folder}/", 0s) catch io.Error { reason: :busy, .. } {
    fail Failure { message: "that folder is open in another window" }
  }

  order = station.open_order(folder, date)
  music = station.read_music(folder, date)
  saved: Order? = if station.is_log_stale(folder, date, order) { none } else { order }
  var state = State { app: App.new(order), saved }
  (ending, received) = terminal.full_screen(time_to_stop, screen => with ScreenIo = screen.io() {
    ui.run(edit state, (edit draft, edit provider) => with ui.View = edit provider {
      view.heading(date, draft.app.order, draft.save_problem)
      view.show(edit draft.app, music)
      autosave(edit draft, folder, date)
    })
  }) catch e {
    fail Failure { message: "can't use the terminal: {e}" }
  }

  // If a signal stopped the program, it exits by that signal once main has returned.
  if received is some(signal) { Signals.exit_with_signal(signal) }

  if state.needs_save() {
    state.save(folder, date) catch e {
      Console.print(json.encode(state.app.order))
      fail Failure { message: "can't save the running order, so it's printed above: {e}" }
    }
  }

  ending
}

pub fn main() -> u8 {
  options = cli.read<Options>("running-order") catch e { return cli.report(e) }
  ending = run(options.folder.path(), options.date else today()) catch e {
    return io.report(1, "running-order: {e}")
  }

  match ending {
    :quit => 0
    :interrupted => 130  // as a shell reports Ctrl-C
  }
}
