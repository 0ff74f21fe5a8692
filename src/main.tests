// These tests run the real main on a fake terminal. Time is simulated, so waiting takes no time.
import sockets { FakeSignals }
import system { FakeDisk, FakeEnv, FakeLog, FakeStdin, FakeStdout }
import unix { FakeTerminal }
import ./helpers/keys { down }
import ./helpers/machine { day_file, log_file }
import ./helpers/samples { item, order_of }
import ./models/timing_model { Sketches, rows_of }
import ./seconds { ClockTime }

with Env = FakeEnv { vars: Map(), arguments: ["radio", "--date", "2027-01-07"] },
  Fs, Disk, FileInfo, FileControl = FakeDisk.new(),
  Log = FakeLog.new(),
  Signals = FakeSignals.new(),
  Stdin = FakeStdin { input: [], stays_open: true },
  Stdout, Console = FakeStdout.new(),
  Terminal = FakeTerminal.new()

test "q saves and quits, and the terminal is put back" {
  // If the q were lost, the program would rightly keep running.
  run_as_written()
  Stdin.after(1s, "aWelcome\t60\rq")
  expect main() == 0 and Terminal.mode is :normal
  expect Stdout.out.contains("Sign-on") and Fs.files[day_file].contains("Welcome")
}

test "Ctrl-C saves, but isn't a success" {
  run_as_written()
  Stdin.after(1s, "aWelcome\t60\r\x03")
  expect main() == 130 and Fs.files[day_file].contains("Welcome")
}

test "after SIGTERM, the order is saved and the terminal is put back" {
  run_as_written()  // If the signal were lost, the program would rightly keep running.
  Stdin.after(900ms, "aWelcome\t60\r")
  Signals.after(1s, :term)
  _ = main()
  expect Terminal.mode is :normal and Signals.exit_signal == :term
  expect Fs.files[day_file].contains("Welcome")
}

test "if the keyboard is lost, the order is saved" {
  run_as_written()
  Stdin.stays_open = false
  Stdin.after(1s, "aWelcome\t60\r")
  expect main() == 130 and Fs.files[day_file].contains("Welcome")
}

test "undoing a change that has been saved is saved too" {
  run_as_written()
  Stdin.after(1s, "aWelcome\t60\r")
  Stdin.after(2s, "uq")
  expect main() == 0 and not Fs.files[day_file].contains("Welcome")
}

test "any order is read back just as it was saved" (
  sketches: Sketches,
  sign_on: ClockTime,
  title: Text,
) {
  run_as_written()
  var order = order_of(rows_of(sketches) + [item(title, 60), item("Last", 60)])
  order.set_sign_on(sign_on)
  order.set_actual(order.rows.size - 1, 61)
  io.make_folders("radio")
  station.save("radio", today(), order)
  expect station.open_order("radio", today()) == order
  expect not station.is_log_stale("radio", today(), order)
}

test "a failed save shows on the screen, and the order is printed at the end" {
  run_as_written()
  io.make_folders("radio")
  Fs.free_bytes = 0
  Stdin.after(1s, "aWelcome\t60\r")
  Stdin.after(2s, "q")
  expect main() == 1
  expect Stdout.out.contains("NOT SAVED") and Stdout.out.contains(`"title":"Welcome"`)
}

test "a file that isn't a valid order is reported and left alone" {
  run_as_written()
  bulletin = `{"title":"x","role":{"bulletin":60},"length":5}`
  contents = each(
    "shopping list",
    `{"sign_on":0,"rows":[],"notes":"keep me"}`,
    `{"sign_on":0,"rows":[{"title":"x","role":{"item":"normal"},"length":5,"overlap":6}]}`,
    "\{\"sign_on\":0,\"rows\":[{bulletin},{bulletin}]}",
  )
  Fs.files[day_file] = copy contents.bytes
  expect main() == 1 and Fs.files[day_file] == contents
  expect Log.lines.any(line => line.contains("2027-01-07.json"))
}

test "it says so if there's no terminal" {
  Terminal.attached = false
  expect main() == 1 and Log.lines.any(line => line.contains("can't use the terminal"))
}

test "today is the station's date, on either side of the date line" {
  Env.vars["TZ"] = "TOT-13"
  tonga = today()
  Env.vars["TZ"] = "NUT11"
  expect time.days_between(today(), tonga) == 1
}

const sample_files = embed "../sample/"

// A thorough run damages each of these files too.
test "the sample station loads, and does what the README says" {
  run_as_written()
  for (name, contents) in sample_files { Fs.files["radio/{name}"] = copy contents }
  Stdin.after(1s, "{down}\r2:07\r")
  Stdin.after(2s, "fq")
  expect main() == 0 and Stdout.out.contains("GAP 6:01")
  expect not Fs.files[log_file].contains("06:08:59,,gap")
  expect Fs.files[log_file].contains("06:08:59,Tōfā My Friend,optional,00:02:58,00:02:58,planned")
  expect Fs.files[log_file].contains("06:11:57,Breadfruit Season,optional,00:03:03,00:03:03")
}
