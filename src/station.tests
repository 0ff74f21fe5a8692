// These tests run the whole program on a simulated machine, to see what it does with its folder.
import extra/tui
import server/scenarios {
  HostProcess, becomes_true, power_loss, read_file, set_disk_fault, start_command, wait,
}
import ./main as program

const day_file = "radio/2027-01-07.json"

fn screen(window: HostProcess) -> Text {
  var pane = tui.Pane.new(80, 24, 0)
  _ = pane.push(window.terminal_output().bytes)
  pane.frame(0).text()
}

// Types the keys, and waits for the screen to show the text.
fn press(window: HostProcess, keys: Str, expected: Str) {
  window.type_text(keys)
  expect becomes_true(2s, () => screen(window).contains(expected))
}

fn open_day() -> HostProcess { start_command("radio --date 2027-01-07", has_terminal: true) }

test "an actual duration survives a power cut a second later" with scenarios {
  scenarios.run(program.main, autostart: false, () => {
    press(open_day(), "aWelcome\t60\r\r1:07\r", "1:07")
    wait(1s)
    power_loss()
    press(open_day(), "", "1:07")
  })
}

test "a failed save is retried until the disk works again" with scenarios {
  scenarios.run(program.main, autostart: false, () => {
    window = open_day()
    press(window, "", "Sign-on")
    set_disk_fault(:full)
    press(window, "bForecast\t6:30\t60\r", "NOT SAVED")
    set_disk_fault(:ok)
    press(window, "", "Running order for 2027-01-07")
    expect screen(window).contains("1 gap  0 overruns")
    expect read_file(day_file) is some(saved) and saved.contains("Forecast")
  })
}

test "a second copy is refused while the first has the folder" with scenarios {
  scenarios.run(program.main, autostart: false, () => {
    first = open_day()
    press(first, "", "Sign-on")
    second = open_day()
    expect second.wait_for_exit(2s) == 1 and screen(second).contains("open in another window")
    press(first, "aWelcome\t60\r", "Welcome")
  })
}
