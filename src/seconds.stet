// Lengths and times of day in whole seconds, and how the presenter types and reads them.

pub const minute = 60
pub const hour = 3600
pub const day = 86_400

// A running order covers one day, so nothing in it is longer than that.
pub type Length = Int where 0 <= it <= day

// Seconds since the midnight that begins the running order's date. As is usual in broadcasting, a
// night's programme counts on past the next midnight, so 25:00 is one in the morning.
pub type ClockTime = Int where 0 <= it < 2 * day

// Reads one part of a time, which has only digits.
fn parse_part(text: Str, below: Int) -> Int? {
  number = try Int.of(try text.parse_digits(10))
  if number < below { number } else { none }
}

// Reads the minutes or seconds after a colon. "3:5" could mean 3:05 or 3:50, so it's refused.
fn parse_sixtieths(text: Str) -> Int? {
  if text.size == 2 { parse_part(text, 60) } else { none }
}

fn parse_hours(hours: Str, minutes: Str, seconds: Str) -> Int? {
  (try parse_part(hours, 48)) * hour
    + (try parse_sixtieths(minutes)) * minute
    + (try parse_sixtieths(seconds))
}

// Reads "45", "3:25" or "1:02:03".
pub fn parse_length(text: Str) -> Length? {
  Length.of(match text.trim().split(':').list() {
    [seconds] => try parse_part(seconds, day + 1)
    [minutes, seconds] => (try parse_part(minutes, day)) * minute + (try parse_sixtieths(seconds))
    [hours, minutes, seconds] => try parse_hours(hours, minutes, seconds)
    else => return none
  })
}

// Reads an overlap or a fade, which may be left blank.
pub fn parse_overlap(text: Str) -> Length? {
  if text.is_blank() { 0 } else { parse_length(text) }
}

// Reads "6:30" or "06:30:15".
pub fn parse_time(text: Str) -> ClockTime? {
  ClockTime.of(match text.trim().split(':').list() {
    [hours, minutes] => try parse_hours(hours, minutes, "00")
    [hours, minutes, seconds] => try parse_hours(hours, minutes, seconds)
    else => return none
  })
}

// Writes "0:45", "3:25" or "1:02:03".
pub fn length_text(length: Int) -> Text {
  require length >= 0

  if length < hour { return "{length / minute}:{(length % minute).zero_pad(2)}" }
  "{length / hour}:{past_the_hour(length)}"
}

// Writes "06:30:15". A latest start can fall before the day began, and then has a minus sign.
pub fn time_text(time: Int) -> Text {
  sign = if time < 0 { "-" } else { "" }
  "{sign}{(time.abs() / hour).zero_pad(2)}:{past_the_hour(time.abs())}"
}

fn past_the_hour(time: Int) -> Text {
  "{(time % hour / minute).zero_pad(2)}:{(time % minute).zero_pad(2)}"
}
