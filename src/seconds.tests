test "a length is seconds, minutes and seconds, or all three" {
  expect parse_length("45") == 45 and parse_length("90") == 90
  expect parse_length(" 3:25 ") == 205 and parse_length("75:00") == 4500
  expect parse_length("1:02:03") == 3723 and parse_length("24:00:00") == day
}

test "a length that's unclear or out of range is refused" {
  text = each("", ":", "3:5", "3:60", "3.25", "-1", "+1", "24:00:01", "1:00:00:00", "9".repeat(19))
  expect parse_length(text) is none
}

test "a time may leave out its seconds, and go past midnight" {
  expect parse_time("6:30") == 23_400 and parse_time("06:30:15") == 23_415
  expect parse_time("25:00") == day + hour
  expect parse_time(each("", "6", "630", "6:3", "6:60", "48:00", "-1:00")) is none
}

test "lengths and times are written to the second" {
  expect length_text(0) == "0:00" and length_text(3599) == "59:59"
  expect length_text(3600) == "1:00:00"
  expect time_text(23_415) == "06:30:15" and time_text(day + 1) == "24:00:01"
  expect time_text(-61) == "-00:01:01"
}

test "what's written reads back" (length: Length, time: ClockTime) {
  expect parse_length(length_text(length)) == length
  expect parse_time(time_text(time)) == time
}

test "every second of a day's clock is written as a clock would show it" {
  var time = 0
  for hours in 0..48 {
    for minutes in 0..60 {
      for seconds in 0..60 {
        rest = "{minutes.zero_pad(2)}:{seconds.zero_pad(2)}"
        expect time_text(time) == "{hours.zero_pad(2)}:{rest}"
        expect length_text(time)
          == if hours > 0 { "{hours}:{rest}" } else { "{minutes}:{seconds.zero_pad(2)}" }
        time += 1
      }
    }
  }
}
