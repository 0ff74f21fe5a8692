const hourly = Limit { rest_minutes: 60, plays_per_day: 2 }

test "a song rests for the whole time on either side of the gap, and no longer" {
  (time, is_barred) = each((-3600, false), (-3599, true), (100, true), (3799, true), (3800, false))
  plays = [Play { key: "a", time }]
  expect barred(hourly, plays, [], 0, 200).has("a") == is_barred
  expect barred(hourly, [], plays, 0, 200).has("a") == is_barred
}

test "until the station sets a limit, it's three hours and three plays" {
  expect Limit {}.rest() == 10_800 and Limit {}.plays_per_day == 3
}

test "a song that has had its plays for the day is barred, however long ago they were" {
  plays = [Play { key: "a", time: 0 }, Play { key: "b", time: 0 }, Play { key: "a", time: 4000 }]
  expect barred(hourly, plays, [], 50_000, 50_200).keys() == ["a"]
  expect barred(hourly, [], plays, 50_000, 50_200).is_empty()
}
