fn hour_written(text: Str) -> Hour? { hour_starting(time.Timestamp.parse(text)) }

test "an hour is the same in any offset, and is shown in Turkey's" {
  hour = hour_written("2027-03-01T22:00:00Z") else panic("it's on the hour")
  expect hour_written("2027-03-02T01:00:00+03:00") == hour
  expect hour_written("2027-03-02T03:30:00+05:30") == hour
  expect local_text(start_of(hour)) == "2027-03-02T01:00:00+03:00"
  expect local_text(end_of(hour)) == "2027-03-02T02:00:00+03:00"
}

expect hour_written("2027-03-01T22:30:00Z") is none
expect hour_written("2027-03-01T22:00:00.000000001Z") is none
expect hour_written("0000-01-01T00:00:00Z") is not none
expect hour_written("9999-12-31T23:00:00Z") is not none

test "a day begins at midnight in Turkey, in winter and in summer" {
  text = each("1969-01-01", "2027-01-01", "2027-07-01")
  date = time.Date.read(text) else panic("it's a date")
  expect hour_text(hours_of(date)[0]) == "{text}T00:00:00+03:00"
  expect hours_of(date).all(hour => midnight_of(hour) == hours_of(date)[0])
  expect hours_of(date).map(hour_of_day) == all_day
  expect hours_of(date).last().map(hour_text) == "{text}T23:00:00+03:00"
}

// The library clamps a time that's outside the years 0 to 9999 in UTC, so the ends are always
// tried.
test "each hour of any day is written as its own start" (drawn: time.Date) {
  date = each(
    drawn,
    time.Date { year: 0, month: 1, day: 1 },
    time.Date { year: 9999, month: 12, day: 31 },
  )
  for i, hour in hours_of(date) {
    expect hour_text(hour) == "{date}T{i.zero_pad(2)}:00:00+03:00"
  }
}
