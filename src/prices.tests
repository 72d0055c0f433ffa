fn at(seconds: Int) -> Moment { Moment.from_seconds(seconds) }

// It's 900 from second 10, 500 from second 20, and 700 from second 30.
fn sample() -> Schedule {
  Schedule(at(10), 900)
    .with_change(Change { from: at(30), price: 700 })
    .with_change(Change { from: at(20), price: 500 })
}

expect sample().current(at(9)) is none
expect sample().current(at(19)) == 900
expect sample().current(at(20)) == 500

test "a period includes its first moment and not its last" {
  expect sample().lowest(at(0), at(10)) is none
  expect sample().lowest(at(0), at(20)) == 900
  expect sample().lowest(at(0), at(21)) == 500
  expect sample().lowest(at(29), at(99)) == 500
  expect sample().lowest(at(30), at(99)) == 700
}

test "a change replaces one at the same moment, and keeps the later ones" {
  changed = sample().with_change(Change { from: at(20), price: 800 })
  expect changed.changes.map(change => change.price) == [900, 800, 700]
}

test "without a change, the price before it goes on" {
  expect sample().without_change(at(20)).current(at(25)) == 900
  expect sample().without_change(at(21)) == sample()
}

test "two schedules agree on a period if no moment of it has different prices" {
  cut = sample().with_change(Change { from: at(25), price: 400 })
  expect cut.agrees_with(sample(), at(0), at(25)) and cut.agrees_with(sample(), at(30), at(99))
  expect not sample().agrees_with(cut, at(0), at(26))
    and not cut.agrees_with(sample(), at(29), at(99))
}

test "a change that repeats the price is dropped once it's past" {
  repeated = sample()
    .with_change(Change { from: at(21), price: 500 })
    .with_change(Change { from: at(22), price: 500 })
  expect repeated.without_repeats(at(21)) == repeated
  expect repeated.without_repeats(at(22)) == repeated.without_change(at(21))
  expect repeated.without_repeats(at(23)) == sample()
}
