import ./builders { pins_between }

test "pins that are next to each other make one run" {
  expect runs(pins_between([(32, 40), (56, 71)]))
    == [Run { start: 32, stop: 40 }, Run { start: 56, stop: 71 }]
}

test "a run goes on past midnight" {
  expect runs(pins_between([(0, 32), (56, 60), (88, 96)]))
    == [Run { start: 56, stop: 60 }, Run { start: 88, stop: 32 }]
}

test "a timer may be off all day, or on all day" {
  expect runs(pins_between([])) == []
  expect runs(pins_between([(0, 96)])) == [Run { start: 0, stop: 96 }]
}

test "a whole hour is four pins" {
  pins = pins_for_hours(List.filled_by(24, hour => hour == 10 or hour == 23))
  expect pins == pins_between([(40, 44), (92, 96)])
  expect quarters_on(pins) == 8
}
