import ./timer { Pins }

fn minutes_of(time: Str) -> Int {
  (hours, some(minutes)) = time.cut(':') else panic("that isn't a time")
  60 * (hours.to_int() else panic("no hours")) + (minutes.to_int() else panic("no minutes"))
}

// This follows the written times as a timer would, and counts the runs that are on at each quarter.
fn runs_on(written: [Text]) -> List<Int> {
  var counts = List.filled(96, 0)
  for text in written {
    if text == "All day and night" {
      for edit count in counts { count += 1 }
      continue
    }

    (on, some(off)) = text.cut_text("–") else panic("that isn't a run")
    expect minutes_of(on) < 1440 and minutes_of(off) < 1440
    var now = minutes_of(on)
    while now != minutes_of(off) {
      counts[now / 15] += 1
      now = (now + 15) % 1440
    }
  }

  counts
}

fn expect_read_back(pins: Pins) {
  expect runs_on(timer.runs(pins).map(times)) == pins.map(is_set => Int(is_set))
}

test "the times that are written switch the pump on once in each pin's quarter" (pins: [Bool; 96]) {
  expect_read_back(pins.map(is_set => is_set))
}

test "so does a single run, of any start and any length" {
  for start in 0..96 {
    for length in 0..=96 {
      expect_read_back(List.filled_by(96, quarter => (quarter + 96 - start) % 96 < length))
    }
  }
}
