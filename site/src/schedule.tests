import ./price_totals { lowest_totals, price_total }
import ./timer { Run, runs }

fn day_with(prices: [Int], quiet: [Int]) -> Day {
  Day { prices: prices.map(price => price), quiet: List.filled_by(24, hour => quiet.has(hour)) }
}

const three_periods = [1, 1, 1, 1, 1, 1, 1, 1, 2, 2, 3, 3, 3, 3, 2, 2, 2, 2, 3, 3, 3, 3, 2, 2]
const night = [23, 0, 1, 2, 3, 4, 5, 6, 7]

// Returns each run's first quarter, and the one after its last.
fn times(day: Day, wanted: Size) -> List<(Int, Int)>? {
  runs(try cheapest_pins(day, wanted)).map(run => (Int(run.start), run.stop))
}

test "the cheap night comes first, and then the hours beside it" {
  day = day_with(three_periods, [])
  expect times(day, 9) == [(0, 9)]
  expect times(day, 44) == [(92, 40)]
}

test "with a quiet night, a short run takes the longest of the equally cheap stretches" {
  expect times(day_with(three_periods, night), 15) == [(56, 71)]
}

test "dear hours are used last, to join runs up" {
  expect times(day_with(three_periods, night), 44) == [(32, 72), (88, 92)]
}

test "the pump can have every open quarter, and no more" {
  day = day_with(three_periods, night)
  expect times(day, 60) == [(32, 92)]
  expect times(day, 61) is none
}

test "one price all day gives one run, even across midnight" {
  expect times(day_with([7; 24], [14, 15, 16]), 40) == [(68, 12)]
}

test "the price is that of the lowest quarters, once they're sorted" (
  prices: [u8; 24],
  quiet: [Bool; 24],
  wanted: u8,
) {
  day = Day { prices: prices.map(price => Int(price)), quiet: quiet.map(is_quiet => is_quiet) }
  var open = List<Int>()
  for hour, price in prices {
    if not quiet[hour] { open.grow_by(4, price) }
  }

  count = Int(wanted) % 100
  expected = if count <= open.size { some(7 * open.sorted()[..count].sum()) } else { none }
  expect cheapest_pins(day, count).map(pins => price_total(day, pins)) == expected
  expect lowest_totals(day).get(count) == expected
}

// Returns the second speed's runs, once the first speed has had its pick.
fn second_times(day: Day, first: Size, second: Size) -> List<(Int, Int)>? {
  runs(try cheapest_beside(day, try cheapest_pins(day, first), second))
    .map(run => (Int(run.start), run.stop))
}

test "a second speed can have every quarter that the first has left, and no more" {
  day = day_with(three_periods, night)
  expect second_times(day, 16, 44) == [(32, 56), (72, 92)]
  expect second_times(day, 16, 45) is none
}

test "a second speed lengthens its own run, before it starts one beside the first's" {
  day = day_with(
    List.filled_by(24, hour => if hour == 10 { 1 } else if hour == 20 { 2 } else { 3 }),
    night,
  )
  expect second_times(day, 4, 8) == [(76, 84)]
}

test "a second speed starts against the first's run if it fits there, on either side" {
  day = day_with(List.filled_by(24, hour => if hour == 8 { 1 } else { three_periods[hour] }), night)
  expect second_times(day, 4, 4) == [(36, 40)]
  expect second_times(day, 4, 5) == [(56, 61)]

  falling = day_with(
    List.filled_by(24, hour => if hour < 15 { 2 } else if hour == 15 { 1 } else { 3 }),
    night,
  )
  expect second_times(falling, 4, 6) == [(54, 60)]
}

test "at one price, the second speed follows the first, even across midnight" {
  expect second_times(day_with([7; 24], [14, 15, 16]), 13, 27) == [(81, 12)]
  expect second_times(day_with([7; 24], []), 13, 27) == [(13, 40)]
}
