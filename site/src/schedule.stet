// Chooses the cheapest quarters of an hour to run in, outside the quiet hours.
import ./day { Day, Hour, Quarter, hours_a_day, quarters_a_day, quarters_an_hour }
import ./timer { Pins, quarters_on }

// Returns the most that the pump may run.
pub fn open_pins(day: Day) -> Pins {
  claim every quarter in 0..quarters_a_day { result[quarter] == not day.is_quiet_at(quarter) }

  List.filled_by(quarters_a_day, quarter => not day.is_quiet_at(quarter))
}

pub spec fn keeps_quiet(day: Day, pins: Pins) -> Bool {
  every quarter in 0..quarters_a_day { not (pins[quarter] and day.is_quiet_at(quarter)) }
}

// No pin could be moved to a cheaper time.
pub spec fn takes_cheapest_first(day: Day, pins: Pins) -> Bool {
  every used in 0..quarters_a_day {
    every spare in 0..quarters_a_day {
      if pins[used] and not pins[spare] and not day.is_quiet_at(spare) {
        day.week_price(used) <= day.week_price(spare)
      }
    }
  }
}

// Sets `wanted` pins, or returns none if the quiet hours leave too few.
pub fn cheapest_pins(day: Day, wanted: Size) -> Pins? {
  claim (result is none) == (wanted > quarters_on(open_pins(day)))
  claim if result is some(pins) {
    quarters_on(pins) == wanted and keeps_quiet(day, pins) and takes_cheapest_first(day, pins)
  }

  stretches = List.filled_by(hours_a_day, hour => stretch_from(day, hour))
  var pins: Pins = List.filled(quarters_a_day, false)
  for _ in 0..wanted { pins[try next_quarter(day, pins, stretches)] = true }

  pins
}

// Returns the cheapest quarter that's still free, and of those the one that suits a timer best.
fn next_quarter(day: Day, pins: Pins, stretches: [Int]) -> Quarter? {
  claim if result is some(chosen) { not pins[chosen] and not day.is_quiet_at(chosen) }
  claim every other in 0..quarters_a_day {
    pins[other]
      or day.is_quiet_at(other)
      or (result is some(chosen) and day.week_price(chosen) <= day.week_price(other))
  }

  var best: Quarter? = none
  for quarter in 0..quarters_a_day {
    if pins[quarter] or day.is_quiet_at(quarter) { continue }
    if best is some(rival) {
      if day.week_price(quarter) > day.week_price(rival) { continue }
      is_tie = day.week_price(quarter) == day.week_price(rival)
      if is_tie and appeal(pins, stretches, quarter) <= appeal(pins, stretches, rival) { continue }
    }

    best = quarter
  }

  best
}

// A timer has only a few programs, so it's best to lengthen a run that's already there. Failing
// that, a new run should start where it has the most room to grow.
fn appeal(pins: Pins, stretches: [Int], quarter: Quarter) -> Int {
  before = (quarter + quarters_a_day - 1) % quarters_a_day
  after = (quarter + 1) % quarters_a_day
  if pins[before] or pins[after] { hours_a_day + 1 } else { stretches[quarter / quarters_an_hour] }
}

// Counts the hours from `start` on that are open and have its price.
fn stretch_from(day: Day, start: Hour) -> Int {
  for length in 0..hours_a_day {
    hour = (start + length) % hours_a_day
    if day.quiet[hour] or day.prices[hour] != day.prices[start] { return length }
  }

  hours_a_day
}

// Adds up the price of each quarter that the pump runs in, over a week.
pub fn price_total(day: Day, pins: Pins) -> Int {
  claim result == price_until(day, pins, quarters_a_day)

  var total = 0
  for quarter in 0..quarters_a_day {
    if pins[quarter] { total += day.week_price(quarter) }
  }

  total
}

pub spec fn price_until(day: Day, pins: Pins, end: Int) -> Int {
  require 0 <= end <= quarters_a_day
  claim 0 <= result <= end * 7 * 5_000_000

  if end == 0 { return 0 }
  price_until(day, pins, end - 1) + if pins[end - 1] { day.week_price(end - 1) } else { 0 }
}

// No other timer that keeps the quiet hours, and runs for as long, has a lower total price.
pub proof fn nothing_is_cheaper(day: Day, ours: Pins, other: Pins) {
  require keeps_quiet(day, ours) and takes_cheapest_first(day, ours)
  require keeps_quiet(day, other) and quarters_on(other) >= quarters_on(ours)
  claim price_total(day, ours) <= price_total(day, other)

  compare_until(day, ours, other, dearest_until(day, ours, quarters_a_day), quarters_a_day)
}

spec fn dearest_until(day: Day, pins: Pins, end: Int) -> Int {
  require 0 <= end <= quarters_a_day
  claim every quarter in 0..end {
    if pins[quarter] { day.week_price(quarter) <= result }
  }

  claim result == 0 or any quarter in 0..end { pins[quarter] and day.week_price(quarter) == result }

  if end == 0 { return 0 }
  max(dearest_until(day, pins, end - 1), if pins[end - 1] { day.week_price(end - 1) } else { 0 })
}

// Each pin that only we have costs at most `limit`, and each that only the other has costs at least
// that. So the other pays at least `limit` more for each pin that it has to spare.
proof fn compare_until(day: Day, ours: Pins, other: Pins, limit: Int, end: Int) {
  require 0 <= end <= quarters_a_day
  require every quarter in 0..quarters_a_day {
    if ours[quarter] {
      day.week_price(quarter) <= limit
    } else if other[quarter] {
      day.week_price(quarter) >= limit
    } else {
      true
    }
  }

  claim price_until(day, other, end) - price_until(day, ours, end)
    >= limit * (quarters_on(other[..end]) - quarters_on(ours[..end]))

  if end > 0 { compare_until(day, ours, other, limit, end - 1) }
}
