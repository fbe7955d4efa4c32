// Chooses the cheapest quarters of an hour to run in, outside the quiet hours.
import ./day { Day, Quarter, quarters_a_day }
import ./ties
import ./timer { Pins, are_apart, joined, no_pins, quarters_on }

// Returns the most that the pump may run.
pub fn open_pins(day: Day) -> Pins {
  claim every quarter in 0..quarters_a_day { result[quarter] == not day.is_quiet_at(quarter) }

  List.filled_by(quarters_a_day, quarter => not day.is_quiet_at(quarter))
}

pub spec fn keeps_quiet(day: Day, pins: Pins) -> Bool {
  every quarter in 0..quarters_a_day { not (pins[quarter] and day.is_quiet_at(quarter)) }
}

// No pin could be moved to a cheaper time.
pub spec fn takes_cheapest_first(day: Day, pins: Pins) -> Bool {
  every used in 0..quarters_a_day {
    every spare in 0..quarters_a_day {
      if pins[used] and not pins[spare] and not day.is_quiet_at(spare) {
        day.week_price(used) <= day.week_price(spare)
      }
    }
  }
}

// Sets `wanted` pins, or returns none if the quiet hours leave too few.
pub fn cheapest_pins(day: Day, wanted: Size) -> Pins? {
  claim (result is none) == (wanted > quarters_on(open_pins(day)))
  claim if result is some(pins) {
    quarters_on(pins) == wanted and keeps_quiet(day, pins) and takes_cheapest_first(day, pins)
  }

  cheapest_beside(day, no_pins(), wanted)
}

// Does the same for a second speed, once the first has `taken` the cheapest quarters.
pub fn cheapest_beside(day: Day, taken: Pins, wanted: Size) -> Pins? {
  proved require keeps_quiet(day, taken) and takes_cheapest_first(day, taken)
  claim (result is none) == (quarters_on(taken) + wanted > quarters_on(open_pins(day)))
  claim if result is some(pins) {
    quarters_on(pins) == wanted
      and are_apart(taken, pins)
      and keeps_quiet(day, pins)
      and takes_cheapest_first(day, joined(taken, pins))
  }

  starts = ties.starts_for(day, taken, wanted)
  var pins: Pins = no_pins(), used: Pins = taken
  for done in 0..wanted {
    invariant every quarter in 0..quarters_a_day {
      used[quarter] == (taken[quarter] or pins[quarter])
    }

    invariant are_apart(taken, pins) and keeps_quiet(day, used) and takes_cheapest_first(day, used)
    invariant quarters_on(pins) == done and quarters_on(used) == quarters_on(taken) + done

    proof room_is_left(day, used)

    chosen = ties.settle(day, used, pins, starts, try cheapest_spare(day, used))
    pins[chosen] = true
    used[chosen] = true
  }

  pins
}

pub type PriceTotal = Int where 0 <= it <= quarters_a_day * 7 * 5_000_000

pub spec fn lowest_total(day: Day, count: Size) -> Int {
  if cheapest_pins(day, count) is some(pins) { price_total(day, pins) } else { 0 }
}

pub spec fn are_lowest_totals(day: Day, totals: [PriceTotal]) -> Bool {
  totals.size == quarters_on(open_pins(day)) + 1
    and every count, total in totals { total == lowest_total(day, count) }
}

// Returns the lowest `price_total` for each number of pins, from none to all that may be set.
pub fn lowest_totals(day: Day) -> List<PriceTotal> {
  claim are_lowest_totals(day, result)
  claim never panics
  claim terminates

  // It makes no difference to a total which of two equal prices is taken, so ties aren't settled.
  var totals: List<PriceTotal> = [0], used: Pins = no_pins()
  while cheapest_spare(day, used) is some(chosen) {
    invariant totals.size == quarters_on(used) + 1
    invariant every count, total in totals { total == lowest_total(day, count) }
    decreases quarters_a_day - quarters_on(used)

    used[chosen] = true
    proof total_is_lowest(day, used)
    totals.push(price_total(day, used))
  }

  totals
}

// Returns the earliest of the cheapest quarters that aren't used or quiet.
pub fn cheapest_spare(day: Day, used: Pins) -> Quarter? {
  claim if result is some(chosen) { not used[chosen] and not day.is_quiet_at(chosen) }
  claim every other in 0..quarters_a_day {
    used[other]
      or day.is_quiet_at(other)
      or (result is some(chosen) and day.week_price(chosen) <= day.week_price(other))
  }

  var best: Quarter? = none
  for quarter in 0..quarters_a_day {
    if used[quarter] or day.is_quiet_at(quarter) { continue }
    if best is some(rival) and day.week_price(rival) <= day.week_price(quarter) { continue }
    best = quarter
  }

  best
}

// Adds up the price of each quarter that the pump runs in, over a week.
pub fn price_total(day: Day, pins: Pins) -> Int {
  claim result == price_until(day, pins, quarters_a_day)

  var total = 0
  for quarter in 0..quarters_a_day {
    if pins[quarter] { total += day.week_price(quarter) }
  }

  total
}

pub spec fn price_until(day: Day, pins: Pins, end: Int) -> Int {
  require 0 <= end <= quarters_a_day
  claim 0 <= result <= end * 7 * 5_000_000

  if end == 0 { return 0 }
  price_until(day, pins, end - 1) + if pins[end - 1] { day.week_price(end - 1) } else { 0 }
}

pub proof fn prices_add(day: Day, first: Pins, second: Pins, end: Int) {
  require are_apart(first, second) and 0 <= end <= quarters_a_day
  claim price_until(day, joined(first, second), end)
    == price_until(day, first, end) + price_until(day, second, end)

  if end > 0 { prices_add(day, first, second, end - 1) }
}

// No other timer that keeps the quiet hours, and runs for as long, has a lower total price.
pub proof fn nothing_is_cheaper(day: Day, ours: Pins, other: Pins) {
  require keeps_quiet(day, ours) and takes_cheapest_first(day, ours)
  require keeps_quiet(day, other) and quarters_on(other) >= quarters_on(ours)
  claim price_total(day, ours) <= price_total(day, other)

  compare_until(day, ours, other, dearest_until(day, ours, quarters_a_day), quarters_a_day)
}

pub proof fn no_total_is_lower(day: Day, count: Size, other: Pins) {
  require keeps_quiet(day, other) and count <= quarters_on(other)
  claim quarters_on(other) <= quarters_on(open_pins(day))
  claim lowest_total(day, count) <= price_total(day, other)

  if cheapest_pins(day, count) is some(ours) { nothing_is_cheaper(day, ours, other) }
}

pub proof fn total_is_lowest(day: Day, pins: Pins) {
  require keeps_quiet(day, pins) and takes_cheapest_first(day, pins)
  claim lowest_total(day, quarters_on(pins)) == price_total(day, pins)

  if cheapest_pins(day, quarters_on(pins)) is some(ours) { nothing_is_cheaper(day, pins, ours) }
}

// A timer has at most the open time, and has all of it if it leaves no quarter spare.
proof fn room_is_left(day: Day, used: Pins) {
  require keeps_quiet(day, used)
  claim quarters_on(used) <= quarters_on(open_pins(day))
  claim if every quarter in 0..quarters_a_day { used[quarter] or day.is_quiet_at(quarter) } {
    quarters_on(used) == quarters_on(open_pins(day))
  }
}

spec fn dearest_until(day: Day, pins: Pins, end: Int) -> Int {
  require 0 <= end <= quarters_a_day
  claim every quarter in 0..end {
    if pins[quarter] { day.week_price(quarter) <= result }
  }

  claim result == 0 or any quarter in 0..end { pins[quarter] and day.week_price(quarter) == result }

  if end == 0 { return 0 }
  max(dearest_until(day, pins, end - 1), if pins[end - 1] { day.week_price(end - 1) } else { 0 })
}

// Each pin that only we have costs at most `limit`, and each that only the other has costs at least
// that. So the other pays at least `limit` more for each pin that it has to spare.
proof fn compare_until(day: Day, ours: Pins, other: Pins, limit: Int, end: Int) {
  require 0 <= end <= quarters_a_day
  require every quarter in 0..quarters_a_day {
    if ours[quarter] {
      day.week_price(quarter) <= limit
    } else if other[quarter] {
      day.week_price(quarter) >= limit
    } else {
      true
    }
  }

  claim price_until(day, other, end) - price_until(day, ours, end)
    >= limit * (quarters_on(other[..end]) - quarters_on(ours[..end]))

  if end > 0 { compare_until(day, ours, other, limit, end - 1) }
}
