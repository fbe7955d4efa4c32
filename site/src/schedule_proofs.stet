// Lemmas for the proof that taking the cheapest quarters first gives the lowest total price. None
// of this runs.
import ./day { Day, quarters_a_day }
import ./price_totals { lowest_total, price_total, price_until }
import ./schedule { cheapest_pins, keeps_quiet, open_pins, takes_cheapest_first }
import ./timer { Pins, are_apart, joined, quarters_on }

pub proof fn prices_add(day: Day, first: Pins, second: Pins, end: Int) {
  require are_apart(first, second) and 0 <= end <= quarters_a_day
  claim price_until(day, joined(first, second), end)
    == price_until(day, first, end) + price_until(day, second, end)

  if end > 0 { prices_add(day, first, second, end - 1) }
}

// No other timer that keeps the quiet hours, and runs for as long, has a lower total price.
pub proof fn nothing_is_cheaper(day: Day, ours: Pins, other: Pins) {
  require keeps_quiet(day, ours) and takes_cheapest_first(day, ours)
  require keeps_quiet(day, other) and quarters_on(other) >= quarters_on(ours)
  claim price_total(day, ours) <= price_total(day, other)

  compare_until(day, ours, other, dearest_until(day, ours, quarters_a_day), quarters_a_day)
}

pub proof fn no_total_is_lower(day: Day, count: Size, other: Pins) {
  require keeps_quiet(day, other) and count <= quarters_on(other)
  claim quarters_on(other) <= quarters_on(open_pins(day))
  claim lowest_total(day, count) <= price_total(day, other)

  if cheapest_pins(day, count) is some(ours) { nothing_is_cheaper(day, ours, other) }
}

pub proof fn total_is_lowest(day: Day, pins: Pins) {
  require keeps_quiet(day, pins) and takes_cheapest_first(day, pins)
  claim lowest_total(day, quarters_on(pins)) == price_total(day, pins)

  if cheapest_pins(day, quarters_on(pins)) is some(ours) { nothing_is_cheaper(day, pins, ours) }
}

spec fn dearest_until(day: Day, pins: Pins, end: Int) -> Int {
  require 0 <= end <= quarters_a_day
  claim every quarter in 0..end {
    if pins[quarter] { day.week_price(quarter) <= result }
  }

  claim result == 0 or any quarter in 0..end { pins[quarter] and day.week_price(quarter) == result }

  if end == 0 { return 0 }
  max(dearest_until(day, pins, end - 1), if pins[end - 1] { day.week_price(end - 1) } else { 0 })
}

// Each pin that only we have costs at most `limit`, and each that only the other has costs at least
// that. So the other pays at least `limit` more for each pin that it has to spare.
proof fn compare_until(day: Day, ours: Pins, other: Pins, limit: Int, end: Int) {
  require 0 <= end <= quarters_a_day
  require every quarter in 0..quarters_a_day {
    if ours[quarter] {
      day.week_price(quarter) <= limit
    } else if other[quarter] {
      day.week_price(quarter) >= limit
    } else {
      true
    }
  }

  claim price_until(day, other, end) - price_until(day, ours, end)
    >= limit * (quarters_on(other[..end]) - quarters_on(ours[..end]))

  if end > 0 { compare_until(day, ours, other, limit, end - 1) }
}
