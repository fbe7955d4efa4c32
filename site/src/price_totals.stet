// Adds up the prices that a timer pays, and finds the least that each length of time could pay.
import ./day { Day, days_a_week, max_price, quarters_a_day }
import ./schedule { cheapest_pins, cheapest_spare, open_pins }
import ./schedule_proofs
import ./timer { Pins, no_pins, quarters_on }

// The most is that of running all week at the highest price.
pub type PriceTotal = Int where 0 <= it <= quarters_a_day * days_a_week * max_price

// Adds up the price of each quarter that the pump runs in, over a week.
pub fn price_total(day: Day, pins: Pins) -> Int {
  claim result == price_until(day, pins, quarters_a_day)

  var total = 0
  for quarter in 0..quarters_a_day {
    if pins[quarter] { total += day.week_price(quarter) }
  }

  total
}

pub spec fn price_until(day: Day, pins: Pins, end: Int) -> Int {
  require 0 <= end <= quarters_a_day

  // A quarter is paid for on seven days, at €5 or less, in millionths of a euro.
  claim 0 <= result <= end * 7 * 5_000_000

  if end == 0 { return 0 }
  price_until(day, pins, end - 1) + if pins[end - 1] { day.week_price(end - 1) } else { 0 }
}

pub spec fn lowest_total(day: Day, count: Size) -> Int {
  if cheapest_pins(day, count) is some(pins) { price_total(day, pins) } else { 0 }
}

pub spec fn are_lowest_totals(day: Day, totals: [PriceTotal]) -> Bool {
  totals.size == quarters_on(open_pins(day)) + 1
    and every count, total in totals { total == lowest_total(day, count) }
}

// Returns the lowest `price_total` for each number of pins, from none to all that may be set.
pub fn lowest_totals(day: Day) -> List<PriceTotal> {
  claim are_lowest_totals(day, result)
  claim never panics
  claim terminates

  // It makes no difference to a total which of two equal prices is taken, so ties aren't settled.
  var totals: List<PriceTotal> = [0], used: Pins = no_pins()
  while cheapest_spare(day, used) is some(chosen) {
    invariant totals.size == quarters_on(used) + 1
    invariant every count, total in totals { total == lowest_total(day, count) }
    decreases quarters_a_day - quarters_on(used)

    used[chosen] = true
    proof schedule_proofs.total_is_lowest(day, used)
    totals.push(price_total(day, used))
  }

  totals
}
