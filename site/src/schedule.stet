// Chooses the cheapest quarters of an hour to run in, outside the quiet hours.
import ./day { Day, Quarter, quarters_a_day }
import ./ties
import ./timer { Pins, are_apart, joined, no_pins, quarters_on }

// Returns the most that the pump may run.
pub fn open_pins(day: Day) -> Pins {
  claim every quarter in 0..quarters_a_day { result[quarter] == not day.is_quiet_at(quarter) }

  List.filled_by(quarters_a_day, quarter => not day.is_quiet_at(quarter))
}

pub spec fn keeps_quiet(day: Day, pins: Pins) -> Bool {
  every quarter in 0..quarters_a_day { not (pins[quarter] and day.is_quiet_at(quarter)) }
}

// No pin could be moved to a cheaper time.
pub spec fn takes_cheapest_first(day: Day, pins: Pins) -> Bool {
  every used in 0..quarters_a_day {
    every spare in 0..quarters_a_day {
      if pins[used] and not pins[spare] and not day.is_quiet_at(spare) {
        day.week_price(used) <= day.week_price(spare)
      }
    }
  }
}

// Sets `wanted` pins, or returns none if the quiet hours leave too few.
pub fn cheapest_pins(day: Day, wanted: Size) -> Pins? {
  claim (result is none) == (wanted > quarters_on(open_pins(day)))
  claim if result is some(pins) {
    quarters_on(pins) == wanted and keeps_quiet(day, pins) and takes_cheapest_first(day, pins)
  }

  cheapest_beside(day, no_pins(), wanted)
}

// Does the same for a second speed, once the first has `taken` the cheapest quarters.
pub fn cheapest_beside(day: Day, taken: Pins, wanted: Size) -> Pins? {
  proved require keeps_quiet(day, taken) and takes_cheapest_first(day, taken)
  claim (result is none) == (quarters_on(taken) + wanted > quarters_on(open_pins(day)))
  claim if result is some(pins) {
    quarters_on(pins) == wanted
      and are_apart(taken, pins)
      and keeps_quiet(day, pins)
      and takes_cheapest_first(day, joined(taken, pins))
  }

  starts = ties.starts_for(day, taken, wanted)
  var pins: Pins = no_pins(), used: Pins = taken
  for done in 0..wanted {
    invariant every quarter in 0..quarters_a_day {
      used[quarter] == (taken[quarter] or pins[quarter])
    }

    invariant are_apart(taken, pins) and keeps_quiet(day, used) and takes_cheapest_first(day, used)
    invariant quarters_on(pins) == done and quarters_on(used) == quarters_on(taken) + done

    chosen = ties.settle(day, used, pins, starts, try cheapest_spare(day, used))
    pins[chosen] = true
    used[chosen] = true
  }

  pins
}

// Returns the earliest of the cheapest quarters that aren't used or quiet.
pub fn cheapest_spare(day: Day, used: Pins) -> Quarter? {
  claim if result is some(chosen) { not used[chosen] and not day.is_quiet_at(chosen) }
  claim every other in 0..quarters_a_day {
    used[other]
      or day.is_quiet_at(other)
      or (result is some(chosen) and day.week_price(chosen) <= day.week_price(other))
  }

  var best: Quarter? = none
  for quarter in 0..quarters_a_day {
    if used[quarter] or day.is_quiet_at(quarter) { continue }
    if best is some(rival) and day.week_price(rival) <= day.week_price(quarter) { continue }
    best = quarter
  }

  best
}
