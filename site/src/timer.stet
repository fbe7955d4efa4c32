// A day's timer, both as the pins on a mechanical dial and as the times to switch on and off.
import ./day { Quarter, hours_a_day, quarters_a_day, quarters_an_hour }

// There's a pin for each quarter of an hour from midnight, and the pump runs where one is set.
pub type Pins = List<Bool> where it.size == quarters_a_day

pub fn no_pins() -> Pins { List.filled(quarters_a_day, false) }

pub fn pins_for_hours(hours: [Bool]) -> Pins {
  require hours.size == hours_a_day

  List.filled_by(quarters_a_day, quarter => hours[quarter / quarters_an_hour])
}

pub fn quarters_on(pins: [Bool]) -> Int { pins.count(is_set => is_set) }

pub spec fn are_apart(first: Pins, second: Pins) -> Bool {
  every quarter in 0..quarters_a_day { not (first[quarter] and second[quarter]) }
}

pub fn joined(first: Pins, second: Pins) -> Pins {
  claim every quarter in 0..quarters_a_day {
    result[quarter] == (first[quarter] or second[quarter])
  }

  List.filled_by(quarters_a_day, quarter => first[quarter] or second[quarter])
}

pub proof fn counts_add(first: Pins, second: Pins, end: Int) {
  require are_apart(first, second) and 0 <= end <= quarters_a_day
  claim quarters_on(joined(first, second)[..end])
    == quarters_on(first[..end]) + quarters_on(second[..end])

  if end > 0 { counts_add(first, second, end - 1) }
}

pub proof fn fewer_pins(part: [Bool], whole: [Bool]) {
  require part.size == whole.size
    and every quarter in 0..part.size { whole[quarter] or not part[quarter] }
  claim quarters_on(part) <= quarters_on(whole)

  if part.size > 0 { fewer_pins(part[..part.size - 1], whole[..whole.size - 1]) }
}

// The pump starts at the beginning of the quarter `start`, and stops at the beginning of `stop`.
// If `stop` isn't the later of the two, the run goes on past midnight.
pub data Run { start: Quarter, stop: Int } where 0 < stop <= quarters_a_day

pub fn Run.covers(self, quarter: Int) -> Bool {
  if @start < @stop { @start <= quarter < @stop } else { quarter >= @start or quarter < @stop }
}

// Returns the times to give a timer, in the order that they start.
pub fn runs(pins: Pins) -> List<Run> {
  // The runs cover just the pins that are set, and cover none of them twice.
  claim every quarter in 0..quarters_a_day {
    pins[quarter] == result.any(run => run.covers(quarter))
  }

  claim every later in 0..result.size {
    every earlier in 0..later {
      every quarter in 0..quarters_a_day {
        not (result[earlier].covers(quarter) and result[later].covers(quarter))
      }
    }
  }

  var found = runs_within_day(pins)
  if found.size >= 2 and found[0].start == 0 and found[found.size - 1].stop == quarters_a_day {
    morning = found.remove(0)
    found[found.size - 1].stop = morning.stop
  }

  found
}

fn runs_within_day(pins: Pins) -> List<Run> {
  claim every run in result { run.start < run.stop }
  claim every later in 0..result.size {
    every earlier in 0..later { result[earlier].stop < result[later].start }
  }

  claim every quarter in 0..quarters_a_day {
    pins[quarter] == result.any(run => run.covers(quarter))
  }

  var found = List<Run>()
  for quarter in 0..quarters_a_day {
    if not pins[quarter] { continue }
    if found.size > 0 and found[found.size - 1].stop == quarter {
      found[found.size - 1].stop = quarter + 1
    } else {
      found.push(Run { start: quarter, stop: quarter + 1 })
    }
  }

  found
}
