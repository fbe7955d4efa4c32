// Keeps the pump on through a plan's short stops, so that it has fewer runs and fewer starts.
import ./day { Day, Quarter, quarters_a_day, quarters_an_hour }
import ./plan { Plan }
import ./pump { Rpm }
import ./schedule
import ./setting { Setting }
import ./timer { quarters_on }

const longest_short_stop = quarters_an_hour

// This only adds time. Runs that then touch at one speed are one run, as they are in any plan.
pub fn run_through(plan: Plan, day: Day) -> Plan {
  fast = lengthened(plan.fast, plan, day)
  slow = plan.slow else return Plan { fast }
  Plan { fast, slow: lengthened(slow, plan, day) }
}

fn lengthened(setting: Setting, plan: Plan, day: Day) -> Setting {
  claim result.duty == setting.duty
  claim every quarter in 0..quarters_a_day {
    result.pins[quarter]
      == (setting.pins[quarter] or speed_to_add(plan, day, quarter) == setting.duty.speed)
  }

  claim quarters_on(result.pins) >= quarters_on(setting.pins)
  claim result.weekly_cost(day) >= setting.weekly_cost(day)

  pins = List.filled_by(quarters_a_day, quarter => {
    setting.pins[quarter] or speed_to_add(plan, day, quarter) == setting.duty.speed
  })

  proof timer.fewer_pins(setting.pins, pins)
  proof schedule.fewer_pins_cost_less(day, setting.pins, pins, quarters_a_day)
  Setting { ..setting, pins }
}

// Returns none unless the quarter is in a short stop. A quiet hour is kept, however short that is.
fn speed_to_add(plan: Plan, day: Day, quarter: Quarter) -> Rpm? {
  if plan.is_on_at(quarter) or day.is_quiet_at(quarter) { return none }

  before = try nearest_run(plan, quarter, -1)
  after = try nearest_run(plan, quarter, 1)
  if before.gap + 1 + after.gap > longest_short_stop { return none }
  min(before.speed, after.speed)
}

// The pump is off for `gap` more quarters before this run is reached.
data Neighbor { gap: Int, speed: Rpm }

// Looks earlier or later, across midnight too, but no further than a short stop could reach.
fn nearest_run(plan: Plan, from: Quarter, direction: Int) -> Neighbor? {
  claim if result is some(found) {
    0 <= found.gap < 4
      and plan.speed_at((from + direction * (found.gap + 1)).floor_mod(96)) == found.speed
  }

  claim every steps in 1..=(result?.gap else 4) {
    plan.speed_at((from + direction * steps).floor_mod(96)) is none
  }

  for gap in 0..longest_short_stop {
    quarter = (from + direction * (gap + 1)).floor_mod(quarters_a_day)
    if plan.speed_at(quarter) is some(speed) { return Neighbor { gap, speed } }
  }

  none
}

// From anywhere in a short stop, the runs that are found are the two at its ends.
pub proof fn neighbors_are_found(plan: Plan, day: Day, last: Int, quarter: Quarter, next: Int) {
  require last < quarter < next <= last + 5 and not day.is_quiet_at(quarter)
  require every at in last + 1..next { plan.speed_at(at.floor_mod(96)) is none }
  claim if plan.speed_at(last.floor_mod(96)) is some(before)
      and plan.speed_at(next.floor_mod(96)) is some(after) {
    speed_to_add(plan, day, quarter) == min(before, after)
  }
}
