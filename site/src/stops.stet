// Keeps the pump on through a plan's short stops, so that it has fewer runs and fewer starts.
import ./day { Day, Quarter, quarters_a_day, quarters_an_hour }
import ./plan { Plan }
import ./pump { Rpm }
import ./setting { Setting }
import ./timer { quarters_on }

const longest_short_stop = quarters_an_hour

// This only adds time. Runs that then touch at one speed are one run, as they are in any plan.
pub fn run_through(plan: Plan, day: Day) -> Plan {
  fast = lengthened(plan.fast, plan, day)
  slow = plan.slow else return Plan { fast }
  Plan { fast, slow: lengthened(slow, plan, day) }
}

fn lengthened(setting: Setting, plan: Plan, day: Day) -> Setting {
  claim result.duty == setting.duty
  claim every quarter in 0..quarters_a_day {
    result.pins[quarter]
      == (setting.pins[quarter] or speed_to_add(plan, day, quarter) == setting.duty.speed)
  }

  claim quarters_on(result.pins) >= quarters_on(setting.pins)
  claim result.weekly_cost(day) >= setting.weekly_cost(day)

  pins = List.filled_by(quarters_a_day, quarter => {
    setting.pins[quarter] or speed_to_add(plan, day, quarter) == setting.duty.speed
  })

  Setting { ..setting, pins }
}

// Returns none unless the quarter is in a short stop. A quiet hour is kept, however short that is.
fn speed_to_add(plan: Plan, day: Day, quarter: Quarter) -> Rpm? {
  if plan.is_on_at(quarter) or day.is_quiet_at(quarter) { return none }

  before = try nearest_run(plan, quarter, -1)
  after = try nearest_run(plan, quarter, 1)
  if before.gap + 1 + after.gap > longest_short_stop { return none }
  min(before.speed, after.speed)
}

// The pump is off for `gap` more quarters before this run is reached.
data Neighbor { gap: Int, speed: Rpm }

// Looks earlier or later, across midnight too, but no further than a short stop could reach.
fn nearest_run(plan: Plan, from: Quarter, direction: Int) -> Neighbor? {
  claim if result is some(found) {
    0 <= found.gap < 4
      and plan.speed_at((from + direction * (found.gap + 1)).floor_mod(96)) == found.speed
  }

  claim every steps in 1..=(result?.gap else 4) {
    plan.speed_at((from + direction * steps).floor_mod(96)) is none
  }

  for gap in 0..longest_short_stop {
    quarter = (from + direction * (gap + 1)).floor_mod(quarters_a_day)
    if plan.speed_at(quarter) is some(speed) { return Neighbor { gap, speed } }
  }

  none
}
