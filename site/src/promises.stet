// What the page promises about its suggestion, from the survey that goes in to the speed and the
// times that come out. Each of these is proved for every survey.
//
// They're worded with the survey's own fields and plain numbers, and not with the search's helpers
// or constants, so that a slip in one of those can't change a promise along with the code.
import ./advice { Survey, advise }
import ./duty { crossing, duty_at }
import ./form { Form }
import ./plan { Plan }
import ./plumbing { FilterState }
import ./pump { Rpm }
import ./reading { read_form }
import ./saving
import ./schedule
import ./setting { Setting }
import ./timer { Pins, runs }

// In this state of the filter, the day's water is moved and no equipment is starved.
spec fn serves_pool(survey: Survey, speed: Rpm, pins: Pins, state: FilterState) -> Bool {
  flow = crossing(survey.pump, survey.plumbing, speed, state)
  flow * pins.count(is_set => is_set) >= 4 * survey.liters
    and every device in survey.plumbing.devices {
      flow >= device.least_flow and pins.count(is_set => is_set) >= (device.quarters else 0)
    }
}

// This speed and timer keep all of the brief's rules.
pub spec fn would_do(survey: Survey, speed: Rpm, pins: Pins) -> Bool {
  serves_pool(survey, speed, pins, :clean)
    and serves_pool(survey, speed, pins, :dirty)
    and every quarter in 0..96 { not (pins[quarter] and survey.day.quiet[quarter / 4]) }
}

spec fn sure_flow(survey: Survey, speed: Rpm) -> Int {
  min(
    crossing(survey.pump, survey.plumbing, speed, :clean),
    crossing(survey.pump, survey.plumbing, speed, :dirty),
  )
}

// This is an hour's price on five weekdays and the two days of a weekend, added up.
spec fn price_in_week(survey: Survey, hour: Int) -> Int {
  require 0 <= hour < 24

  match survey.day.weekend_price {
    some(weekend) => 5 * survey.day.prices[hour] + 2 * weekend
    none => 7 * survey.day.prices[hour]
  }
}

spec fn prices_paid(survey: Survey, pins: Pins, end: Int) -> Int {
  require 0 <= end <= 96

  range_list(0, end)
    .sum(quarter => if pins[quarter] { price_in_week(survey, quarter / 4) } else { 0 })
}

// A week's cost is the power times the price of each quarter of an hour that the pump runs in.
pub spec fn cost_of(survey: Survey, speed: Rpm, pins: Pins) -> Int {
  duty_at(survey.pump, survey.plumbing, speed).watts * prices_paid(survey, pins, 96)
}

// The speed is one that the motor has, and with its timer it keeps every rule.
pub proof fn suggestion_does_the_job(survey: Survey) {
  claim if advise(survey).verdict is :suggest(best) {
    survey.speeds.has(best.fast.duty.speed)
      and would_do(survey, best.fast.duty.speed, best.fast.pins)
  }
}

// The daily volume that's shown is what the weaker of the two flows moves, rounded down to a liter.
// So it's never more than is really moved, and never less than the pool needs.
pub proof fn the_volume_shown_is_true(survey: Survey) {
  claim if advise(survey).verdict is :suggest(best) {
    best.daily_liters()
        == sure_flow(survey, best.fast.duty.speed) * best.fast.pins.count(is_set => is_set) / 4
      and best.daily_liters() >= survey.liters
      and best.fast.duty.sure_flow() == sure_flow(survey, best.fast.duty.speed)
  }
}

// Nobody is woken. That the same runs never overlap is claimed by `timer.runs`.
pub proof fn suggestion_keeps_quiet(survey: Survey, quarter: Int) {
  require 0 <= quarter < 96 and survey.day.quiet[quarter / 4]
  claim if advise(survey).verdict is :suggest(best) {
    every run in runs(best.fast.pins) { not run.covers(quarter) }
  }
}

// If any speed and timer would do the job, the pump isn't called too weak, and the suggestion costs
// no more than they would.
pub proof fn nothing_beats_the_suggestion(survey: Survey, speed: Rpm, pins: Pins) {
  require survey.speeds.has(speed) and would_do(survey, speed, pins)
  claim advise(survey).verdict is :suggest(best)
    and cost_of(survey, best.fast.duty.speed, best.fast.pins) <= cost_of(survey, speed, pins)

  setting.no_timer_is_cheaper(survey.job(), survey.duty_at(speed), pins)
  prices_agree(survey, pins, 96)
  if advise(survey).verdict is :suggest(best) { prices_agree(survey, best.fast.pins, 96) }
}

spec fn is_long_enough(survey: Survey, flow: Int, quarters: Int) -> Bool {
  flow * quarters >= 4 * survey.liters
    and every device in survey.plumbing.devices { quarters >= (device.quarters else 0) }
}

// When the pump is called too weak, the reason that's given is true of its full speed. She isn't
// asked to give up quiet hours if that would still leave some equipment short of flow.
pub proof fn the_reason_is_true(survey: Survey) {
  claim if advise(survey).verdict is :too_weak(reason) {
    flow = sure_flow(survey, survey.pump.top_speed)
    match reason {
      :no_flow => flow == 0
      :too_little_flow(given, needed) => given == flow
        and flow < needed
        and any device in survey.plumbing.devices { device.least_flow == needed }
        and every device in survey.plumbing.devices { device.least_flow <= needed }
      :too_little_water(liters) => liters == 24 * flow and liters < survey.liters
      :too_few_hours(needed, open, hours) => open
          == 4 * survey.day.quiet.count(is_quiet => not is_quiet)
        and open < needed <= 96
        and is_long_enough(survey, flow, needed)
        and not is_long_enough(survey, flow, needed - 1)
        and open + 4 * (hours - 1) < needed <= open + 4 * hours
        and every device in survey.plumbing.devices { device.least_flow <= flow }
    }
  }

  four_pins_an_hour(survey, 24)
}

// A bill is 30/7 of a week's cost, to the nearest cent. A cost counts watts, millionths of a euro
// for a kWh and quarters of an hour, so a cent is 1,000 * 10,000 * 4 of its units.
pub proof fn a_bill_is_thirty_days(survey: Survey, run_at: Setting) {
  require run_at.duty == duty_at(survey.pump, survey.plumbing, run_at.duty.speed)
  claim -7 * 20_000_000
    < saving.monthly_cents(Plan(run_at), survey.day) * 7 * 40_000_000
      - 30 * cost_of(survey, run_at.duty.speed, run_at.pins)
    <= 7 * 20_000_000
}

// She's told that her own setting falls short only if it breaks a rule, and always if it does.
pub proof fn a_habit_is_judged_fairly(survey: Survey, habit: Setting) {
  require habit.duty == duty_at(survey.pump, survey.plumbing, habit.duty.speed)
  claim saving.faults(habit, survey.job()).is_empty()
    == would_do(survey, habit.duty.speed, habit.pins)
}

// Taking the advice never raises the bill, unless the owner's own setting was breaking a rule.
pub proof fn a_sound_habit_never_loses(survey: Survey, habit: Setting) {
  require survey.speeds.has(habit.duty.speed) and habit.duty == survey.duty_at(habit.duty.speed)
  require would_do(survey, habit.duty.speed, habit.pins)
  claim advise(survey).verdict is :suggest(best)
    and saving.monthly_saving(Plan(habit), best, survey.day) >= 0

  setting.no_timer_is_cheaper(survey.job(), habit.duty, habit.pins)
}

// That holds for every form, since today's speed is always among those that are tried.
pub proof fn no_form_loses_by_the_advice(form: Form) {
  claim if read_form(form) returns :complete(survey, some(habit)) {
    if would_do(survey, habit.duty.speed, habit.pins) {
      advise(survey).verdict is :suggest(best)
        and saving.monthly_saving(Plan(habit), best, survey.day) >= 0
    }
  }

  if read_form(form) returns :complete(survey, some(habit)) {
    if would_do(survey, habit.duty.speed, habit.pins) { a_sound_habit_never_loses(survey, habit) }
  }
}

proof fn prices_agree(survey: Survey, pins: Pins, end: Int) {
  require 0 <= end <= 96
  claim schedule.price_until(survey.day, pins, end) == prices_paid(survey, pins, end)

  if end > 0 { prices_agree(survey, pins, end - 1) }
}

proof fn four_pins_an_hour(survey: Survey, end: Int) {
  require 0 <= end <= 24
  claim schedule.open_pins(survey.day)[..4 * end].count(is_set => is_set)
    == 4 * survey.day.quiet[..end].count(is_quiet => not is_quiet)

  if end > 0 { four_pins_an_hour(survey, end - 1) }
}
