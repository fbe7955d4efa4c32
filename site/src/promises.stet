// What the page promises about its suggestion, from the survey that goes in to the speeds and the
// times that come out. Each of these is proved for every survey.
//
// They're worded with the survey's own fields and plain numbers, and not with the search's helpers
// or constants, so that a slip in one of those can't change a promise along with the code.
import ./advice { Survey, advise }
import ./duty { crossing, duty_at }
import ./form { Form }
import ./pairing
import ./plan { Plan }
import ./plumbing { Device, FilterState }
import ./price_totals
import ./pump { Rpm }
import ./reading { read_form }
import ./saving
import ./schedule
import ./setting { Setting }
import ./stops { run_through }
import ./timer { Pins }
import ./water { Flow }

// Of a setting, these read only the speed and the pins. Its flows and its power are worked out
// anew.
spec fn flow_of(survey: Survey, setting: Setting, state: FilterState) -> Int {
  crossing(survey.pump, survey.plumbing, setting.duty.speed, state)
}

spec fn time_of(setting: Setting) -> Int { setting.pins.count(is_set => is_set) }

spec fn settings_of(plan: Plan) -> [Setting] {
  if plan.slow is some(slow) { [plan.fast, slow] } else { [plan.fast] }
}

// The speeds are the motor's. There are two only if the timer can change speed, and then each runs
// for some time and moves water.
pub spec fn is_allowed(survey: Survey, plan: Plan) -> Bool {
  survey.speeds.has(plan.fast.duty.speed)
    and if plan.slow is some(slow) {
      survey.can_change_speed
        and survey.speeds.has(slow.duty.speed)
        and slow.duty.speed < plan.fast.duty.speed
        and every setting in settings_of(plan) {
          time_of(setting) > 0 and sure_flow(survey, setting.duty.speed) > 0
        }
    } else {
      true
    }
}

// This is four times the liters that a speed moves in a day, since its time is in quarters.
spec fn water_of(survey: Survey, speed: Setting?, state: FilterState) -> Int {
  setting = speed else return 0
  flow_of(survey, setting, state) * time_of(setting)
}

spec fn time_feeding(survey: Survey, speed: Setting?, device: Device, state: FilterState) -> Int {
  setting = speed else return 0
  if flow_of(survey, setting, state) >= device.least_flow { time_of(setting) } else { 0 }
}

// It has its flow for its hours, or if it has none, whenever the pump runs.
spec fn is_fed(survey: Survey, plan: Plan, device: Device, state: FilterState) -> Bool {
  match device.quarters {
    some(needed) => time_feeding(survey, plan.fast, device, state)
        + time_feeding(survey, plan.slow, device, state)
      >= needed
    none => every setting in settings_of(plan) {
      flow_of(survey, setting, state) >= device.least_flow
    }
  }
}

// In this state of the filter, the day's water is moved and no equipment is starved.
spec fn serves_pool(survey: Survey, plan: Plan, state: FilterState) -> Bool {
  water_of(survey, plan.fast, state) + water_of(survey, plan.slow, state) >= 4 * survey.liters
    and every device in survey.plumbing.devices { is_fed(survey, plan, device, state) }
}

// These speeds and timers keep all of the brief's rules. No quarter is quiet, or scheduled twice.
pub spec fn would_do(survey: Survey, plan: Plan) -> Bool {
  serves_pool(survey, plan, :clean)
    and serves_pool(survey, plan, :dirty)
    and every quarter in 0..96 {
      settings_of(plan).count(setting => setting.pins[quarter])
        <= if survey.day.quiet[quarter / 4] { 0 } else { 1 }
    }
}

spec fn sure_flow(survey: Survey, speed: Rpm) -> Int {
  min(
    crossing(survey.pump, survey.plumbing, speed, :clean),
    crossing(survey.pump, survey.plumbing, speed, :dirty),
  )
}

spec fn sure_water(survey: Survey, speed: Setting?) -> Int {
  min(water_of(survey, speed, :clean), water_of(survey, speed, :dirty))
}

// This is an hour's price on five weekdays and the two days of a weekend, added up.
spec fn price_in_week(survey: Survey, hour: Int) -> Int {
  require 0 <= hour < 24

  match survey.day.weekend_price {
    some(weekend) => 5 * survey.day.prices[hour] + 2 * weekend
    none => 7 * survey.day.prices[hour]
  }
}

spec fn prices_paid(survey: Survey, pins: Pins, end: Int) -> Int {
  require 0 <= end <= 96

  range_list(0, end)
    .sum(quarter => if pins[quarter] { price_in_week(survey, quarter / 4) } else { 0 })
}

// A week's cost is the power times the price of each quarter of an hour that the pump runs in.
pub spec fn cost_of(survey: Survey, plan: Plan) -> Int {
  settings_of(plan).sum(setting => {
    duty_at(survey.pump, survey.plumbing, setting.duty.speed).watts
      * prices_paid(survey, setting.pins, 96)
  })
}

// The speeds are ones that she can set, and with their timers they keep every rule.
pub proof fn suggestion_does_the_job(survey: Survey) {
  claim if advise(survey).verdict is :suggest(best) {
    is_allowed(survey, best) and would_do(survey, best)
  }

  if advise(survey).verdict is :suggest(best) { found_plan_would_do(survey, best) }
}

// The daily volume that's shown is what the weaker of each speed's two flows moves, rounded down to
// a liter. So it's never more than is really moved, and never less than the pool needs.
pub proof fn the_volume_shown_is_true(survey: Survey) {
  claim if advise(survey).verdict is :suggest(best) {
    best.daily_liters() == (sure_water(survey, best.fast) + sure_water(survey, best.slow)) / 4
      and best.daily_liters() >= survey.liters
      and every setting in settings_of(best) {
        setting.duty.sure_flow() == sure_flow(survey, setting.duty.speed)
      }
  }

  if advise(survey).verdict is :suggest(best) { found_volume_is_true(survey, best) }
}

// The time that a piece of equipment is said to get is the time that it has its flow, clean or
// dirty. It's never less than the piece needs.
pub proof fn the_hours_shown_are_true(survey: Survey, device: Device) {
  claim if advise(survey).verdict is :suggest(best) {
    best.quarters_feeding(device) == settings_of(best).sum(setting => {
      if sure_flow(survey, setting.duty.speed) >= device.least_flow { time_of(setting) } else { 0 }
    })
      and every hers in survey.plumbing.devices {
        best.quarters_feeding(hers) >= (hers.quarters else 0)
      }
  }
}

// Nobody is woken.
pub proof fn suggestion_keeps_quiet(survey: Survey, quarter: Int) {
  require 0 <= quarter < 96 and survey.day.quiet[quarter / 4]
  claim if advise(survey).verdict is :suggest(best) {
    every program in best.programs() { not program.run.covers(quarter) }
  }
}

// The timer is never given two things to do at once. That its runs cover just the pins of their
// speeds is claimed by `Plan.programs`.
pub proof fn no_runs_overlap(survey: Survey, quarter: Int) {
  require 0 <= quarter < 96
  claim if advise(survey).verdict is :suggest(best) {
    best.programs().count(program => program.run.covers(quarter)) <= 1
  }
}

// Two speeds are added up by the lower of each one's flows. That loses nothing so long as dirt
// never adds flow, which is only tested.
pub spec fn dirt_adds_no_flow(survey: Survey, plan: Plan) -> Bool {
  every setting in settings_of(plan) {
    flow_of(survey, setting, :dirty) <= flow_of(survey, setting, :clean)
  }
}

// If any speeds and timers would do the job, the pump isn't called too weak, and the suggestion
// costs no more than they would. `the_stops_box_lengthens_the_suggestion` says what "Run through
// short stops" then changes.
pub proof fn nothing_beats_the_suggestion(survey: Survey, other: Plan) {
  require not survey.runs_through_stops
  require is_allowed(survey, other) and would_do(survey, other)
  require other.slow is none or dirt_adds_no_flow(survey, other)
  claim advise(survey).verdict is :suggest(best) and cost_of(survey, best) <= cost_of(survey, other)

  if other.slow is none {
    setting.no_timer_is_cheaper(
      survey.job(),
      survey.duty_at(other.fast.duty.speed),
      other.fast.pins,
    )
  } else {
    pair_is_tried(survey, other)
    pairing.no_pair_is_cheaper(survey.job(), survey.duties(), worked_out(survey, other))
  }

  costs_agree(survey, worked_out(survey, other))
  if advise(survey).verdict is :suggest(best) { costs_agree(survey, best) }
}

// The one speed that the suggestion is compared with does the job, and no other does it for less.
pub proof fn no_speed_beats_the_best_alone(survey: Survey, other: Setting) {
  require not survey.runs_through_stops
  require is_allowed(survey, Plan(other)) and would_do(survey, Plan(other))
  claim advise(survey).best_alone is some(alone)
    and is_allowed(survey, Plan(alone))
    and would_do(survey, Plan(alone))
    and cost_of(survey, Plan(alone)) <= cost_of(survey, Plan(other))

  setting.no_timer_is_cheaper(survey.job(), survey.duty_at(other.duty.speed), other.pins)
  costs_agree(survey, worked_out(survey, Plan(other)))
  if advise(survey).best_alone is some(alone) {
    found_plan_would_do(survey, Plan(alone))
    costs_agree(survey, Plan(alone))
  }
}

// She isn't told to change speed for nothing.
pub proof fn a_second_speed_saves(survey: Survey) {
  claim if advise(survey).verdict is :suggest(best)
      and best.slow is not none
      and advise(survey).best_alone is some(alone) {
    cost_of(survey, best) < cost_of(survey, Plan(alone))
      and saving.monthly_saving(Plan(alone), best, survey.day) >= 0
  }

  if advise(survey).verdict is :suggest(best) { costs_agree(survey, best) }
  if advise(survey).best_alone is some(alone) { costs_agree(survey, Plan(alone)) }
}

// This is 0 while the pump is off. The quarter may be in the day before, or in the day after.
spec fn speed_in(plan: Plan, quarter: Int) -> Int {
  at = quarter.floor_mod(96)
  if plan.fast.pins[at] { return plan.fast.duty.speed }
  if plan.slow is some(slow) and slow.pins[at] { slow.duty.speed } else { 0 }
}

// The pump runs in the quarters `last` and `next`, and is off for an hour or less between them.
spec fn is_short_stop(plan: Plan, last: Int, next: Int) -> Bool {
  next - last - 1 <= 4
    and speed_in(plan, last) > 0
    and speed_in(plan, next) > 0
    and every quarter in last + 1..next { speed_in(plan, quarter) == 0 }
}

spec fn is_in_short_stop(plan: Plan, quarter: Int) -> Bool {
  any back in 1..=4 {
    any ahead in 1..=4 { is_short_stop(plan, quarter - back, quarter + ahead) }
  }
}

// A short stop gets the slower of the speeds on either side, unless it's a quiet hour.
pub proof fn a_short_stop_is_filled(
  survey: Survey,
  plan: Plan,
  last: Int,
  quarter: Int,
  next: Int,
) {
  require 0 <= quarter < 96 and not survey.day.quiet[quarter / 4]
  require last < quarter < next and is_short_stop(plan, last, next)
  claim speed_in(run_through(plan, survey.day), quarter)
    == min(speed_in(plan, last), speed_in(plan, next))

  prove every at in last + 1..next { plan.speed_at(at.floor_mod(96)) is none }
  prove plan.speed_at(last.floor_mod(96)) == speed_in(plan, last)
}

// Nothing is shortened or moved, and no other time is added.
pub proof fn nothing_else_changes(survey: Survey, plan: Plan, quarter: Int) {
  require 0 <= quarter < 96
  require survey.day.quiet[quarter / 4] or not is_in_short_stop(plan, quarter)
  claim speed_in(run_through(plan, survey.day), quarter) == speed_in(plan, quarter)
}

// This is the same survey, with "Run through short stops" off.
spec fn with_stops_box_off(survey: Survey) -> Survey {
  Survey { ..survey, runs_through_stops: false }
}

// With "Run through short stops" on, the setting is chosen as with it off, and then run through its
// stops. So is the best single speed, which takes the place of two if it then costs no more.
pub proof fn the_stops_box_lengthens_the_suggestion(survey: Survey) {
  require survey.runs_through_stops

  spec (on, off) = (advise(survey), advise(with_stops_box_off(survey)))
  claim on.trials == off.trials
  claim if off.verdict is :suggest(before) {
    longer = run_through(before, survey.day)
    if before.slow is not none and off.best_alone is some(alone) {
      one = run_through(Plan(alone), survey.day)
      on.best_alone == one.fast
        and is_allowed(survey, one)
        and would_do(survey, one)
        and on.verdict
          == :suggest(if cost_of(survey, one) <= cost_of(survey, longer) { one } else { longer })
    } else {
      on.verdict == :suggest(longer)
    }
  } else {
    on.verdict == off.verdict
  }

  search_ignores_the_stops_box(survey)
  if off.verdict is :suggest(before) { costs_agree(survey, run_through(before, survey.day)) }
  if on.best_alone is some(alone) {
    found_plan_would_do(survey, Plan(alone))
    costs_agree(survey, Plan(alone))
  }
}

// She's told of an extra cost just when the stops box changes the suggestion. It's the difference
// between the two bills, and is never negative.
pub proof fn the_extra_cost_is_true(survey: Survey) {
  spec (on, off) = (advise(survey), advise(with_stops_box_off(survey)))
  claim (on.extra_cents is none) == (on.verdict == off.verdict)
  claim if on.extra_cents is some(extra) {
    survey.runs_through_stops
      and on.verdict is :suggest(best)
      and off.verdict is :suggest(before)
      and extra == saving.monthly_cents(best, survey.day) - saving.monthly_cents(before, survey.day)
      and extra >= 0
  }
}

spec fn is_long_enough(survey: Survey, flow: Int, quarters: Int) -> Bool {
  flow * quarters >= 4 * survey.liters
    and every device in survey.plumbing.devices { quarters >= (device.quarters else 0) }
}

// When the pump is called too weak, the reason that's given is true of its full speed. She isn't
// asked to give up quiet hours if that would still leave some equipment short of flow.
pub proof fn the_reason_is_true(survey: Survey) {
  claim if advise(survey).verdict is :too_weak(reason) {
    flow = sure_flow(survey, survey.pump.top_speed)
    match reason {
      :no_flow => flow == 0
      :too_little_flow(given, needed) => given == flow
        and flow < needed
        and any device in survey.plumbing.devices { device.least_flow == needed }
        and every device in survey.plumbing.devices { device.least_flow <= needed }
      :too_little_water(liters) => liters == 24 * flow and liters < survey.liters
      :too_many_quiet_hours(time) => time.open
          == 4 * survey.day.quiet.count(is_quiet => not is_quiet)
        and flow * (time.for_water - 1) < 4 * survey.liters <= flow * time.for_water
        and time.open < time.open + 4 * time.hours_to_give_up <= 96
        and is_long_enough(survey, flow, time.open + 4 * time.hours_to_give_up)
        and not is_long_enough(survey, flow, time.open + 4 * (time.hours_to_give_up - 1))
        and every device in survey.plumbing.devices { device.least_flow <= flow }
    }
  }

  four_pins_an_hour(survey, 24)
  if advise(survey).verdict is :too_weak(:too_many_quiet_hours(time)) {
    flow = sure_flow(survey, survey.pump.top_speed)

    // That many hours are enough.
    enough_time_agrees(survey, flow, time.open + 4 * time.hours_to_give_up)

    // One fewer isn't.
    enough_time_agrees(survey, flow, time.open + 4 * (time.hours_to_give_up - 1))
  }
}

// A bill is 30/7 of a week's cost, to the nearest cent. A cost counts watts, millionths of a euro
// for a kWh and quarters of an hour, so a cent is 1,000 * 10,000 * 4 of its units.
pub proof fn a_bill_is_thirty_days(survey: Survey, plan: Plan) {
  require every setting in settings_of(plan) {
    setting.duty == duty_at(survey.pump, survey.plumbing, setting.duty.speed)
  }

  claim -7 * 20_000_000
    < saving.monthly_cents(plan, survey.day) * 7 * 40_000_000 - 30 * cost_of(survey, plan)
    <= 7 * 20_000_000

  costs_agree(survey, plan)
}

// She's told that her own setting falls short only if it breaks a rule, and always if it does.
pub proof fn a_habit_is_judged_fairly(survey: Survey, habit: Setting) {
  require habit.duty == duty_at(survey.pump, survey.plumbing, habit.duty.speed)
  claim saving.faults(habit, survey.job()).is_empty() == would_do(survey, Plan(habit))
}

// Taking the advice never raises the bill, unless the owner's own setting was breaking a rule, or
// by at most what she's told that it costs to run through short stops.
pub proof fn a_sound_habit_never_loses(survey: Survey, habit: Setting) {
  require survey.speeds.has(habit.duty.speed) and habit.duty == survey.duty_at(habit.duty.speed)
  require would_do(survey, Plan(habit))
  claim advise(survey).verdict is :suggest(best)
    and saving.monthly_saving(Plan(habit), best, survey.day) >= -(advise(survey).extra_cents else 0)

  setting.no_timer_is_cheaper(survey.job(), habit.duty, habit.pins)
}

// That holds for every form, since today's speed is always among those that are tried.
pub proof fn no_form_loses_by_the_advice(form: Form) {
  claim if read_form(form) returns :complete(survey, some(habit)) {
    if would_do(survey, Plan(habit)) {
      advise(survey).verdict is :suggest(best)
        and saving.monthly_saving(Plan(habit), best, survey.day)
          >= -(advise(survey).extra_cents else 0)
    }
  }

  if read_form(form) returns :complete(survey, some(habit)) {
    if would_do(survey, Plan(habit)) { a_sound_habit_never_loses(survey, habit) }
  }
}

// This is the same plan, with the flows and the power that its speeds really have.
spec fn worked_out(survey: Survey, plan: Plan) -> Plan {
  fast = Setting { ..plan.fast, duty: survey.duty_at(plan.fast.duty.speed) }
  slow = plan.slow else return Plan { fast }
  Plan { fast, slow: Setting { ..slow, duty: survey.duty_at(slow.duty.speed) } }
}

proof fn search_ignores_the_stops_box(survey: Survey) {
  claim advice.cheapest_advice(survey) == advise(with_stops_box_off(survey))
}

proof fn found_plan_would_do(survey: Survey, plan: Plan) {
  require advice.is_found_for(survey, plan)
  claim is_allowed(survey, plan) and would_do(survey, plan)

  flows_agree(survey, plan.fast)
  if plan.slow is some(slow) { flows_agree(survey, slow) }
  prove every device in survey.plumbing.devices {
    is_fed(survey, plan, device, :clean) and is_fed(survey, plan, device, :dirty)
  }
}

proof fn found_volume_is_true(survey: Survey, plan: Plan) {
  require advice.is_found_for(survey, plan)
  claim plan.daily_liters() == (sure_water(survey, plan.fast) + sure_water(survey, plan.slow)) / 4
  claim plan.daily_liters() >= survey.liters
  claim every setting in settings_of(plan) {
    setting.duty.sure_flow() == sure_flow(survey, setting.duty.speed)
  }

  flows_agree(survey, plan.fast)
  if plan.slow is some(slow) { flows_agree(survey, slow) }
}

proof fn flows_agree(survey: Survey, setting: Setting) {
  require setting.duty == survey.duty_at(setting.duty.speed)
  claim setting.duty.clean_flow == flow_of(survey, setting, :clean)
  claim setting.duty.dirty_flow == flow_of(survey, setting, :dirty)
  claim setting.duty.sure_flow() * timer.quarters_on(setting.pins) == sure_water(survey, setting)
}

proof fn pair_is_tried(survey: Survey, plan: Plan) {
  require plan.slow is not none and is_allowed(survey, plan) and would_do(survey, plan)
  require dirt_adds_no_flow(survey, plan)
  claim pairing.pair_does_job(survey.job(), survey.duties(), worked_out(survey, plan))

  real = worked_out(survey, plan)
  if real.slow is some(slow) {
    flows_agree(survey, real.fast)
    flows_agree(survey, slow)
    prove real.fast.duty.sure_flow() == flow_of(survey, plan.fast, :dirty)
    prove real.fast.duty.sure_flow() * timer.quarters_on(real.fast.pins)
      == water_of(survey, plan.fast, :dirty)
    prove slow.duty.sure_flow() * timer.quarters_on(slow.pins)
      == water_of(survey, plan.slow, :dirty)
  }
}

proof fn costs_agree(survey: Survey, plan: Plan) {
  require plan == worked_out(survey, plan)
  claim plan.weekly_cost(survey.day) == cost_of(survey, plan)

  prices_agree(survey, plan.fast.pins, 96)
  if plan.slow is some(slow) { prices_agree(survey, slow.pins, 96) }
}

proof fn prices_agree(survey: Survey, pins: Pins, end: Int) {
  require 0 <= end <= 96
  claim price_totals.price_until(survey.day, pins, end) == prices_paid(survey, pins, end)

  if end > 0 { prices_agree(survey, pins, end - 1) }
}

proof fn enough_time_agrees(survey: Survey, flow: Flow, quarters: Int) {
  require flow > 0
  claim is_long_enough(survey, flow, quarters)
    == (quarters >= survey.job().quarters_to_move(flow)
      and quarters >= plumbing.least_quarters_for(survey.plumbing.devices))
}

proof fn four_pins_an_hour(survey: Survey, end: Int) {
  require 0 <= end <= 24
  claim schedule.open_pins(survey.day)[..4 * end].count(is_set => is_set)
    == 4 * survey.day.quiet[..end].count(is_quiet => not is_quiet)

  if end > 0 { four_pins_an_hour(survey, end - 1) }
}
