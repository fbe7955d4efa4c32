// Tries every speed, and suggests the cheapest setting that does the job. If she asks, that's then
// kept on through its short stops.
import ./day { Day }
import ./duty { Duty, duty_at }
import ./pairing
import ./plan { Plan }
import ./plumbing { Plumbing }
import ./pump { Pump, Rpm }
import ./saving { monthly_saving }
import ./schedule
import ./setting { DailyLiters, Job, Outcome, Setting, does_job, try_duty }
import ./shortfall { Shortfall, shortfall_of }
import ./stops { run_through }
import ./timer { Pins }

// Everything that's known about the pool. `speeds` are those that the motor can be set to, from
// the slowest. If the timer `can_change_speed`, a day may have two of them.
pub data Survey {
  pump: Pump,
  speeds: List<Rpm>,
  can_change_speed: Bool = false,
  runs_through_stops: Bool = false,
  plumbing: Plumbing,
  liters: DailyLiters,
  day: Day,
} where speeds.has(pump.top_speed)

pub data Trial { duty: Duty, outcome: Outcome }

// A pump that's too weak has the shortfall of its full speed, since that has the best chance.
pub type Verdict = suggest(Plan) | too_weak(Shortfall)

// There's a trial for each speed by itself, and `best_alone` is the cheapest of those. It's run
// through short stops if the suggestion is, but the trials never are. `extra_cents` is what that
// adds to the suggestion's monthly bill, or none if it leaves the suggestion as it was.
pub data Advice {
  trials: List<Trial>,
  best_alone: Setting?,
  verdict: Verdict,
  extra_cents: Int? = none,
}

pub fn Advice.best(self) -> read Plan? {
  if @verdict is :suggest(best) { some(best) } else { none }
}

pub fn Survey.job(self) -> Job {
  Job { liters: @liters, devices: @plumbing.devices, day: @day }
}

pub fn Survey.duty_at(self, speed: Rpm) -> Duty { duty_at(@pump, @plumbing, speed) }

pub spec fn Survey.duties(self) -> [Duty] { @speeds.map(speed => @duty_at(speed)) }

// It has the flows and the power of a speed that she can set.
spec fn is_tried(survey: Survey, duty: Duty) -> Bool {
  survey.speeds.has(duty.speed) and duty == survey.duty_at(duty.speed)
}

// The plan does the job with speeds that were tried.
pub spec fn is_found_for(survey: Survey, plan: Plan) -> Bool {
  is_tried(survey, plan.fast.duty)
    and if plan.slow is some(slow) {
      is_tried(survey, slow.duty)
        and survey.can_change_speed
        and pairing.pair_does_job(survey.job(), survey.duties(), plan)
    } else {
      does_job(survey.job(), plan.fast.duty, plan.fast.pins)
    }
}

fn Survey.try_speed(self, speed: Rpm) -> Trial {
  duty = @duty_at(speed)
  Trial { duty, outcome: try_duty(@job(), duty) }
}

fn Survey.try_every_speed(self) -> List<Trial> {
  claim any trial in result { trial.outcome == try_duty(@job(), @duty_at(@pump.top_speed)) }
  claim result.map(trial => trial.duty) == @duties()
  claim never panics

  @speeds.map(speed => @try_speed(speed))
}

pub fn advise(survey: Survey) -> Advice {
  // Every survey gets a suggestion, or else a reason.
  claim never panics
  claim terminates
  claim if result.verdict is :suggest(best) { is_found_for(survey, best) }
  claim if result.best_alone is some(alone) { is_found_for(survey, Plan(alone)) }

  found = cheapest_advice(survey)

  // Both of the plans that may be suggested still do the job once they're longer.
  proof if found.verdict is :suggest(best) { longer_plan_is_found(survey, best) }
  proof if found.best_alone is some(alone) { longer_plan_is_found(survey, Plan(alone)) }
  if survey.runs_through_stops { run_advice_through_stops(found, survey.day) } else { found }
}

pub fn cheapest_advice(survey: Survey) -> Advice {
  claim never panics
  claim terminates
  claim if result.verdict is :suggest(best) { is_found_for(survey, best) }
  claim if result.best_alone is some(alone) { is_found_for(survey, Plan(alone)) }
  claim every speed in survey.speeds {
    if try_duty(survey.job(), survey.duty_at(speed)) is :works(other) {
      result.best_alone is some(alone)
        and alone.weekly_cost(survey.day) <= other.weekly_cost(survey.day)
    }
  }

  trials = survey.try_every_speed()
  best_alone = cheapest(trials, survey.day)
  pair = if survey.can_change_speed {
    pairing.cheapest_pair(survey.job(), trials.map(trial => trial.duty))
  } else {
    none
  }

  if cheaper_of(best_alone, pair, survey.day) is some(best) {
    return Advice { trials, best_alone, verdict: :suggest(best) }
  }

  // Full speed was among those that were tried, so it does fall short.
  shortfall = shortfall_of(survey.job(), survey.duty_at(survey.pump.top_speed)) else never
  Advice { trials, best_alone, verdict: :too_weak(shortfall) }
}

// This is what ticking "Run through short stops" does. Two speeds may no longer beat one, once both
// have been run through their stops.
fn run_advice_through_stops(found: Advice, day: Day) -> Advice {
  :suggest(before) = found.verdict else return found
  best_alone = found.best_alone.map(alone => run_through(Plan(alone), day).fast)
  best = cheaper_of(best_alone, run_through(before, day), day) else never
  extra_cents = if best == before { none } else { some(monthly_saving(best, before, day)) }
  Advice { trials: found.trials, best_alone, verdict: :suggest(best), extra_cents }
}

// A second speed has to save something, however little.
fn cheaper_of(alone: Setting?, pair: Plan?, day: Day) -> Plan? {
  one = alone else return pair
  if pair is some(two) and two.weekly_cost(day) < one.weekly_cost(day) { two } else { Plan(one) }
}

// Of two that cost the same, this takes the earlier, which is the slower and the quieter.
fn cheapest(trials: [Trial], day: Day) -> Setting? {
  claim if result is some(best) {
    any trial in trials { trial.outcome == :works(best) }
  }

  claim every trial in trials {
    if trial.outcome is :works(other) {
      result is some(best) and best.weekly_cost(day) <= other.weekly_cost(day)
    }
  }

  var found: Setting? = none
  for trial in trials {
    :works(setting) = trial.outcome else continue
    if found is some(rival) and rival.weekly_cost(day) <= setting.weekly_cost(day) { continue }
    found = setting
  }

  found
}

// Added time can't take water or hours away, and it's never quiet or already taken.
proof fn longer_plan_is_found(survey: Survey, plan: Plan) {
  require is_found_for(survey, plan)
  claim is_found_for(survey, run_through(plan, survey.day))

  longer = run_through(plan, survey.day)
  if plan.slow is some(slow) and longer.slow is some(longer_slow) {
    // Each speed moves at least as much as it did.
    prove longer.fast.flow_quarters() >= plan.fast.flow_quarters()
      and longer_slow.flow_quarters() >= slow.flow_quarters()
  }
}
