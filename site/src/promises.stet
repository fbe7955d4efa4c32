// What the page promises about its suggestion, from the survey that goes in to the speed and the
// times that come out. Each of these is proved for every survey.
import ./advice { Survey, advise }
import ./duty { crossing }
import ./plumbing { FilterState }
import ./pump { Rpm }
import ./saving
import ./schedule
import ./setting { Setting, does_job }
import ./timer { Pins, quarters_on, runs }

// The speed is one that the motor has. Whatever state the filter is in, the day's water is moved,
// and no equipment is starved.
pub proof fn suggestion_does_the_job(survey: Survey, state: FilterState) {
  claim if advise(survey).best is some(best) {
    flow = crossing(survey.pump, survey.plumbing, best.duty.speed, state)
    survey.speeds.has(best.duty.speed)
      and flow * quarters_on(best.pins) / 4 >= survey.liters
      and every device in survey.plumbing.devices { flow >= device.least_flow }
  }
}

// Nobody is woken. That the same runs never overlap is claimed by `timer.runs`.
pub proof fn suggestion_keeps_quiet(survey: Survey, quarter: Int) {
  require 0 <= quarter < 96 and survey.day.quiet[quarter / 4]
  claim if advise(survey).best is some(best) {
    every run in runs(best.pins) { not run.covers(quarter) }
  }
}

// If any speed and timer would do the job, the pump isn't called too weak, and the suggestion costs
// no more than they would.
pub proof fn nothing_beats_the_suggestion(survey: Survey, speed: Rpm, pins: Pins) {
  require survey.speeds.has(speed) and does_job(survey.job(), survey.duty_at(speed), pins)
  claim advise(survey).best is some(best)
    and best.daily_cost(survey.day)
      <= survey.duty_at(speed).watts * schedule.price_total(survey.day, pins)

  setting.no_timer_is_cheaper(survey.job(), survey.duty_at(speed), pins)
}

// Taking the advice never raises the bill, unless the owner's own setting was breaking a rule.
pub proof fn a_sound_habit_never_loses(survey: Survey, habit: Setting) {
  require survey.speeds.has(habit.duty.speed) and habit.duty == survey.duty_at(habit.duty.speed)
  require saving.faults(habit, survey.job()).is_empty()
  claim advise(survey).best is some(best) and saving.monthly_saving(habit, best, survey.day) >= 0

  nothing_beats_the_suggestion(survey, habit.duty.speed, habit.pins)
}
