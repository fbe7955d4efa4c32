// Tries every speed, and suggests the cheapest setting that does the job.
import ./day { Day }
import ./duty { Duty, duty_at }
import ./plumbing { Plumbing }
import ./pump { Pump, Rpm }
import ./schedule
import ./setting { DailyLiters, Job, Outcome, Setting, does_job, try_duty }
import ./timer { Pins }

// Everything that's known about the pool. `speeds` are those that the motor can be set to.
pub data Survey { pump: Pump, speeds: List<Rpm>, plumbing: Plumbing, liters: DailyLiters, day: Day }

pub data Trial { duty: Duty, outcome: Outcome }

// There's a trial for each speed. `best` is none if the pump is too weak for the job.
pub data Advice { trials: List<Trial>, best: Setting? }

pub fn Survey.job(self) -> Job {
  Job { liters: @liters, least_flow: @plumbing.least_flow(), day: @day }
}

pub fn Survey.duty_at(self, speed: Rpm) -> Duty { duty_at(@pump, @plumbing, speed) }

fn Survey.try_speed(self, speed: Rpm) -> Trial {
  duty = @duty_at(speed)
  Trial { duty, outcome: try_duty(@job(), duty) }
}

pub fn advise(survey: Survey) -> Advice {
  trials = survey.speeds.map(speed => survey.try_speed(speed))
  best = cheapest(trials, survey.day)
  Advice { trials, best }
}

// Of two that cost the same, this takes the earlier, which is the slower and the quieter.
fn cheapest(trials: [Trial], day: Day) -> Setting? {
  claim if result is some(best) {
    any trial in trials { trial.outcome == :works(best) }
  }

  claim every trial in trials {
    if trial.outcome is :works(other) {
      result is some(best) and best.daily_cost(day) <= other.daily_cost(day)
    }
  }

  var found: Setting? = none
  for trial in trials {
    :works(setting) = trial.outcome else continue
    if found is some(rival) and rival.daily_cost(day) <= setting.daily_cost(day) { continue }
    found = setting
  }

  found
}
