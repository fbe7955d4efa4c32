// What a setting comes to over a month, and what's saved by changing to another.
import ./day { DailyQuarters, Day, days_a_week, quarters_an_hour }
import ./plan { Plan }
import ./schedule
import ./setting { Job, Setting, cost_units_a_euro, does_job }
import ./timer { quarters_on }

pub const days_a_month = 30

const cost_units_a_cent = cost_units_a_euro / 100

// A month is 30/7 weeks. Nothing is divided until the end, so only the finished bill is rounded.
pub fn monthly_cents(plan: Plan, day: Day) -> Int {
  divisor = days_a_week * cost_units_a_cent
  (plan.weekly_cost(day) * days_a_month + divisor / 2) / divisor
}

pub fn monthly_watt_hours(plan: Plan) -> Int {
  plan.watt_quarters() * days_a_month / quarters_an_hour
}

// Each bill is rounded first, so that the three figures on the page add up.
pub fn monthly_saving(before: Plan, after: Plan, day: Day) -> Int {
  claim monthly_cents(after, day) + result == monthly_cents(before, day)

  monthly_cents(before, day) - monthly_cents(after, day)
}

// `too_little_flow` is for equipment that has no hours. `too_few_hours` has a device's position,
// and the quarters of an hour that it needs.
pub type Fault =
  | too_little_water
  | too_little_flow
  | too_few_hours(at: Size, needed: DailyQuarters)
  | breaks_quiet

// Returns the rules that the owner's own setting breaks, which may be why it costs less than ours.
pub fn faults(setting: Setting, job: Job) -> List<Fault> {
  spec flow = min(setting.duty.clean_flow, setting.duty.dirty_flow)
  claim result.is_empty() == does_job(job, setting.duty, setting.pins)
  claim result.has(:too_little_flow)
    == any device in job.devices { device.quarters is none and flow < device.least_flow }
  claim every at: Size {
    every needed: DailyQuarters {
      result.has(:too_few_hours(at, needed))
        == (at < job.devices.size
          and job.devices[at].quarters == needed
          and (flow < job.devices[at].least_flow or quarters_on(setting.pins) < needed))
    }
  }

  claim result.has(:too_little_water) == (flow * quarters_on(setting.pins) < 4 * job.liters)
  claim result.has(:breaks_quiet) == not schedule.keeps_quiet(job.day, setting.pins)

  liters = Plan(setting).daily_liters()
  var found = List<Fault>()
  if liters < job.liters { found.push(:too_little_water) }
  if job.devices.any(device => device.quarters is none and not setting.duty.feeds(device)) {
    found.push(:too_little_flow)
  }

  for at, device in job.devices {
    invariant found.is_empty()
      == (liters >= job.liters
        and every other in job.devices { other.quarters is not none or flow >= other.least_flow }
        and every other in job.devices[..at] {
          setting.quarters_feeding(other) >= (other.quarters else 0)
        })

    if device.quarters is some(needed) and setting.quarters_feeding(device) < needed {
      found.push(:too_few_hours(at, needed))
    }
  }

  if any quarter in 0..day.quarters_a_day {
    setting.pins[quarter] and job.day.is_quiet_at(quarter)
  } {
    found.push(:breaks_quiet)
  }

  found
}
