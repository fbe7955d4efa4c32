// Says by how much a speed falls short of the job.
import ./day { hours_a_day, quarters_a_day, quarters_an_hour }
import ./duty { Duty }
import ./plumbing { least_flow_for }
import ./schedule
import ./setting { Job, try_duty }
import ./timer
import ./water { Flow }

// `too_little_water` has what it would move if it never stopped.
pub type Shortfall =
  | no_flow
  | too_little_flow(flow: Flow, needed: Flow)
  | too_little_water(liters: Int)
  | too_many_quiet_hours(OpenTime)

// `open` is the quarters of an hour that aren't quiet, and `for_water` is those that the water
// takes. `hours_to_give_up` makes room for the equipment's hours too.
pub data OpenTime { open: Int, for_water: Int, hours_to_give_up: Int }

pub fn OpenTime.is_short_for_water(self) -> Bool { @for_water > @open }

pub fn shortfall_of(job: Job, duty: Duty) -> Shortfall? {
  claim (result is none) == (try_duty(job, duty) is :works(_))
  claim if result is some(:too_little_water(liters)) { liters < job.liters }
  claim never panics

  match try_duty(job, duty) {
    :no_flow => :no_flow
    :too_little_flow => :too_little_flow(duty.sure_flow(), least_flow_for(job.devices))
    :too_long(needed) if needed <= quarters_a_day => {
      open = timer.quarters_on(schedule.open_pins(job.day))
      :too_many_quiet_hours(OpenTime {
        open,
        for_water: job.quarters_to_move(duty.sure_flow()),
        hours_to_give_up: (needed - open).ceil_div(quarters_an_hour),
      })
    }
    :too_long(_) => :too_little_water(duty.sure_flow() * hours_a_day)
    :works(_) => none
  }
}
