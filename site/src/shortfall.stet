// Says by how much a speed falls short of the job.
import ./day { hours_a_day, quarters_a_day, quarters_an_hour }
import ./duty { Duty }
import ./plumbing { Device, least_flow_for }
import ./schedule
import ./setting { Job, try_duty }
import ./timer
import ./water { Flow }

// `too_little_water` has what it would move if it never stopped. `too_few_hours` has the quarters
// of an hour that the water and the equipment would take, those that aren't quiet, and the quiet
// hours that have to go.
pub type Shortfall =
  | no_flow
  | too_little_flow(flow: Flow, needed: Flow)
  | too_little_water(liters: Int)
  | too_few_hours(needed: Int, open: Int, hours_to_give_up: Int)

pub fn shortfall_of(job: Job, duty: Duty) -> Shortfall? {
  claim (result is none) == (try_duty(job, duty) is :works(_))
  claim if result is some(:too_little_water(liters)) { liters < job.liters }
  claim never panics

  match try_duty(job, duty) {
    :no_flow => :no_flow
    :too_little_flow => :too_little_flow(duty.sure_flow(), least_flow_for(job.devices))
    :too_long(needed) if needed <= quarters_a_day => {
      open = timer.quarters_on(schedule.open_pins(job.day))
      :too_few_hours(needed, open, (needed - open).ceil_div(quarters_an_hour))
    }
    :too_long(_) => :too_little_water(duty.sure_flow() * hours_a_day)
    :works(_) => none
  }
}

// Returns the equipment that needs more hours than are open, which no pump could make up for.
pub fn crowded_out(job: Job) -> List<Device> {
  open = timer.quarters_on(schedule.open_pins(job.day))
  job.devices.filter(device => (device.quarters else 0) > open)
}
