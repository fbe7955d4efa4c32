// Finds the cheapest timer that does the job at one speed.
import ./day { Day, quarters_an_hour }
import ./duty { Duty }
import ./plumbing { Device, least_flow_for, least_quarters_for }
import ./price_totals { price_total }
import ./schedule
import ./schedule_proofs
import ./timer { Pins, quarters_on }
import ./water { Flow }

pub type DailyLiters = Int where 1 <= it <= 100_000_000

// What the pump has to do each day.
pub data Job { liters: DailyLiters, devices: List<Device>, day: Day }

pub fn Job.quarters_to_move(self, flow: Flow) -> Int {
  require flow > 0
  claim flow * (result - 1) < 4 * @liters <= flow * result

  (@liters * quarters_an_hour).ceil_div(flow)
}

pub data Setting { duty: Duty, pins: Pins }

// What comes of trying a speed. `too_long` has the quarters of an hour that it would take.
pub type Outcome = works(Setting) | no_flow | too_little_flow | too_long(quarters: Int)

// A cost is watts times price for each quarter of an hour, which keeps it a whole number.
pub const cost_units_a_euro = day.price_units_a_euro * 1000 * quarters_an_hour

pub fn Setting.weekly_cost(self, day: Day) -> Int { @duty.watts * price_total(day, @pins) }

// Returns the quarters of an hour that it runs for each day.
pub fn Setting.running_time(self) -> Int { quarters_on(@pins) }

// These are a day's water and energy, for a Plan to add up before anything is rounded.
pub fn Setting.flow_quarters(self) -> Int { @duty.sure_flow() * @running_time() }

pub fn Setting.watt_quarters(self) -> Int { @duty.watts * @running_time() }

// Returns the quarters of an hour in which the device has its flow, whatever state the filter is
// in.
pub fn Setting.quarters_feeding(self, device: Device) -> Int {
  if @duty.feeds(device) { @running_time() } else { 0 }
}

// These are the rules for a day at one speed, with a clean filter and with a dirty one. Those for
// two speeds are in `pairing.pair_does_job`.
pub spec fn does_job(job: Job, duty: Duty, pins: Pins) -> Bool {
  schedule.keeps_quiet(job.day, pins)
    and every device in job.devices {
      duty.clean_flow >= device.least_flow
        and duty.dirty_flow >= device.least_flow
        and quarters_on(pins) >= (device.quarters else 0)
    }
    and duty.clean_flow * quarters_on(pins) >= job.liters * 4
    and duty.dirty_flow * quarters_on(pins) >= job.liters * 4
}

pub fn try_duty(job: Job, duty: Duty) -> Outcome {
  claim if result is :works(setting) { setting.duty == duty and does_job(job, duty, setting.pins) }
  claim never panics

  flow = duty.sure_flow()
  if flow == 0 { return :no_flow }
  if flow < least_flow_for(job.devices) { return :too_little_flow }

  quarters = max(job.quarters_to_move(flow), least_quarters_for(job.devices))
  pins = schedule.cheapest_pins(job.day, quarters) else return :too_long(quarters)
  :works(Setting { duty, pins })
}

// If any timer does the job at this speed, then ours does too, and costs no more.
pub proof fn no_timer_is_cheaper(job: Job, duty: Duty, other: Pins) {
  require does_job(job, duty, other)
  claim try_duty(job, duty) is :works(ours)
    and ours.weekly_cost(job.day) <= duty.watts * price_total(job.day, other)

  timer.fewer_pins(other, schedule.open_pins(job.day))
  if try_duty(job, duty) is :works(ours) {
    schedule_proofs.nothing_is_cheaper(job.day, ours.pins, other)
  }
}
