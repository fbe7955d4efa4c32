import ./builders { needing }
import ./plan { Plan }

// The morning costs 0.10 €, the afternoon 0.30 €, and the four hours before midnight are quiet.
const job = Job {
  liters: 60_000,
  devices: [needing(3000)],
  day: Day {
    prices: List.filled_by(24, hour => if hour < 12 { 100_000 } else { 300_000 }),
    quiet: List.filled_by(24, hour => hour >= 20),
  },
}

fn giving(dirty_flow: Flow) -> Duty {
  Duty { speed: 1500, clean_flow: 9000, dirty_flow, watts: 200 }
}

fn quarters_for(job_to_do: Job, flow: Flow) -> Int? {
  :works(found) = try_duty(job_to_do, giving(flow)) else return none
  found.running_time()
}

test "the time is rounded up to a quarter of an hour, by the dirty filter's flow" {
  expect quarters_for(job, 6000) == 40
  expect quarters_for(job, 5999) == 41
}

test "a speed may just meet the least flow and just fill the open hours" {
  expect quarters_for(job, 3000) == 80
  expect try_duty(job, giving(2999)) == :too_little_flow
  expect try_duty(Job { ..job, liters: 60_001 }, giving(3000)) == :too_long(81)
  expect try_duty(Job { ..job, devices: [] }, giving(0)) == :no_flow
}

test "a week's cost is the power times each hour's price" {
  // It takes 15 hours at 0.2 kW, of which 12 cost 0.10 € and 3 cost 0.30 €.
  :works(found) = try_duty(job, giving(4000)) else panic("it should work")
  expect found.weekly_cost(job.day) == 7 * cost_units_a_euro * 42 / 100
  expect Plan(found).daily_liters() == 60_000
}

test "it runs for the water or for the longest of the equipment's hours, whichever is longer" {
  expect quarters_for(Job { ..job, devices: [needing(3000, quarters: 39)] }, 6000) == 40
  devices = [needing(3000, quarters: 41), needing(1000, quarters: 80), needing(2000)]
  expect quarters_for(Job { ..job, devices }, 6000) == 80
  expect try_duty(Job { ..job, devices: [needing(3000, quarters: 81)] }, giving(6000))
    == :too_long(81)
}

test "one speed has to give every piece its flow, however few its hours" {
  expect try_duty(Job { ..job, devices: [needing(6001, quarters: 1)] }, giving(6000))
    == :too_little_flow
}
