import ./builders { needing }
import ./day { Day }

// It needs 60 m³ a day at 2 m³/h or more, and the eight hours before midnight are quiet.
const job = Job {
  liters: 60_000,
  devices: [needing(2000)],
  day: Day { prices: List.filled(24, 100_000), quiet: List.filled_by(24, hour => hour >= 16) },
}

fn shortfall_with(dirty_flow: Flow) -> Shortfall? {
  shortfall_of(job, Duty { speed: 3000, clean_flow: 9000, dirty_flow, watts: 900 })
}

fn short_of_time(for_water: Int, hours_to_give_up: Int) -> Shortfall {
  :too_many_quiet_hours(OpenTime { open: 64, for_water, hours_to_give_up })
}

test "each reason gives way to the next, as the flow grows by a liter" {
  expect shortfall_with(0) == :no_flow
  expect shortfall_with(1) == :too_little_flow(1, 2000)
  expect shortfall_with(1999) == :too_little_flow(1999, 2000)
  expect shortfall_with(2000) == :too_little_water(48_000)
  expect shortfall_with(2499) == :too_little_water(59_976)
  expect shortfall_with(2500) == short_of_time(96, 8)
  expect shortfall_with(3749) == short_of_time(65, 1)
  expect shortfall_with(3750) is none
}

test "the quiet hours to give up are enough for both the water and the equipment" {
  flat_out = Duty { speed: 3000, clean_flow: 9000, dirty_flow: 3000, watts: 900 }
  (quarters, hours) = each((65, 4), (80, 4), (81, 5), (96, 8))
  expect shortfall_of(Job { ..job, devices: [needing(2000, quarters: quarters)] }, flat_out)
    == short_of_time(80, hours)
}
