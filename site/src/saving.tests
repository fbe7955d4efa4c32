import ./duty { Duty }
import ./helpers { needing }

// The morning costs 0.10 €, the afternoon 0.30 €, and the last hour is quiet.
const prices = Day {
  prices: List.filled_by(24, hour => if hour < 12 { 100_000 } else { 300_000 }),
  quiet: List.filled_by(24, hour => hour == 23),
}

fn running(watts: Int, hours: [Int]) -> Setting {
  Setting {
    duty: Duty { speed: 2000, clean_flow: 9000, dirty_flow: 7000, watts },
    pins: timer.pins_for_hours(List.filled_by(24, hour => hours.has(hour))),
  }
}

test "a month is thirty days, rounded to the nearest cent" {
  expect monthly_cents(Plan(running(1000, [11, 12])), prices) == 1200
  expect monthly_cents(Plan(running(333, [0])), prices) == 100
  expect monthly_watt_hours(Plan(running(1000, [11, 12]))) == 60_000
}

test "two sevenths of a month are at the weekend's price, and only the bill is rounded" {
  // The weekdays come to 857.14 cents and the weekends to 154.29.
  expect monthly_cents(Plan(running(1000, [11, 12])), Day { ..prices, weekend_price: 90_000 })
    == 1011

  // These are 214.29 and 51.43, which would lose a cent if each were rounded.
  expect monthly_cents(Plan(running(1000, [0])), Day { ..prices, weekend_price: 60_000 }) == 266
  expect monthly_cents(Plan(running(1000, [0])), Day { ..prices, weekend_price: 0 }) == 214
}

test "a saving can be negative" {
  expect monthly_saving(Plan(running(1000, [11, 12])), Plan(running(500, [0, 1])), prices) == 900
  expect monthly_saving(Plan(running(500, [0, 1])), Plan(running(1000, [11, 12])), prices) == -900
}

test "each rule that a setting breaks is found" {
  job = Job { liters: 14_000, devices: [needing(7000)], day: prices }
  expect faults(running(500, [3, 4]), job) == []
  expect faults(running(500, [23]), Job { ..job, devices: [needing(7001)] })
    == [:too_little_water, :too_little_flow, :breaks_quiet]
}

test "a piece with hours gets too few if the time or the flow falls short" {
  devices = [needing(7000, quarters: 8), needing(7000, quarters: 9), needing(7001, quarters: 1)]
  expect faults(running(500, [3, 4]), Job { liters: 14_000, devices, day: prices })
    == [:too_few_hours(1), :too_few_hours(2)]
}

test "a bill and its kWh count both speeds, and are rounded once" {
  // These are 2.4 and 1.2 cents.
  both = Plan { fast: running(8, [0]), slow: running(2, [1, 2]) }
  expect monthly_cents(both, prices) == 4 and monthly_watt_hours(both) == 360
}
