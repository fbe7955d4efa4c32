import ./builders { drawing, needing, running }

// The morning costs 0.10 €, the afternoon 0.30 €, and the last hour is quiet.
const two_prices = Day {
  prices: List.filled_by(24, hour => if hour < 12 { 100_000 } else { 300_000 }),
  quiet: List.filled_by(24, hour => hour == 23),
}

fn between(from_hour: Int, to_hour: Int, watts: Int = 1000) -> Setting {
  running(drawing(watts), [(4 * from_hour, 4 * to_hour)])
}

test "a month is thirty days, rounded to the nearest cent" {
  expect monthly_cents(Plan(between(11, 13)), two_prices) == 1200
  expect monthly_cents(Plan(between(0, 1, watts: 333)), two_prices) == 100
  expect monthly_watt_hours(Plan(between(11, 13))) == 60_000
}

test "two sevenths of a month are at the weekend's price, and only the bill is rounded" {
  // The weekdays come to 857.14 cents and the weekends to 154.29.
  expect monthly_cents(Plan(between(11, 13)), Day { ..two_prices, weekend_price: 90_000 }) == 1011

  // These are 214.29 and 51.43, which would lose a cent if each were rounded.
  expect monthly_cents(Plan(between(0, 1)), Day { ..two_prices, weekend_price: 60_000 }) == 266
  expect monthly_cents(Plan(between(0, 1)), Day { ..two_prices, weekend_price: 0 }) == 214
}

test "a saving can be negative" {
  expect monthly_saving(Plan(between(11, 13)), Plan(between(0, 2, watts: 500)), two_prices) == 900
  expect monthly_saving(Plan(between(0, 2, watts: 500)), Plan(between(11, 13)), two_prices) == -900
}

test "each rule that a setting breaks is found" {
  job = Job { liters: 14_000, devices: [needing(7000)], day: two_prices }
  expect faults(between(3, 5, watts: 500), job) == []
  expect faults(between(23, 24, watts: 500), Job { ..job, devices: [needing(7001)] })
    == [:too_little_water, :too_little_flow, :breaks_quiet]
}

test "a piece with hours gets too few if the time or the flow falls short" {
  devices = [needing(7000, quarters: 8), needing(7000, quarters: 9), needing(7001, quarters: 1)]
  expect faults(between(3, 5, watts: 500), Job { liters: 14_000, devices, day: two_prices })
    == [:too_few_hours(1, 9), :too_few_hours(2, 1)]
}

test "a bill and its kWh count both speeds, and are rounded once" {
  // These are 2.4 and 1.2 cents.
  both = Plan { fast: between(0, 1, watts: 8), slow: between(1, 3, watts: 2) }
  expect monthly_cents(both, two_prices) == 4 and monthly_watt_hours(both) == 360
}
