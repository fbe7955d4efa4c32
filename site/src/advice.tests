import ./plumbing { Device, Filter }
import ./pump { Point }

// This is the pump of duty.tests. With a dirty filter, it gives 3.83 m³/h for 149 W at 1,500 rpm,
// 5.52 for 286 W at 2,000, and 9.01 for 855 W at 3,000.
fn survey_for(liters: DailyLiters, price_from_six: day.Price, least_flow: Int = 1) -> Survey {
  Survey {
    pump: Pump {
      chart: [Point { flow: 0, head: 20.0 }, Point { flow: 16_000, head: 4.0 }],
      top_speed: 3000,
      top_watts: 1000,
    },
    speeds: [1500, 2000, 3000],
    plumbing: Plumbing {
      pipes: [],
      filter: Filter { rated_flow: 10_000, clean_head: 8.0, dirty_head: 13.0 },
      devices: [Device { name: "Heater", least_flow, head: 0.0 }],
      lift: 0.0,
    },
    liters,
    day: Day {
      prices: List.filled_by(24, hour => if hour < 6 { 10_000 } else { price_from_six }),
      quiet: List.filled(24, false),
    },
  }
}

fn best_speed(survey: Survey) -> Rpm? { advise(survey).best()?.fast.duty.speed }

test "at one price, the slowest speed that does the job is the cheapest" {
  expect best_speed(survey_for(50_000, 10_000)) == 1500
  expect best_speed(survey_for(100_000, 10_000)) == 2000
  expect best_speed(survey_for(50_000, 10_000, least_flow: 4000)) == 2000
}

test "it pays to run faster if that keeps out of very dear hours" {
  expect best_speed(survey_for(33_000, 500_000)) == 2000
  expect best_speed(survey_for(50_000, 500_000)) == 3000
}

test "a pump that's too weak gets no suggestion" {
  expect best_speed(survey_for(216_144, 10_000)) == 3000
  expect best_speed(survey_for(216_145, 10_000)) is none
  expect best_speed(survey_for(50_000, 10_000, least_flow: 9007)) is none
}

fn best_speeds(survey: Survey) -> List<Rpm>? {
  advise(survey).best()?.settings().map(setting => setting.duty.speed)
}

test "a second speed is used only if the timer can change speed" {
  survey = survey_for(100_000, 10_000)
  expect best_speeds(survey) == [2000]
  expect best_speeds(Survey { ..survey, can_change_speed: true }) == [2000, 1500]
  expect advise(Survey { ..survey, can_change_speed: true }).best_alone?.duty.speed == 2000
}

test "one speed wins a tie with two" {
  free = Day { prices: List.filled(24, 0), quiet: List.filled(24, false) }
  survey = Survey { ..survey_for(100_000, 0), can_change_speed: true, day: free }
  expect best_speeds(survey) == [2000]
}
