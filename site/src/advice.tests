import ./builders { drawing, running }
import ./plumbing { Device, Filter }
import ./pump { Point }
import ./words

// This is the pump of duty.tests. With a dirty filter, it gives 3.83 m³/h for 149 W at 1,500 rpm,
// 5.52 for 286 W at 2,000, and 9.01 for 855 W at 3,000.
fn survey_for(liters: DailyLiters, price_from_six: day.Price, least_flow: Int = 1) -> Survey {
  Survey {
    pump: Pump {
      chart: [Point { flow: 0, head: 20.0 }, Point { flow: 16_000, head: 4.0 }],
      top_speed: 3000,
      top_watts: 1000,
    },
    speeds: [1500, 2000, 3000],
    plumbing: Plumbing {
      pipes: [],
      filter: Filter { rated_flow: 10_000, clean_head: 8.0, dirty_head: 13.0 },
      devices: [Device { name: "Heater", least_flow, head: 0.0 }],
      lift: 0.0,
    },
    liters,
    day: Day {
      prices: List.filled_by(24, hour => if hour < 6 { 10_000 } else { price_from_six }),
      quiet: List.filled(24, false),
    },
  }
}

fn best_speed(survey: Survey) -> Rpm? { advise(survey).best()?.fast.duty.speed }

test "at one price, the slowest speed that does the job is the cheapest" {
  expect best_speed(survey_for(50_000, 10_000)) == 1500
  expect best_speed(survey_for(100_000, 10_000)) == 2000
  expect best_speed(survey_for(50_000, 10_000, least_flow: 4000)) == 2000
}

test "it pays to run faster if that keeps out of very dear hours" {
  expect best_speed(survey_for(33_000, 500_000)) == 2000
  expect best_speed(survey_for(50_000, 500_000)) == 3000
}

test "a pump that's too weak gets no suggestion" {
  expect best_speed(survey_for(216_144, 10_000)) == 3000
  expect best_speed(survey_for(216_145, 10_000)) is none
  expect best_speed(survey_for(50_000, 10_000, least_flow: 9007)) is none
}

fn best_speeds(survey: Survey) -> List<Rpm>? { advise(survey).best()?.speeds() }

test "a second speed is used only if the timer can change speed" {
  survey = survey_for(100_000, 10_000)
  expect best_speeds(survey) == [2000]
  expect best_speeds(Survey { ..survey, can_change_speed: true }) == [2000, 1500]
  expect advise(Survey { ..survey, can_change_speed: true }).best_alone?.duty.speed == 2000
}

test "one speed wins a tie with two" {
  free = Day { prices: List.filled(24, 0), quiet: List.filled(24, false) }
  survey = Survey { ..survey_for(100_000, 0), can_change_speed: true, day: free }
  expect best_speeds(survey) == [2000]
}

// Electricity costs `price` in the hours from 02:00 and from 04:00, and 0.01 in the rest of the
// first eight. All the others are quiet.
fn with_two_dear_hours(liters: DailyLiters, price: day.Price) -> Survey {
  prices = List.filled_by(24, hour => day.Price(if hour is 2 | 4 { price } else { 10_000 }))
  Survey {
    ..survey_for(liters, 0),
    runs_through_stops: true,
    day: Day { prices, quiet: List.filled_by(24, hour => hour >= 8) },
  }
}

fn times(advice: Advice) -> List<Text>? {
  advice.best()?.programs().map(program => "{words.times(program.run)} {program.speed}")
}

test "running through short stops adds to the suggestion, and leaves the trials alone" {
  survey = with_two_dear_hours(22_000, 20_000)
  (on, off) = (advise(survey), advise(Survey { ..survey, runs_through_stops: false }))
  expect times(off) == ["00:00–02:00 1500", "03:00–03:45 1500", "05:00–08:00 1500"]
  expect times(on) == ["00:00–03:45 1500", "05:00–08:00 1500"]

  // It draws 149 W for 5¾ h at €0.01, which is €0.26 a month. An hour at €0.02 makes that €0.35.
  expect on.extra_cents == 9 and off.extra_cents is none
  expect on.trials == off.trials
}

test "there's no extra cost if there's no short stop, or no suggestion" {
  survey = with_two_dear_hours(each(4000, 100_000), 20_000)
  expect advise(survey) == advise(Survey { ..survey, runs_through_stops: false })
}

test "a stop that adds less than a cent still changes the suggestion" {
  survey = with_two_dear_hours(22_000, 1)
  prices = survey.day.prices.map(price => day.Price(if price == 1 { 1 } else { 0 }))
  expect advise(Survey { ..survey, day: Day { ..survey.day, prices } }).extra_cents == 0
}

// Every bill here rounds to nothing. With no stops, the pair has a quarter at 400 W and five
// at 100.
test "one speed is suggested if it costs no more than two, once both are run through their stops" {
  (watts, is_suggested) = each((299, true), (300, true), (301, false))
  pair = Plan {
    fast: running(drawing(400, speed: 3000), [(0, 1)]),
    slow: running(drawing(100, speed: 1500), [(5, 6)]),
  }

  best_alone = running(drawing(watts), [(0, 1), (2, 3)])
  found = Advice { trials: [], best_alone, verdict: :suggest(pair) }
  treated = run_advice_through_stops(found, Day {
    prices: List.filled(24, 1),
    quiet: List.filled(24, false),
  })

  expect treated.best_alone == running(drawing(watts), [(0, 3)])
  expect times(treated)
    == if is_suggested { ["00:00–00:45 2000"] } else { ["00:00–00:15 3000", "00:15–01:30 1500"] }
}
