import ./builders { needing, running }
import ./duty { Duty }
import ./pump { Point }

const fast = Duty { speed: 2000, clean_flow: 9000, dirty_flow: 7002, watts: 400 }
const slow = Duty { speed: 1000, clean_flow: 4000, dirty_flow: 3002, watts: 100 }

// It runs fast for three quarters of an hour, and slowly for 21.
const mixed = Plan {
  fast: running(fast, [(8, 11)]),
  slow: running(slow, [(0, 8), (11, 20), (92, 96)]),
}

test "a change of speed starts a new run, and the runs are in order of starting" {
  expect mixed.programs() == [
    Program { run: Run { start: 8, stop: 11 }, speed: 2000 },
    Program { run: Run { start: 11, stop: 20 }, speed: 1000 },
    Program { run: Run { start: 92, stop: 8 }, speed: 1000 },
  ]
}

test "the two speeds' water and costs add up" {
  // The volumes are 5,251.5 and 15,760.5 liters, which would lose a liter if each were rounded.
  expect mixed.daily_liters() == 21_012
  day = Day { prices: List.filled(24, 10), quiet: List.filled(24, false) }
  expect mixed.weekly_cost(day) == 7 * 10 * (400 * 3 + 100 * 21)
  expect mixed.sure_flow() == 3002 and mixed.peak_flow() == 9000
}

test "a piece of equipment gets the time of each speed that meets its flow" {
  expect [3002, 3003, 7002, 7003].map(flow => mixed.quarters_feeding(needing(flow)))
    == [24, 3, 3, 0]
}

fn gaps_between(first: Int, last: Int) -> List<ChartGap> {
  chart: List<Point> = [Point { flow: first, head: 20.0 }, Point { flow: last, head: 4.0 }]
  mixed.chart_gaps(Pump { chart, top_speed: 2000, top_watts: 1000 })
}

test "an end of the chart is listed once, if either speed is beyond it" {
  expect gaps_between(0, 10_000) == []
  expect gaps_between(each(6500, 7500), 10_000) == [:before_start]
  expect gaps_between(0, each(8000, 9000)) == [:past_end]
  expect gaps_between(6500, 9000) == [:before_start, :past_end]
}
