const pump = Pump {
  chart: [
    Point { flow: 4000, head: 16.0 },
    Point { flow: 12_000, head: 12.0 },
    Point { flow: 20_000, head: 4.0 },
  ],
  top_speed: 3000,
  top_watts: 1000,
}

test "the curve goes through the chart's points, and is level before the first" {
  expect [0, 4000, 8000, 12_000, 18_000, 20_000].map(flow => pump.head(3000, flow))
    == [16.0, 16.0, 14.0, 12.0, 6.0, 4.0]
}

test "half the speed gives half the flow at a quarter of the head" {
  expect pump.head(1500, 6000) == 3.0
  expect pump.chart_end(1500) == 10_000
}

test "half the speed takes an eighth of the power, apart from the fixed loss" {
  expect pump.watts(3000, 20_000).is_near(1000.0, 0.001)
  expect pump.watts(1500, 10_000).is_near(50.0 + 950.0 / 8.0, 0.001)
  expect pump.watts(3000, 0).is_near(50.0 + 950.0 * 0.6, 0.001)
}
