const filter = Filter { rated_flow: 20_000, clean_head: 4.0, dirty_head: 10.0 }

fn with_pipe(size: PipeSize, lines: Int) -> Plumbing {
  pipe = Pipe { size, meters: 100.0, lines, fittings: [(:elbow, 4), (:check_valve, 1)] }
  Plumbing { pipes: [pipe], filter, devices: [], lift: 0.0 }
}

test "friction is within a tenth of the Hazen-Williams formula for PVC" (size: PipeSize) {
  flow = each(6000, 12_000, 20_000)
  expected = 10.67 * 100.0 * (F64(flow) / 3_600_000.0 / 150.0).pow(1.852) / size.bore.pow(4.8704)
  expect with_pipe(size, 1).losses(:clean, flow).pipes.is_near(expected, expected / 10.0)
}

test "fittings lose their share of the water's speed" {
  // 10 m³/h in a bore of 45.2 mm is 1.731 m/s, whose head is 0.1528 m.
  expect with_pipe(:mm50, 1).losses(:clean, 10_000).fittings.is_near(6.1 * 0.1528, 0.001)
}

test "two lines side by side carry twice the flow for the same loss" {
  (one, two) =
    (with_pipe(:mm50, 1).losses(:clean, 5000), with_pipe(:mm50, 2).losses(:clean, 10_000))
  expect one.pipes == two.pipes and one.fittings == two.fittings
}

test "the filter, the equipment and the lift add up" {
  devices = [
    Device { name: "Heater", least_flow: 5000, head: 0.5 },
    Device { name: "Cell", least_flow: 2500, head: 0.25 },
  ]
  plumbing = Plumbing { pipes: [], filter, devices, lift: 1.5 }
  expect plumbing.head(:clean, 10_000) == 1.0 + 2.0 + 4.0 + 1.5
  expect plumbing.head(:dirty, 10_000) == 1.0 + 3.0 + 2.0 + 4.0 + 1.5
  expect plumbing.least_flow() == 5000
}

test "more flow always takes more head, even where it turns turbulent" (size: PipeSize) {
  plumbing = with_pipe(size, 1)
  expect every flow in 0..1000 {
    plumbing.head(:clean, flow) < plumbing.head(:clean, flow + 1)
  }
}
