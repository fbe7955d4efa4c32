import ./plumbing { Filter, Pipe, PipeSize }
import ./pump { Point }

// At full speed its head is 20 - Q, with Q in m³/h.
const straight_pump = Pump {
  chart: [Point { flow: 0, head: 20.0 }, Point { flow: 16_000, head: 4.0 }],
  top_speed: 3000,
  top_watts: 1000,
}

// It takes 0.08 Q² when it's clean, and 0.5 Q more when it's dirty.
const filter = Filter { rated_flow: 10_000, clean_head: 8.0, dirty_head: 13.0 }

fn lifting(lift: F64) -> Plumbing { Plumbing { pipes: [], filter, devices: [], lift } }

test "the crossings are the roots of the two quadratics, rounded down" {
  // They're 10.7518 and 9.0068 at full speed, and 5.3759 and 3.8278 at half speed.
  expect duty_at(straight_pump, lifting(0.0), 3000)
    == Duty { speed: 3000, clean_flow: 10_751, dirty_flow: 9006, watts: 855 }
  expect duty_at(straight_pump, lifting(0.0), 1500)
    == Duty { speed: 1500, clean_flow: 5375, dirty_flow: 3827, watts: 149 }
}

test "nothing flows if the pump can't lift the water" {
  expect crossing(straight_pump, lifting(5.0), 1500, :clean) == 0
  expect crossing(straight_pump, lifting(5.0), 1600, :clean) > 0
}

test "the flow stops at the end of the chart" {
  open = Plumbing { ..lifting(0.0), filter: Filter { ..filter, clean_head: 0.1 } }
  expect crossing(straight_pump, open, 1500, :clean) == 8000
}

// The search only proves that it stops at a crossing, so this looks for a second one.
test "the pump can push every flow below the crossing, and none above it" (
  drops: [u8; 3],
  size: PipeSize,
  meters: u8,
  lift: u8,
  state: FilterState,
  slowing: u8,
) {
  var chart: List<Point> = [Point { flow: 500, head: 20.0 }]
  for at, drop in drops {
    chart.push(Point { flow: 1000 * (at + 1), head: chart[at].head - F64(drop) / 40.0 })
  }

  pump = Pump { ..straight_pump, chart }
  pipe = Pipe { size, meters: F64(meters) * 2.0, lines: 1, fittings: [(:elbow, 20)] }
  plumbing = Plumbing { ..lifting(F64(lift) / 20.0), pipes: [pipe] }
  speed = 3000 - 10 * Int(slowing)
  found = crossing(pump, plumbing, speed, state)
  for flow in 1..=speed {
    expect (pump.head(speed, flow) > plumbing.head(state, flow)) == (flow <= found)
  }
}

test "dirt never adds flow, and speed never takes it away" (
  size: PipeSize,
  meters: u8,
  lift: u8,
  speed: Rpm,
) {
  pipe = Pipe { size, meters: F64(meters), lines: 1, fittings: [(:elbow, 5)] }
  plumbing = Plumbing { ..lifting(F64(lift) / 20.0), pipes: [pipe] }
  duty = duty_at(straight_pump, plumbing, speed)
  expect duty.dirty_flow <= duty.clean_flow
  expect duty_at(straight_pump, plumbing, min(speed + 50, 6000)).dirty_flow >= duty.dirty_flow
}
