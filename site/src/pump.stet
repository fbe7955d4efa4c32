// What a pump does at any speed, worked out from its chart at full speed.
//
// The affinity laws give the other speeds. Flow goes with the speed, head with its square, and
// power with its cube.
import ./water { Flow }

pub type Rpm = Int where 100 <= it <= 6000
pub type Watts = Int where 1 <= it <= 20_000

pub data Point { flow: Flow, head: F64 }

// The chart's points are in order of flow, and were measured at `top_speed`.
pub data Pump { chart: List<Point>, top_speed: Rpm, top_watts: Watts }
  where chart.size >= 2 and chart[chart.size - 1].flow > 0

// The part of the motor's full power that it loses at any speed, in its windings and electronics.
const fixed_loss = 0.05

// The part of its full load that an impeller takes when no water is moving.
const idle_load = 0.6

fn Pump.ratio(self, speed: Rpm) -> F64 { F64(speed) / F64(@top_speed) }

// The chart says nothing about flows beyond its last point, so the pump isn't credited with them.
pub fn Pump.chart_end(self, speed: Rpm) -> Flow {
  // It's the last point's flow in proportion to the speed, rounded down. Only a speed above the
  // chart's own can reach the most that a Flow holds.
  spec scaled = @chart[@chart.size - 1].flow * speed
  claim result * @top_speed <= scaled
  claim scaled < (result + 1) * @top_speed or (result == 500_000 and speed > @top_speed)

  min(@chart[@chart.size - 1].flow * speed / @top_speed, water.max_flow)
}

pub fn Pump.head(self, speed: Rpm, flow: Flow) -> F64 {
  ratio = @ratio(speed)
  @chart_head(F64(flow) / ratio) * ratio * ratio
}

// The points are joined by straight lines, and the line is level before the first. A real pump's
// curve bulges above those, so this errs toward too little flow.
fn Pump.chart_head(self, flow: F64) -> F64 {
  next =
    @chart.find_where(point => F64(point.flow) >= flow) else return @chart[@chart.size - 1].head
  if next == 0 { return @chart[0].head }

  (left, right) = (@chart[next - 1], @chart[next])
  left.head + (right.head - left.head) * (flow - F64(left.flow)) / F64(right.flow - left.flow)
}

// Estimates what the motor draws. Its full power is taken to be at the far end of the chart.
pub fn Pump.watts(self, speed: Rpm, flow: Flow) -> F64 {
  ratio = @ratio(speed)
  along_chart = F64(flow) / ratio / F64(@chart[@chart.size - 1].flow)
  load = idle_load + (1.0 - idle_load) * along_chart
  F64(@top_watts) * (fixed_loss + (1.0 - fixed_loss) * load * ratio.powi(3))
}
