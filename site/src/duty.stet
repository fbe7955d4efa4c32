// Finds where the pump's curve crosses the plumbing's.
import ./plumbing { Device, FilterState, Plumbing }
import ./pump { Pump, Rpm, Watts }
import ./water { Flow }

// What the pump does at one speed, in this plumbing. A filter spends its life between clean and
// dirty, so `watts` is the average of the two.
pub data Duty { speed: Rpm, clean_flow: Flow, dirty_flow: Flow, watts: Watts }

// Returns the flow that can be counted on, whatever state the filter is in.
pub fn Duty.sure_flow(self) -> Flow { min(@clean_flow, @dirty_flow) }

pub fn Duty.feeds(self, device: Device) -> Bool { @sure_flow() >= device.least_flow }

pub fn duty_at(pump: Pump, plumbing: Plumbing, speed: Rpm) -> Duty {
  claim result.speed == speed
  claim result.clean_flow == crossing(pump, plumbing, speed, :clean)
  claim result.dirty_flow == crossing(pump, plumbing, speed, :dirty)
  claim never panics

  clean_flow = crossing(pump, plumbing, speed, :clean)
  dirty_flow = crossing(pump, plumbing, speed, :dirty)
  watts = (pump.watts(speed, clean_flow) + pump.watts(speed, dirty_flow)) / 2.0
  Duty { speed, clean_flow, dirty_flow, watts: watts.round().to_int_clamped(1, pump.top_watts) }
}

pub type ChartGap = before_start | past_end

// Returns the ends of the chart that either flow lies beyond. The pump may really give more there.
pub fn Duty.chart_gaps(self, pump: Pump) -> List<ChartGap> {
  var gaps = List<ChartGap>()
  if @sure_flow() * pump.top_speed < pump.chart[0].flow * @speed { gaps.push(:before_start) }
  if max(@clean_flow, @dirty_flow) == pump.chart_end(@speed) { gaps.push(:past_end) }
  gaps
}

fn can_push(pump: Pump, plumbing: Plumbing, speed: Rpm, state: FilterState, flow: Flow) -> Bool {
  pump.head(speed, flow) > plumbing.head(state, flow)
}

pub fn crossing(pump: Pump, plumbing: Plumbing, speed: Rpm, state: FilterState) -> Flow {
  // The pump can push this flow, and either can't push a liter more or has run out of chart.
  claim result <= pump.chart_end(speed)
  claim result == 0 or pump.head(speed, result) > plumbing.head(state, result)
  claim if result < pump.chart_end(speed) {
    not (pump.head(speed, result + 1) > plumbing.head(state, result + 1))
  }

  end = pump.chart_end(speed)
  var enough = 0, too_much = end + 1
  while too_much - enough > 1 {
    middle = (enough + too_much) / 2
    if can_push(pump, plumbing, speed, state, middle) { enough = middle } else { too_much = middle }
  }

  enough
}
