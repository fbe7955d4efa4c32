// The chart of the pump's curve against the plumbing's.
//
// Places on it are percentages, so that it can stretch while its text and its dots keep their size.
import ./advice { Survey }
import ./axis { Axis }
import ./duty { Duty }
import ./plumbing { FilterState }
import ./pump { Rpm }
import ./water { Flow, liters_a_cubic_meter }
import ./words

const samples = 50
const faint_curve_step = 500

data Plot { flows: Axis, heads: Axis }

fn Plot.new(survey: Survey) -> Plot {
  widest = max(survey.pump.chart_end(survey.pump.top_speed), survey.plumbing.least_flow())
  Plot {
    flows: Axis(F64(widest) / F64(liters_a_cubic_meter)),
    heads: Axis(max(survey.pump.chart[0].head, survey.plumbing.lift)),
  }
}

fn Plot.x(self, flow: Flow) -> F64 { @flows.percent(F64(flow) / F64(liters_a_cubic_meter)) }

fn Plot.y(self, head: F64) -> F64 { (100.0 - @heads.percent(head)).round_to(2) }

fn Plot.line(self, flows: [Flow], head_at: fn(Flow) -> F64) -> Text {
  flows.map(flow => "{@x(flow)},{@y(head_at(flow))}").join(" ")
}

fn Plot.pump_line(self, survey: Survey, speed: Rpm) -> Text {
  var corners: List<Flow> = [0]
  for point in survey.pump.chart {
    if point.flow > 0 { corners.push(point.flow * speed / survey.pump.top_speed) }
  }

  @line(corners, flow => survey.pump.head(speed, flow))
}

fn Plot.plumbing_line(self, survey: Survey, state: FilterState) -> Text {
  end = (@flows.end() * F64(liters_a_cubic_meter)).to_int_clamped()
  flows: List<Flow> = List.filled_by(samples + 1, at => end * at / samples)
  @line(flows, flow => survey.plumbing.head(state, flow))
}

pub view Curves(survey: Survey, duty: Duty) {
  plot = Plot(survey)
  least = survey.plumbing.least_flow()

  <div class="frame">
    <svg
      class="plot"
      role="img"
      aria-label="Head against flow, for the pump at {words.rpm(duty.speed)} and for the plumbing"
    >
      if least > 0 {
        <rect class="starved" width="{plot.x(least)}%" height="100%"/>
      }
      <Grid plot={plot}/>
      <svg viewBox="0 0 100 100" preserveAspectRatio="none">
        for speed in survey.speeds if speed % faint_curve_step == 0 or survey.speeds.size <= 3 {
          <polyline class="faint" points={plot.pump_line(survey, speed)}/>
        }
        <polyline class="full" points={plot.pump_line(survey, survey.pump.top_speed)}/>
        <polyline class="clean" points={plot.plumbing_line(survey, :clean)}/>
        <polyline class="dirty" points={plot.plumbing_line(survey, :dirty)}/>
        <polyline class="pump" points={plot.pump_line(survey, duty.speed)}/>
      </svg>
      <text class="note" x="8" y="{plot.y(survey.pump.chart[0].head)}%" dy="-7">
        "Your chart, at {words.rpm(survey.pump.top_speed)}"
      </text>
      for point in survey.pump.chart key point.flow {
        <circle class="entered" cx="{plot.x(point.flow)}%" cy="{plot.y(point.head)}%" r="3.5"/>
      }
      for (state, flow) in [
        (FilterState.clean, duty.clean_flow),
        (FilterState.dirty, duty.dirty_flow),
      ]
          if flow > 0
          key state {
        <Crossing state={state} x={plot.x(flow)} y={plot.y(survey.pump.head(duty.speed, flow))}/>
      }
    </svg>
  </div>
}

view Grid(plot: Plot) {
  for at, head in plot.heads.ticks() key at {
    <line class="rule" x2="100%" y1="{plot.y(head)}%" y2="{plot.y(head)}%"/>
    <text class="head" x="-8" y="{plot.y(head)}%">{head.without_exponent()}</text>
  }
  for at, flow in plot.flows.ticks() key at {
    <text class="rate" x="{plot.flows.percent(flow)}%" y="100%" dy="17">
      {flow.without_exponent()}
    </text>
  }
  <text x="-26" y="-24">"Pressure, in meters of head"</text>
  <text x="50%" y="100%" dy="35" text-anchor="middle">"Flow, in m³/h"</text>
}

view Crossing(state: FilterState, x: F64, y: F64) {
  <g class="crossing" class.clean={state is :clean} class.dirty={state is :dirty}>
    <line x1="{x}%" x2="{x}%" y1="{y}%" y2="100%"/>
    <circle cx="{x}%" cy="{y}%" r="6"/>
  </g>
}
