// How much head it takes to push a flow through the pipes, the filter and the equipment.
import ./day { DailyQuarters }
import ./water { Flow }

// Metric PVC pipe is sold by its outer diameter. The bores are those of PN10, in meters.
pub table PipeSize | millimeters: Int | bore: F64 {
  mm32             | 32               | 0.0288
  mm40             | 40               | 0.0362
  mm50             | 50               | 0.0452
  mm63             | 63               | 0.0570
  mm75             | 75               | 0.0678
  mm90             | 90               | 0.0814
}

// Each fitting loses `resistance` times the head of the water's speed. These are handbook values.
pub table Fitting | label: Str       | resistance: F64 {
  elbow           | "90° elbows"     | 0.9
  bend            | "45° bends"      | 0.4
  tee             | "Tees"           | 1.8
  valve           | "Open valves"    | 0.2
  check_valve     | "Check valves"   | 2.5
  opening         | "Skimmers, jets" | 2.0
}

// The flow is shared equally by `lines` pipes side by side, each with this length and these
// fittings.
pub data Pipe { size: PipeSize, meters: F64, lines: Int, fittings: List<(Fitting, Int)> }
  where lines >= 1

// The heads are those that the filter loses at its rated flow.
pub data Filter { rated_flow: Flow, clean_head: F64, dirty_head: F64 } where rated_flow > 0

pub type FilterState = clean | dirty

// Something that the water passes through, such as a heater. `head` is lost at its least flow.
// It needs that flow for `quarters` of an hour each day, or if that's none, whenever the pump runs.
pub data Device { name: Text, least_flow: Flow, head: F64, quarters: DailyQuarters? = none }
  where least_flow > 0

// `lift` is how far above the pool's surface the water comes out.
pub data Plumbing { pipes: List<Pipe>, filter: Filter, devices: List<Device>, lift: F64 }

pub data Losses { pipes: F64, fittings: F64, filter: F64, devices: F64, lift: F64 }

const gravity = 9.80665
const viscosity = 0.000001       // That of water at 20 °C, in m² a second.
const pvc_roughness = 0.0000015  // In meters.
const pi = 3.141592653589793

pub fn Plumbing.head(self, state: FilterState, flow: Flow) -> F64 {
  losses = @losses(state, flow)
  losses.pipes + losses.fittings + losses.filter + losses.devices + losses.lift
}

pub fn Plumbing.losses(self, state: FilterState, flow: Flow) -> Losses {
  Losses {
    pipes: @pipes.sum(pipe => pipe.friction(flow)),
    fittings: @pipes.sum(pipe => pipe.fittings_loss(flow)),
    filter: @filter.loss(state, flow),
    devices: @devices.sum(device => device.head * (F64(flow) / F64(device.least_flow)).powi(2)),
    lift: @lift,
  }
}

pub fn Plumbing.least_flow(self) -> Flow { least_flow_for(@devices) }

// Returns the least flow at which all of the equipment works.
pub fn least_flow_for(devices: [Device]) -> Flow {
  claim every device in devices { device.least_flow <= result }
  claim result == 0 or any device in devices { device.least_flow == result }

  var least: Flow = 0
  for device in devices { least = max(least, device.least_flow) }
  least
}

// Returns the quarters of an hour in which all of the equipment can have its hours.
pub fn least_quarters_for(devices: [Device]) -> Int {
  claim every device in devices { (device.quarters else 0) <= result }
  claim result == 0 or any device in devices { device.quarters == result }

  var least = 0
  for device in devices { least = max(least, device.quarters else 0) }
  least
}

pub fn Plumbing.with_widest_pipes(self) -> Plumbing {
  Plumbing { ..self, pipes: @pipes.map(pipe => Pipe { ..pipe, size: :mm90 }) }
}

// Returns the water's speed in meters a second.
fn Pipe.velocity(self, flow: Flow) -> F64 {
  cubic_meters_a_second = F64(flow) / F64(water.liters_a_cubic_meter) / 3600.0 / F64(@lines)
  cubic_meters_a_second / (pi * @size.bore * @size.bore / 4.0)
}

fn Pipe.velocity_head(self, flow: Flow) -> F64 { @velocity(flow).powi(2) / (2.0 * gravity) }

// This is the Darcy-Weisbach equation, with Swamee and Jain's factor once the flow is turbulent.
fn Pipe.friction(self, flow: Flow) -> F64 {
  if flow == 0 { return 0.0 }

  reynolds = @velocity(flow) * @size.bore / viscosity
  factor = if reynolds < 2000.0 {
    64.0 / reynolds
  } else {
    0.25 / (pvc_roughness / (3.7 * @size.bore) + 5.74 / reynolds.pow(0.9)).log10().powi(2)
  }

  factor * @meters / @size.bore * @velocity_head(flow)
}

fn Pipe.fittings_loss(self, flow: Flow) -> F64 {
  @fittings.sum(((fitting, count)) => fitting.resistance * F64(count)) * @velocity_head(flow)
}

// A clean filter's loss is mostly in its valve, and goes with the square of the flow. Dirt is a
// porous layer, whose loss goes with the flow itself, so it still matters at a low speed.
fn Filter.loss(self, state: FilterState, flow: Flow) -> F64 {
  share = F64(flow) / F64(@rated_flow)
  dirt = if state is :dirty { @dirty_head - @clean_head } else { 0.0 }
  @clean_head * share * share + dirt * share
}
