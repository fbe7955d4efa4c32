// What the owner has entered. It's kept just as she typed it, so that a form that's half filled in
// can be saved, and each mistake can be shown beside its field.
import json { Json }
import ./day { hours_a_day }
import ./plumbing { Fitting, PipeSize }
import ./tariff { Period, Tariff }
import ./water

pub table Motor | label: Str {
  variable      | "Variable speed"
  stepped       | "Two or three"
  single        | "One speed"
}

// `most` is the largest number that a chart may have in that unit.
pub table FlowUnit     | label: Str | liters_an_hour: F64 | most: F64 {
  cubic_meters_an_hour | "m³/h"     | 1000.0              | 120.0
  liters_a_minute      | "L/min"    | 60.0                | 2000.0
}

pub table PressureUnit | label: Str | head: F64                  | most: F64 {
  meters               | "m"        | 1.0                        | 100.0
  bar                  | "bar"      | water.meters_a_bar         | 10.0
  kilopascals          | "kPa"      | water.meters_a_bar / 100.0 | 1000.0
}

pub data PointEntry { flow: Text = "", pressure: Text = "" }

pub data PipeEntry {
  name: Text = "",
  size: PipeSize = :mm50,
  meters: Text = "",
  lines: Text = "1",
  fittings: Map<Fitting, Text> = Map(),
}

pub data DeviceEntry { name: Text = "", least_flow: Text = "", head: Text = "", hours: Text = "" }

pub type ChosenHours = List<Bool> where it.size == hours_a_day
pub type HourlyEntries = List<Text> where it.size == hours_a_day

pub data Form {
  volume: Text,
  turnovers: Text,
  devices: List<DeviceEntry>,
  motor: Motor,
  can_change_speed: Bool = false,
  runs_through_stops: Bool = false,
  top_speed: Text,
  middle_speed: Text,
  low_speed: Text,
  watts: Text,
  flow_unit: FlowUnit,
  pressure_unit: PressureUnit,
  points: List<PointEntry>,
  pipes: List<PipeEntry>,
  lift: Text,
  filter_flow: Text,
  clean_loss: Text,
  dirty_loss: Text,
  tariff: Tariff,
  flat_price: Text,
  period_prices: Map<Period, Text>,
  hourly_prices: HourlyEntries,
  quiet_hours: ChosenHours,
  habit_speed: Text,
  habit_hours: ChosenHours,
}

pub Form is Json

pub fn PointEntry.is_blank(self) -> Bool { @flow.is_blank() and @pressure.is_blank() }

pub fn DeviceEntry.is_blank(self) -> Bool {
  @name.is_blank() and @least_flow.is_blank() and @head.is_blank() and @hours.is_blank()
}
