// The form's number fields: where each one is, what it's called and what it accepts.
import ./day { Hour, price_limit_in_euros }
import ./form { Form }
import ./plumbing { Fitting }
import ./tariff { Period }

pub table Section | label: Str {
  pump            | "Pump"
  plumbing        | "Plumbing"
  pool            | "Pool"
  prices          | "Prices"
}

const dearest = F64(price_limit_in_euros)

// A field accepts numbers from `low` to `high`, and a blank too if it is optional.
pub table Field | section: Section | unit: Str | low: F64 | high: F64 | is_whole: Bool
    | is_optional: Bool {
  volume                                | :pool     | "m³"    | 1.0   | 999.0    | false | false
  turnovers                             | :pool     | "a day" | 0.1   | 12.0     | false | false
  device_flow(row: Size)                | :pool     | "m³/h"  | 0.1   | 120.0    | false | false
  device_head(row: Size)                | :pool     | "m"     | 0.0   | 20.0     | false | true
  device_hours(row: Size)               | :pool     | "h"     | 0.25  | 24.0     | false | true
  top_speed                             | :pump     | "rpm"   | 500.0 | 6000.0   | true  | false
  middle_speed                          | :pump     | "rpm"   | 100.0 | 6000.0   | true  | true
  low_speed                             | :pump     | "rpm"   | 100.0 | 6000.0   | true  | false
  habit_speed                           | :pump     | "rpm"   | 100.0 | 6000.0   | true  | true
  watts                                 | :pump     | "W"     | 50.0  | 20_000.0 | true  | false
  point_flow(row: Size)                 | :pump     | ""      | 0.0   | 0.0      | false | false
  point_pressure(row: Size)             | :pump     | ""      | 0.0   | 0.0      | false | false
  pipe_length(row: Size)                | :plumbing | "m"     | 0.1   | 500.0    | false | false
  pipe_lines(row: Size)                 | :plumbing | ""      | 1.0   | 10.0     | true  | false
  fittings(row: Size, fitting: Fitting) | :plumbing | ""      | 0.0   | 99.0     | true  | true
  lift                                  | :plumbing | "m"     | 0.0   | 50.0     | false | true
  filter_flow                           | :plumbing | "m³/h"  | 1.0   | 200.0    | false | false
  clean_loss                            | :plumbing | "bar"   | 0.0   | 3.0      | false | false
  dirty_loss                            | :plumbing | "bar"   | 0.0   | 3.0      | false | false
  flat_price                            | :prices   | "€/kWh" | 0.0   | dearest  | false | false
  period_price(period: Period)          | :prices   | "€/kWh" | 0.0   | dearest  | false | false
  hour_price(hour: Hour)                | :prices   | "€/kWh" | 0.0   | dearest  | false | false
}

pub fn Field.label(self) -> Text {
  match self {
    :volume => "Volume"
    :turnovers => "Turnovers"
    :device_flow(row) => "Equipment {row + 1} minimum flow"
    :device_head(row) => "Equipment {row + 1} head loss"
    :device_hours(row) => "Equipment {row + 1} hours a day"
    :top_speed => "Full speed"
    :middle_speed => "Middle speed"
    :low_speed => "Slowest speed"
    :habit_speed => "Speed today"
    :watts => "Full power"
    :point_flow(row) => "Point {row + 1} flow"
    :point_pressure(row) => "Point {row + 1} pressure"
    :pipe_length(row) => "Pipe {row + 1} length"
    :pipe_lines(row) => "Pipe {row + 1} lines"
    :fittings(row, fitting) => "Pipe {row + 1} {fitting.label.lower_ascii()}"
    :lift => "Outlet height"
    :filter_flow => "Rated flow"
    :clean_loss => "Clean loss"
    :dirty_loss => "Dirty loss"
    :flat_price => "Price"
    :period_price(period) => "{period.label} price"
    :hour_price(hour) => "Price at {hour.zero_pad(2)}:00"
  }
}

// Returns none if the field's row has gone, as it may have if another tab removed it.
fn place(form: Form, field: Field) -> edit Text? {
  match field {
    :volume => form.volume
    :turnovers => form.turnovers
    :device_flow(row) => (try form.devices.get(row)).least_flow
    :device_head(row) => (try form.devices.get(row)).head
    :device_hours(row) => (try form.devices.get(row)).hours
    :top_speed => form.top_speed
    :middle_speed => form.middle_speed
    :low_speed => form.low_speed
    :habit_speed => form.habit_speed
    :watts => form.watts
    :point_flow(row) => (try form.points.get(row)).flow
    :point_pressure(row) => (try form.points.get(row)).pressure
    :pipe_length(row) => (try form.pipes.get(row)).meters
    :pipe_lines(row) => (try form.pipes.get(row)).lines
    :fittings(row, fitting) => (try form.pipes.get(row)).fittings.get(fitting)
    :lift => form.lift
    :filter_flow => form.filter_flow
    :clean_loss => form.clean_loss
    :dirty_loss => form.dirty_loss
    :flat_price => form.flat_price
    :period_price(period) => form.period_prices.get(period)
    :hour_price(hour) => form.hourly_prices[hour]
  }
}

pub fn Field.text_in(self, form: Form) -> Text { place(form, self) else "" }

pub fn Field.write(self, edit form: Form, text: Str) {
  match self {
    :fittings(row, fitting) => if edit form.pipes.get(row) is some(pipe) {
      pipe.fittings[fitting] = text
    }
    :period_price(period) => form.period_prices[period] = text
    else => if edit place(edit form, self) is some(entry) { entry = text }
  }
}

// Returns none unless the field holds a number that it accepts.
pub fn Field.number_in(self, form: Form) -> F64? {
  number = try read_number(@text_in(form), @is_whole)
  if not (@low <= number <= @high_in(form)) or (@is_whole and number != number.round()) {
    return none
  }

  number
}

// This is for a field that's been checked. One that's optional and blank counts as zero.
pub fn Field.checked_in(self, form: Form) -> F64 {
  if @is_optional and @text_in(form).is_blank() { return 0.0 }
  @number_in(form) else panic("the field wasn't checked")
}

// Returns a checked field's number in smaller units, of which `scale` make one.
pub fn Field.whole_in(self, form: Form, scale: Int = 1) -> Int {
  claim if not (@is_optional and @text_in(form).is_blank()) {
    read_number(@text_in(form), @is_whole) is some(number)
      and result == (number * F64(scale)).round().to_int_clamped()
  }

  (@checked_in(form) * F64(scale)).round().to_int_clamped()
}

// The chart's limits depend on its units.
pub fn Field.high_in(self, form: Form) -> F64 {
  match self {
    :point_flow(_) => form.flow_unit.most
    :point_pressure(_) => form.pressure_unit.most
    else => @high
  }
}

// A comma and a point both mark the decimals. In a whole number they may mark the thousands
// instead, since a motor's plate says 2.850 in Spain and 2,850 in England.
pub fn read_number(text: Str, is_whole: Bool = false) -> F64? {
  spelled = text.trim().replace(",", ".")
  if is_whole
      and spelled.cut('.') is (thousands, some(rest))
      and rest.size == 3
      and rest.bytes.all(byte => byte.is_digit()) {
    return "{thousands}{rest}".to_float()
  }

  spelled.to_float()
}
