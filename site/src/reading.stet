// Turns the form into a survey, in the rules' own units.
import ./advice { Survey }
import ./day { Day, hours_a_day }
import ./field { Field }
import ./form { Form }
import ./meaning { is_her_day, is_her_equipment, is_her_water, typed }
import ./plumbing { Device, Filter, Fitting, Pipe, Plumbing }
import ./problems { Problem, chart_rows, point_flow, price_field, problems_in }
import ./pump { Point, Pump, Rpm }
import ./setting { Setting }
import ./timer
import ./water { liters_a_cubic_meter, meters_a_bar }

// A variable motor is tried in steps of this many rpm.
pub const speed_step = 50

// `habit` is how the pump is run today, which is none until she has marked some hours.
pub type Reading = complete(survey: Survey, habit: Setting?) | incomplete(List<Problem>)

pub fn read_form(form: Form) -> Reading {
  claim if result is :complete(survey, _) {
    is_her_water(form, survey.liters)
      and is_her_equipment(form, survey.plumbing.devices)
      and is_her_day(form, survey.day)
  }

  found = problems_in(form)
  if not found.is_empty() { return :incomplete(found) }

  survey = Survey {
    pump: read_pump(form),
    speeds: read_speeds(form),
    plumbing: read_plumbing(form),
    liters: read_daily_liters(form),
    day: read_day(form),
  }

  :complete(survey, read_habit(form, survey))
}

// Returns a field's number in smaller units, of which `scale` make one.
fn whole(form: Form, field: Field, scale: Int = 1) -> Int {
  claim if not field.is_optional and not field.is_whole {
    typed(field.text_in(form), scale) == result
  }

  (field.checked_in(form) * F64(scale)).round().to_int_clamped()
}

fn read_daily_liters(form: Form) -> Int {
  claim is_her_water(form, result)

  volume = whole(form, :volume, scale: liters_a_cubic_meter)
  (volume * whole(form, :turnovers, scale: 1_000_000)).ceil_div(1_000_000)
}

fn read_pump(form: Form) -> Pump {
  points = chart_rows(form).map(row => Point {
    flow: point_flow(form, row),
    head: Field.point_pressure(row).checked_in(form) * form.pressure_unit.head,
  })

  Pump {
    chart: points.sorted_by(point => point.flow),
    top_speed: whole(form, :top_speed),
    top_watts: whole(form, :watts),
  }
}

fn read_speeds(form: Form) -> List<Rpm> {
  top = whole(form, :top_speed)
  match form.motor {
    :single => [top]
    :stepped if form.middle_speed.is_blank() => [whole(form, :low_speed), top]
    :stepped => [whole(form, :low_speed), whole(form, :middle_speed), top]
    :variable => speeds_between(whole(form, :low_speed), top, also: habit_speed(form))
  }
}

// Today's speed is tried even if it's between two steps, so that the suggestion is never worse.
pub fn speeds_between(low: Rpm, top: Rpm, also: Rpm? = none) -> List<Rpm> {
  claim every speed: Rpm {
    result.has(speed)
      == (low <= speed <= top
        and (speed % 50 == 0 or speed == low or speed == top or also == speed))
  }

  var speeds = List<Rpm>()
  for speed in low..top + 1 {
    invariant every other: Rpm {
      speeds.has(other)
        == (low <= other < speed
          and (other % 50 == 0 or other == low or other == top or also == other))
    }

    if speed % speed_step == 0 or speed == low or speed == top or also == speed {
      speeds.push(speed)
    }
  }

  speeds
}

fn read_plumbing(form: Form) -> Plumbing {
  claim is_her_equipment(form, result.devices)

  var pipes = List<Pipe>(), devices = List<Device>()
  for row, _ in form.pipes { pipes.push(read_pipe(form, row)) }
  for row, device in form.devices {
    if not device.is_blank() { devices.push(read_device(form, row)) }
  }

  filter = Filter {
    rated_flow: whole(form, :filter_flow, scale: liters_a_cubic_meter),
    clean_head: Field.clean_loss.checked_in(form) * meters_a_bar,
    dirty_head: Field.dirty_loss.checked_in(form) * meters_a_bar,
  }

  Plumbing { pipes, filter, devices, lift: Field.lift.checked_in(form) }
}

fn read_pipe(form: Form, row: Size) -> Pipe {
  Pipe {
    size: form.pipes[row].size,
    meters: Field.pipe_length(row).checked_in(form),
    lines: whole(form, :pipe_lines(row)),
    fittings: Fitting.all.map(fitting => (fitting, whole(form, :fittings(row, fitting)))),
  }
}

fn read_device(form: Form, row: Size) -> Device {
  claim row < form.devices.size and typed(form.devices[row].least_flow, 1000) == result.least_flow

  name = form.devices[row].name.trim()
  Device {
    name: if name.is_empty() { "Equipment {row + 1}" } else { name },
    least_flow: whole(form, :device_flow(row), scale: liters_a_cubic_meter),
    head: Field.device_head(row).checked_in(form),
  }
}

fn read_day(form: Form) -> Day {
  claim is_her_day(form, result)

  Day {
    prices: List.filled_by(
      hours_a_day,
      hour => whole(form, price_field(form, hour), scale: day.price_units_a_euro),
    ),
    quiet: form.quiet_hours,
  }
}

fn habit_speed(form: Form) -> Rpm {
  is_flat_out = form.motor is :single or form.habit_speed.is_blank()
  whole(form, if is_flat_out { :top_speed } else { :habit_speed })
}

fn read_habit(form: Form, survey: Survey) -> Setting? {
  if not form.habit_hours.has(true) { return none }
  Setting { duty: survey.duty_at(habit_speed(form)), pins: timer.pins_for_hours(form.habit_hours) }
}
