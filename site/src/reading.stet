// Turns the form into a survey, in the rules' own units.
import ./advice { Survey }
import ./day { Day, Price, hours_a_day, quarters_an_hour }
import ./field { Field }
import ./form { Form }
import ./form_parts { chart_rows, habit_speed, point_flow, price_field }
import ./meaning {
  are_her_speeds, is_her_day, is_her_device, is_her_equipment, is_her_habit, is_her_timer,
  is_her_water, motor_offers, todays_speed, typed_whole,
}
import ./plumbing { Device, Filter, Fitting, Pipe, Plumbing }
import ./problems { Problem, problems_in }
import ./pump { Point, Pump, Rpm }
import ./setting { Setting }
import ./timer
import ./water { liters_a_cubic_meter, meters_a_bar }

// A variable motor is tried in steps of this many rpm.
pub const speed_step = 50

// `habit` is how the pump is run today, which is none until she has marked some hours.
pub type Reading = complete(survey: Survey, habit: Setting?) | incomplete(List<Problem>)

pub fn read_form(form: Form) -> Reading {
  claim if result is :complete(survey, habit) {
    is_her_water(form, survey.liters)
      and is_her_equipment(form, survey.plumbing.devices)
      and is_her_day(form, survey.day)
      and are_her_speeds(form, survey)
      and is_her_timer(form, survey)
      and is_her_habit(form, survey, habit)
  }

  found = problems_in(form)
  if not found.is_empty() { return :incomplete(found) }

  survey = Survey {
    pump: read_pump(form),
    speeds: read_speeds(form),
    can_change_speed: form.can_change_speed and form.motor is not :single,
    runs_through_stops: form.runs_through_stops,
    plumbing: read_plumbing(form),
    liters: read_daily_liters(form),
    day: read_day(form),
  }

  :complete(survey, read_habit(form, survey))
}

fn read_daily_liters(form: Form) -> Int {
  claim is_her_water(form, result)

  volume = Field.volume.whole_in(form, scale: liters_a_cubic_meter)
  (volume * Field.turnovers.whole_in(form, scale: 1_000_000)).ceil_div(1_000_000)
}

fn read_pump(form: Form) -> Pump {
  claim typed_whole(form.top_speed) == result.top_speed

  points = chart_rows(form).map(row => Point {
    flow: point_flow(form, row),
    head: Field.point_pressure(row).checked_in(form) * form.pressure_unit.head,
  })

  Pump {
    chart: points.sorted_by(point => point.flow),
    top_speed: Field.top_speed.whole_in(form),
    top_watts: Field.watts.whole_in(form),
  }
}

fn read_speeds(form: Form) -> List<Rpm> {
  claim every speed: Rpm { result.has(speed) == motor_offers(form, speed) }

  top = Field.top_speed.whole_in(form)
  match form.motor {
    :single => [top]
    :stepped if form.middle_speed.is_blank() => [Field.low_speed.whole_in(form), top]
    :stepped => [Field.low_speed.whole_in(form), Field.middle_speed.whole_in(form), top]
    :variable => speeds_between(Field.low_speed.whole_in(form), top, also: habit_speed(form))
  }
}

// Today's speed is tried even if it's between two steps, so that the suggestion is never worse.
pub fn speeds_between(low: Rpm, top: Rpm, also: Rpm? = none) -> List<Rpm> {
  claim every speed: Rpm {
    result.has(speed)
      == (low <= speed <= top
        and (speed % 50 == 0 or speed == low or speed == top or also == speed))
  }

  var speeds = List<Rpm>()
  for speed in low..top + 1 {
    invariant every other: Rpm {
      speeds.has(other)
        == (low <= other < speed
          and (other % 50 == 0 or other == low or other == top or also == other))
    }

    if speed % speed_step == 0 or speed == low or speed == top or also == speed {
      speeds.push(speed)
    }
  }

  speeds
}

fn read_plumbing(form: Form) -> Plumbing {
  claim is_her_equipment(form, result.devices)

  var pipes = List<Pipe>(), devices = List<Device>()
  for row, _ in form.pipes { pipes.push(read_pipe(form, row)) }
  for row, device in form.devices {
    if not device.is_blank() { devices.push(read_device(form, row)) }
  }

  filter = Filter {
    rated_flow: Field.filter_flow.whole_in(form, scale: liters_a_cubic_meter),
    clean_head: Field.clean_loss.checked_in(form) * meters_a_bar,
    dirty_head: Field.dirty_loss.checked_in(form) * meters_a_bar,
  }

  Plumbing { pipes, filter, devices, lift: Field.lift.checked_in(form) }
}

fn read_pipe(form: Form, row: Size) -> Pipe {
  Pipe {
    size: form.pipes[row].size,
    meters: Field.pipe_length(row).checked_in(form),
    lines: Field.pipe_lines(row).whole_in(form),
    fittings: Fitting.all.map(fitting => (fitting, Field.fittings(row, fitting).whole_in(form))),
  }
}

fn read_device(form: Form, row: Size) -> Device {
  claim row < form.devices.size and is_her_device(form.devices[row], result)

  name = form.devices[row].name.trim()
  Device {
    name: if name.is_empty() { "Equipment {row + 1}" } else { name },
    least_flow: Field.device_flow(row).whole_in(form, scale: liters_a_cubic_meter),
    head: Field.device_head(row).checked_in(form),
    quarters: read_quarters(form, :device_hours(row)),
  }
}

fn read_quarters(form: Form, field: Field) -> Int? {
  if field.text_in(form).is_blank() { return none }
  (field.checked_in(form) * F64(quarters_an_hour)).ceil().to_int_clamped()
}

fn read_day(form: Form) -> Day {
  claim is_her_day(form, result)

  Day {
    prices: List.filled_by(hours_a_day, hour => read_price(form, price_field(form, hour))),
    weekend_price: if form.tariff is :periods {
      read_price(form, :period_price(:cheap))
    } else {
      none
    },
    quiet: form.quiet_hours,
  }
}

fn read_price(form: Form, field: Field) -> Price {
  field.whole_in(form, scale: day.price_units_a_euro)
}

fn read_habit(form: Form, survey: Survey) -> Setting? {
  claim is_her_habit(form, survey, result)

  if not form.habit_hours.has(true) { return none }
  Setting { duty: survey.duty_at(habit_speed(form)), pins: timer.pins_for_hours(form.habit_hours) }
}
