import ./example { farmhouse }
import ./form { DeviceEntry, FlowUnit, Motor, PointEntry }
import ./tariff { Period, Tariff }

fn survey_of(form: Form) -> Survey {
  :complete(survey, _) = read_form(form) else panic("the form has problems")
  survey
}

test "the day's water is the volume times the turnovers" {
  expect survey_of(Form { ..farmhouse(), volume: "52,5", turnovers: "1.5" }).liters == 78_750
}

test "the chart is put in order, and in liters an hour and meters" {
  points = [
    PointEntry { flow: "250", pressure: "1" },
    PointEntry {},
    PointEntry { flow: "50", pressure: "2" },
  ]
  form = Form { ..farmhouse(), points, flow_unit: :liters_a_minute, pressure_unit: :bar }
  expect survey_of(form).pump.chart
    == [Point { flow: 3000, head: 20.394 }, Point { flow: 15_000, head: 10.197 }]
}

test "each kind of motor has its own speeds" {
  form = Form { ..farmhouse(), low_speed: "2720", middle_speed: "2800", top_speed: "2875" }
  expect survey_of(Form { ..form, habit_speed: "2777" }).speeds
    == [2720, 2750, 2777, 2800, 2850, 2875]
  expect survey_of(Form { ..form, motor: :stepped }).speeds == [2720, 2800, 2875]
  expect survey_of(Form { ..form, motor: :stepped, middle_speed: "" }).speeds == [2720, 2875]
  expect survey_of(Form { ..form, motor: :single }).speeds == [2875]
}

test "the three periods fall on Spain's hours" {
  expect survey_of(farmhouse()).day.prices.map(price => price / 10_000)
    == [9, 9, 9, 9, 9, 9, 9, 9, 14, 14, 22, 22, 22, 22, 14, 14, 14, 14, 22, 22, 22, 22, 14, 14]
}

test "the hungriest equipment sets the least flow" {
  devices = [DeviceEntry { least_flow: "3" }, DeviceEntry {}, DeviceEntry { least_flow: "6.5" }]
  expect survey_of(Form { ..farmhouse(), devices }).plumbing.least_flow() == 6500
}

test "equipment's hours are rounded up to a quarter, and a blank is none" {
  devices = [" ", "0,25", "0.2500001", "3", "11,1", "23.76", "24"].map(hours => DeviceEntry {
    least_flow: "3",
    hours,
  })

  expect survey_of(Form { ..farmhouse(), devices }).plumbing.devices.map(device => device.quarters)
    == [none, 1, 2, 12, 45, 96, 96]
}

// These are all of the example's boxes, whether or not they're in use.
fn every_field() -> List<Field> {
  var fields: List<Field> = [
    :volume, :turnovers, :device_flow(0), :device_head(0), :device_hours(0), :top_speed,
    :middle_speed, :low_speed, :habit_speed, :watts, :lift, :filter_flow, :clean_loss, :dirty_loss,
    :flat_price,
  ]

  for row in 0..5 { fields.extend([:point_flow(row), :point_pressure(row)]) }
  for row in 0..2 {
    fields.extend([:pipe_length(row), :pipe_lines(row)])
    for fitting in Fitting.all { fields.push(:fittings(row, fitting)) }
  }

  for period in Period.all { fields.push(:period_price(period)) }
  for hour in 0..24 { fields.push(:hour_price(hour)) }
  fields
}

// The reader panics at a box that wasn't checked, and no proof rules that out.
test "a mistake in any box is reported there, or else makes no difference" {
  form = Form { ..farmhouse(), motor: each(Motor.all), tariff: each(Tariff.all) }
  sound = read_form(form)
  for field in every_field() {
    for mistake in ["x", "-1", "99999"] {
      var changed = copy form
      field.write(edit changed, mistake)
      match read_form(changed) {
        :incomplete(found) => expect found.map(problem => problem.field) == [field]
        else => expect read_form(changed) == sound
      }
    }
  }
}

test "any one box at either end of its range is refused or can be advised on" {
  form = Form { ..farmhouse(), motor: :stepped, tariff: each(Tariff.all) }
  for field in every_field() {
    for text in ["", "{field.low}", "{field.high_in(form)}"] {
      var changed = copy form
      field.write(edit changed, text)
      match read_form(changed) {
        :incomplete(found) => expect not found.is_empty()
        :complete(survey, _) => expect advice.advise(survey).trials.size == survey.speeds.size
      }
    }
  }
}

test "the least and the most water that she can ask for are read exactly" {
  expect survey_of(Form { ..farmhouse(), volume: "1", turnovers: "0.1" }).liters == 100
  expect survey_of(Form { ..farmhouse(), volume: "999", turnovers: "12" }).liters == 11_988_000
  expect survey_of(Form { ..farmhouse(), volume: "1.001", turnovers: "0.1" }).liters == 101
}

type Entry = lowest | highest | blank | halfway

test "whatever a field accepts can be advised on" (
  entries: [(Field, Entry)],
  motor: Motor,
  tariff: Tariff,
  flow_unit: FlowUnit,
) {
  var form = Form { ..farmhouse(), motor, tariff, flow_unit }
  for (field, entry) in entries {
    var changed = copy form
    field.write(edit changed, match entry {
      :lowest => "{field.low}"
      :highest => "{field.high_in(form)}"
      :blank => ""
      :halfway => "{(field.high_in(form) / 2.0).round()}"
    })

    if read_form(changed) is :complete(..) { form = changed }
  }

  survey = survey_of(form)
  expect advice.advise(survey).trials.size == survey.speeds.size
}

test "full speed gives a heat pump that needs 14 m³/h only 13,460 liters an hour" {
  devices = farmhouse().devices + [DeviceEntry { least_flow: "14", head: "1", hours: "2" }]
  survey = survey_of(Form { ..farmhouse(), devices, can_change_speed: each(false, true) })
  expect advice.advise(survey).verdict == :too_weak(:too_little_flow(13_460, 14_000))
}
