// Finds what's missing from the form, or can't be right.
import ./day { hours_a_day }
import ./field { Field }
import ./form { Form }
import ./form_parts { chart_rows, habit_speed, point_flow, price_field }
import ./meaning { offers_full_and_todays_speed }
import ./plumbing { Fitting }

pub data Problem { field: Field, message: Text }

// Fields are compared with each other only once they all hold numbers.
pub fn problems_in(form: Form) -> List<Problem> {
  claim if result.is_empty() { form.motor is :single or offers_full_and_todays_speed(form) }

  unread = fields_in_use(form).filter_map(field => entry_problem(form, field))
  if not unread.is_empty() { return unread }

  chart_problems(form) + [speed_problem(form), filter_problem(form)].filter_map(found => found)
}

// A row that's wholly blank is skipped, and so is a field that's hidden by the motor or the tariff.
fn fields_in_use(form: Form) -> List<Field> {
  var fields: List<Field> = [:volume, :turnovers]
  for row, device in form.devices {
    if not device.is_blank() {
      fields.extend([:device_flow(row), :device_head(row), :device_hours(row)])
    }
  }

  fields.extend([:top_speed, :watts])
  if form.motor is not :single { fields.extend([:low_speed, :habit_speed]) }
  if form.motor is :stepped { fields.push(:middle_speed) }
  for row in chart_rows(form) { fields.extend([:point_flow(row), :point_pressure(row)]) }
  for row, _ in form.pipes {
    fields.extend([:pipe_length(row), :pipe_lines(row)])
    for fitting in Fitting.all { fields.push(:fittings(row, fitting)) }
  }

  fields.extend([:filter_flow, :clean_loss, :dirty_loss, :lift])
  for hour in 0..hours_a_day {
    if not fields.has(price_field(form, hour)) { fields.push(price_field(form, hour)) }
  }

  fields
}

fn entry_problem(form: Form, field: Field) -> Problem? {
  if field.number_in(form) is not none { return none }
  if field.is_optional and field.text_in(form).is_blank() { return none }

  kind = if field.is_whole { "a whole number" } else { "a number" }
  (low, high) = (field.low.without_exponent(), field.high_in(form).without_exponent())
  Problem { field, message: "{field.label()} needs {kind} from {low} to {high}." }
}

fn chart_problems(form: Form) -> List<Problem> {
  rows = chart_rows(form).sorted_by(row => point_flow(form, row))
  if rows.size < 2 {
    blank = form.points.find_where(point => point.is_blank()) else 0
    return [Problem { field: :point_flow(blank), message: "The chart needs at least two points." }]
  }

  var found = List<Problem>()
  for at in 1..rows.size {
    if pair_problem(form, rows[at - 1], rows[at]) is some(problem) { found.push(problem) }
  }

  found
}

fn pair_problem(form: Form, left: Size, right: Size) -> Problem? {
  if point_flow(form, left) == point_flow(form, right) {
    message = "Points {left + 1} and {right + 1} have the same flow."
    return Problem { field: :point_flow(right), message }
  }

  if Field.point_pressure(right).checked_in(form) > Field.point_pressure(left).checked_in(form) {
    message =
      "Point {right + 1} has more flow than point {left + 1}, so it can't have more pressure."
    return Problem { field: :point_pressure(right), message }
  }

  none
}

fn speed_problem(form: Form) -> Problem? {
  claim if result is none and form.motor is not :single { offers_full_and_todays_speed(form) }

  if form.motor is :single { return none }

  (low, top) = (Field.low_speed.whole_in(form), Field.top_speed.whole_in(form))
  if low >= top {
    return Problem { field: :low_speed, message: "The slowest speed has to be below full speed." }
  }

  has_middle = form.motor is :stepped and not form.middle_speed.is_blank()
  middle = if has_middle { some(Field.middle_speed.whole_in(form)) } else { none }
  if middle is some(speed) and not (low < speed < top) {
    return Problem {
      field: :middle_speed,
      message: "The middle speed has to be between the other two.",
    }
  }

  habit = habit_speed(form)
  is_possible = if form.motor is :stepped {
    habit == low or middle == habit or habit == top
  } else {
    low <= habit <= top
  }

  if is_possible { return none }
  Problem { field: :habit_speed, message: "Today's speed has to be one that the motor can run at." }
}

fn filter_problem(form: Form) -> Problem? {
  if Field.dirty_loss.checked_in(form) >= Field.clean_loss.checked_in(form) { return none }
  Problem {
    field: :dirty_loss,
    message: "A dirty filter can't lose less pressure than a clean one.",
  }
}
