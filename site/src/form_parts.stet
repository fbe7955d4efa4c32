// Reads the parts of the form that problems.stet and reading.stet both need.
import ./day { Hour }
import ./field { Field }
import ./form { Form }
import ./meaning { todays_speed }
import ./tariff

// Returns the positions of the points that aren't blank.
pub fn chart_rows(form: Form) -> List<Size> {
  var rows = List<Size>()
  for row, point in form.points {
    if not point.is_blank() { rows.push(row) }
  }

  rows
}

// Returns the flow of one of the chart's points, in whole liters an hour.
pub fn point_flow(form: Form, row: Size) -> Int {
  (Field.point_flow(row).checked_in(form) * form.flow_unit.liters_an_hour).round().to_int_clamped()
}

// A blank means that she runs it at full speed.
pub fn habit_speed(form: Form) -> Int {
  claim todays_speed(form) == result

  is_flat_out = form.motor is :single or form.habit_speed.is_blank()
  if is_flat_out { Field.top_speed.whole_in(form) } else { Field.habit_speed.whole_in(form) }
}

// Returns the box that has an hour's price, in the tariff that she chose.
pub fn price_field(form: Form, hour: Hour) -> Field {
  match form.tariff {
    :flat => :flat_price
    :periods => :period_price(tariff.period_at(hour))
    :hourly => :hour_price(hour)
  }
}
