// How figures are written on the page.
import ./day { quarters_an_hour }
import ./duty { ChartGap }
import ./setting { Outcome }
import ./timer { Run }

pub fn rpm(speed: Int) -> Text { "{speed.with_commas()} rpm" }

// This rounds down, so that the pump is never credited with more than it moves.
pub fn cubic_meters(liters: Int) -> Text {
  spec tenths = liters / 100
  claim if liters >= 0 { result == "{(tenths / 10).with_commas()}.{tenths % 10}" }

  "{(liters / 1000).with_commas()}.{liters % 1000 / 100}"
}

pub fn volume(liters: Int) -> Text { "{cubic_meters(liters)} m³" }

pub fn flow(liters_an_hour: Int) -> Text { "{volume(liters_an_hour)}/h" }

// Rounds down to as many decimals as `need` has, so that the two can be compared as they're
// written.
pub fn volume_beside(liters: Int, need: Int) -> Text {
  if need % 100 == 0 { return volume(liters) }

  decimals = if need % 10 == 0 {
    (liters % 1000 / 10).zero_pad(2)
  } else {
    (liters % 1000).zero_pad(3)
  }

  "{(liters / 1000).with_commas()}.{decimals} m³"
}

pub fn exact_volume(liters: Int) -> Text { volume_beside(liters, liters) }

// Rounds a need up to what `cubic_meters` can show, so that a shortfall never looks like enough.
pub fn rounded_up(liters: Int) -> Int {
  claim result % 100 == 0 and liters <= result < liters + 100

  liters.ceil_div(100) * 100
}

pub fn euros(cents: Int) -> Text {
  sign = if cents < 0 { "−" } else { "" }
  "{sign}€{(cents.abs() / 100).with_commas()}.{(cents.abs() % 100).zero_pad(2)}"
}

pub fn kilowatt_hours(watt_hours: Int) -> Text { "{((watt_hours + 500) / 1000).with_commas()} kWh" }

// A timer has no 24:00, so the end of the day is 00:00 too.
pub fn clock(quarter: Int) -> Text {
  spec minutes = quarter * 15 % 1440
  claim if quarter >= 0 {
    result == "{(minutes / 60).zero_pad(2)}:{(minutes % 60).zero_pad(2)}"
  }

  "{(quarter / quarters_an_hour % 24).zero_pad(2)}:{(quarter % quarters_an_hour * 15).zero_pad(2)}"
}

pub fn times(run: Run) -> Text {
  if run.stop - run.start == day.quarters_a_day { return "All day and night" }
  "{clock(run.start)}–{clock(run.stop)}"
}

pub fn duration(quarters: Int) -> Text {
  match (quarters / quarters_an_hour, quarters % quarters_an_hour * 15) {
    (hours, 0) => "{hours.with_commas()} h"
    (0, minutes) => "{minutes} min"
    (hours, minutes) => "{hours.with_commas()} h {minutes} min"
  }
}

// Says why a speed can't be used.
pub fn objection(outcome: Outcome) -> Text {
  match outcome {
    :works(_) => ""
    :no_flow => "No flow"
    :too_little_flow => "Too little flow"
    :too_long(quarters) => "Needs {duration(quarters)}"
  }
}

pub fn missing_point(gap: ChartGap, subject: Str = "The flow") -> Text {
  match gap {
    :before_start => "{subject} is below the first point of your chart, so only that point's pressure is counted. Add a point with less flow."
    :past_end => "{subject} runs off the end of your chart, so only that much is counted. Add a point with more flow."
  }
}

expect flow(4999) == "4.9 m³/h" and volume(rounded_up(1_200_001)) == "1,200.1 m³"
expect volume_beside(5099, 5080) == "5.09 m³" and exact_volume(1_200_001) == "1,200.001 m³"
expect euros(123_405) == "€1,234.05" and euros(-7) == "−€0.07"
expect times(Run { start: 89, stop: 96 }) == "22:15–00:00"
expect times(Run { start: 0, stop: 96 }) == "All day and night"
expect [3, 8, 39].map(duration) == ["45 min", "2 h", "9 h 45 min"]
