// Writes the text that price_list.tests and paste_dialog.tests paste.
import ./day { Hour }

pub fn hour_lines(line: fn(Int) -> Text) -> List<Text> { List.filled_by(24, hour => line(hour)) }

pub fn clock(hour: Int) -> Text { "{hour.zero_pad(2)}:00" }

// Ways to write an hour.

// The hour goes between `before` and `after`.
pub table Stamp | before: Str            | after: Str         | digits: Size {
  slashes       | "08/01/2027 "          | ":00"              | 2
  short         | "8/1/27\t"             | ":00"              | 1
  no_year       | "08/01 "               | ":00h"             | 2
  points        | "28.01.2027;"          | ":00"              | 2
  dashes        | "08-01-2027 - "        | ":00"              | 2
  iso           | "2027-01-08T"          | ":00:00"           | 2
  zoned         | "2027-01-08T"          | ":00:00.000+01:00" | 2
  packed        | "20270108 "            | ":00"              | 2
  weekday       | "Vie, 08/01/2027: "    | ":00"              | 1
  spanish       | "8 de enero de 2027, " | ":00"              | 1
  english       | "Jan 8 "               | ":00"              | 2
}

pub type Labels =
  | from_zero
  | from_one
  | numbered
  | lettered
  | clock
  | pointed
  | span
  | clock_span
  | pointed_span
  | two_numbers
  | spoken
  | dated_number
  | dated(Stamp)

pub fn label(labels: Labels, hour: Int) -> Text {
  (start, end) = (hour.zero_pad(2), (hour + 1).zero_pad(2))
  match labels {
    :from_zero => "{hour}"
    :from_one => "{hour + 1}"
    :numbered => "{hour + 1}."
    :lettered => "H{end}"
    :clock => "{start}:00"
    :pointed => "{start}.00h"
    :span => "{hour}-{hour + 1}"
    :clock_span => "{start}:00 – {((hour + 1) % 24).zero_pad(2)}:00"
    :pointed_span => "{start}.00-{end}.00"
    :two_numbers => "{hour};{hour + 1}"
    :spoken => "De {hour}h a {hour + 1}h"
    :dated_number => "3 Jan {hour}"
    :dated(stamp) => "{stamp.before}{hour.zero_pad(stamp.digits)}{stamp.after}"
  }
}

// Ways to write a price.

pub fn in_euros(cents: u8, mark: Str) -> Text { "{cents / 100}{mark}{(cents % 100).zero_pad(2)}" }

pub type Thousandths = Int where 0 <= it <= 5000

// This is how a spreadsheet writes a price, with no decimals if it's whole.
pub fn spelled(price: Thousandths, mark: Str) -> Text {
  if price % 1000 == 0 {
    "{price / 1000}"
  } else {
    "{price / 1000}{mark}{(price % 1000).zero_pad(3)}"
  }
}

// The digits go between `before` and `after`.
pub table Units | before: Str | after: Str {
  bare          | ""          | ""
  euro_first    | "€"         | ""
  euro_apart    | "€\u{a0}"   | " /kWh"
  euro_around   | "€"         | "/kWh"
  euro_last     | ""          | "€"
  euro_spaced   | ""          | " €"
  for_a_unit    | ""          | "€/kWh"
  spaced_units  | ""          | " € / kWh"
}

// A negative price has its dash in place of ~, and its digits in place of #.
pub const negatives = [
  "~#", "~€#", "€~#", "~ #", "~    # €", "~ € #", "€ ~\t#", "~\u{a0}€#/kWh", "~\u{202f} #",
  "~\u{200e} #", "~EUR #", "~ EUR #", "#~", "# €~", "(#)", "( # )", "(€ # )", "€ (#)",
]

pub const dashes = ["-", "−", "‐", "‑", "‒", "–", "—", "―", "﹣", "－"]

// Ways to lay out a table, and to spoil one.

// Each is what goes between two columns, and the decimal mark that's used with it.
pub const styles = [("\t", ","), (";", ","), (" ", "."), (",", "."), (",\"", ",")]

// Each is what goes before the hour, between it and the price and after that, and the decimal mark.
pub const columns = [
  ("", "\t", "", ","), ("", ";", "", ","), ("", " ", "", "."), ("", ", ", "", ","),
  ("", ",", "", "."), ("", ",\"", "\"", ","), ("\"", "\",", "", "."), ("\"", "\",\"", "\"", ","),
]

// Where a flaw has no hour, every line has it.
pub type Flaw =
  | blank(Hour?)
  | figure_before(Hour?)
  | figure_after(Hour?)
  | left_out(Hour)
  | copied(Hour, Hour)
  | swapped(Hour, Hour)
  | starts_at(Hour)
  | backward
  | two_columns
  | one_row
  | split_lines

// Each line has the hour's head, then `gap` and then its price, apart from any flaw.
pub fn table_of(heads: [Text], gap: Str, prices: [Text], flaw: Flaw? = none) -> List<Text> {
  sound = hour_lines(hour => "{heads[hour]}{gap}{prices[hour]}")
  var lines = copy sound
  match flaw {
    none => {}
    some(:blank(at)) => for hour in hours_of(at) { lines[hour] = "{heads[hour]}{gap}" }
    some(:figure_before(at)) => for hour in hours_of(at) {
      lines[hour] = "{heads[hour]} Period 3{gap}{prices[hour]}"
    }
    some(:figure_after(at)) => for hour in hours_of(at) { lines[hour].add(" Period 3") }
    some(:left_out(hour)) => _ = lines.remove(hour)
    some(:copied(from, to)) => lines[to] = sound[from]
    some(:swapped(first, second)) => lines.swap(first, second)
    some(:starts_at(hour)) => lines = sound[hour..] + sound[..hour]
    some(:backward) => lines.reverse()
    some(:two_columns) => lines = List.filled_by(12, hour => "{sound[hour]}{gap}{sound[hour + 12]}")
    some(:one_row) => lines = [sound.join(gap)]
    some(:split_lines) => lines = hour_lines(hour => "{heads[hour]}\n{prices[hour]}")
  }

  lines
}

fn hours_of(hour: Hour?) -> List<Int> {
  if hour is some(only) { [only] } else { List.filled_by(24, every_hour => every_hour) }
}
