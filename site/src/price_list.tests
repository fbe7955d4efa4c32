fn prices_with(mark: Str) -> List<Text> { List.filled_by(24, hour => "0{mark}1{hour.zero_pad(2)}") }

test "prices may be in a row or a column" {
  expect read_prices(prices_with(".").join(each(" ", "\t", "\n", "\r\n", ",", ", ", ";")))
    == prices_with(".")
  expect read_prices(prices_with(",").join(each(" ", "\t", "\n", ", ", ";"))) == prices_with(",")
}

test "headings, hours and units are passed over" {
  var text = "Hora\tPrecio\n\n"
  for hour, price in prices_with(",") { text.add("{hour}:00 - {hour + 1}:00\t{price}€/kWh\n") }

  expect read_prices(text) == prices_with(",")
}

test "a row's number beside its hour is one figure too many" {
  lines = List.filled_by(24, hour => "{hour}\t{hour}:00 - {hour + 1}:00\t0,1€/kWh")
  expect read_prices(lines.join("\n")) fails :unreadable("0\t0:00 - 1:00\t0,1€/kWh")
}

test "a list that's too short or too long is refused" {
  expect read_prices("") fails :wrong_count(0)
  expect read_prices("0.1\n".repeat(25)) fails :wrong_count(25)
  expect read_prices("0 0,1\n".repeat(11)) fails :wrong_count(22)

  count = each(7, 12, 23, 25)
  gap = each(" ", ":00 ")
  lines = List.filled_by(count, hour => "{hour}{gap}0,1")
  expect read_prices(lines.join("\n")) fails :wrong_count(found) and found == count
}

test "a price for a megawatt hour is refused, and so is a negative one" {
  expect read_prices("0.1 ".repeat(23) + "132.5") fails :out_of_range(_, "132.5")
  expect read_prices("0.1 ".repeat(23) + "−0.01") fails :out_of_range(_, "-0.01")
}

test "a date with points in it doesn't split a price at its comma" {
  lines = List.filled_by(24, hour => "08.01.2027 {hour} 0,004")
  expect read_prices(lines.join("\n")).all(price => price == "0,004")
}

fn numbered(mark: Str, price: Str) -> List<Text> {
  List.filled_by(24, hour => "{hour}{mark}{price}")
}

test "an hour whose price is missing isn't given its own number as a price" {
  var lines = numbered("\t", "0,12")
  lines[0] = each("0\t", "0\tn/d")
  expect read_prices(lines.join("\n")) fails :unreadable(line) and line == lines[0].trim()
  lines[0] = "0\t–0,01"
  expect read_prices(lines.join("\n")) fails :out_of_range("0\t–0,01", "-0,01")
}

test "a free hour in a CSV file isn't read as 3,0 euros" {
  var lines = numbered(",", "0.12")
  lines[3] = "3,0"
  expect read_prices(lines.join("\n")) fails :unreadable("3,0")
}

test "a table in two columns isn't read across, as if noon came after midnight" {
  lines = List.filled_by(12, hour => "{hour}:00\t0,2\t{hour + 12}:00\t0,1")
  expect read_prices(lines.join("\n")) fails :unreadable("0:00\t0,2\t12:00\t0,1")
}

test "a list with the cheapest hour first isn't read as if it began at midnight" {
  lines = ["14:00 0,05"] + numbered(":00 ", "0,2").filter(line => not line.starts_with("14"))
  expect read_prices(lines.join("\n")) fails :out_of_order("14:00 0,05")
}

test "a date with no hour, a 12-hour clock and several prices to an hour are refused" {
  text = each(
    "08/01/2027 0,1\n".repeat(24),
    List.filled_by(24, hour => "{(hour + 11) % 12 + 1}:00 0,1").join("\n"),
    List.filled_by(4, row => "{6 * row}:00" + " 0,1".repeat(6)).join("\n"),
    "08/01/2027" + " 0,1".repeat(24),
  )

  expect read_prices(text) fails :unreadable(line) | :out_of_order(line) and line == text.lines()[0]
}

test "after a date, a 12-hour clock is refused, and a bare hour has to be in order" {
  twelves = List.filled_by(24, hour => "08/01/2027 {(hour + 11) % 12 + 1}:00 0,{100 + hour}")
  expect read_prices(twelves.join("\n")) fails :out_of_order("08/01/2027 12:00 0,100")

  lines = List.filled_by(24, hour => "08/01/2027 {hour} 0,{100 + hour}")
  expect read_prices(lines.join("\n")) == prices_with(",")
  expect read_prices(lines.reversed().join("\n")) fails :out_of_order("08/01/2027 23 0,123")
}

test "rows of prices alone may begin with whole numbers, as if they were hours" {
  expect read_prices(List.filled_by(4, row => "{row}" + " 0,1".repeat(5)).join("\n"))[6] == "1"
  expect read_prices("0 0,1\n".repeat(12))[22..] == ["0", "0,1"]
}

test "hours that could pass for prices are refused at their first line" {
  expect read_prices(numbered(".00 ", "0,1").join("\n")) fails :unreadable("0.00 0,1")
}

test "the prices of 24 days aren't taken for those of 24 hours" {
  (before, after) = each(("", " de enero"), ("Jan ", ""), ("", "/01"))
  lines = List.filled_by(24, at => "{before}{at + 1}{after} 0,1")
  expect read_prices(lines.join("\n")) fails :unreadable(line) and line == lines[0]
}

test "dated hours may run to 24:00, but not to the next day's 00:00" {
  lines = List.filled_by(23, at => "08/01/2027 {at + 1}:00 0,1\n").join("")
  expect read_prices(lines + "08/01/2027 24:00 0,1") succeeds
  expect read_prices(lines + "09/01/2027 0:00 0,1") fails :out_of_order("09/01/2027 0:00 0,1")
}

test "a date on the first line alone has that line refused" {
  var lines = numbered(":00 ", "0,1")
  lines[0] = "2027-01-08 0:00 0,1"
  expect read_prices(lines.join("\n")) fails :unlike_the_rest("2027-01-08 0:00 0,1")
  lines[0] = "2027-01-08 0,1"
  expect read_prices(lines.join("\n")) fails :unreadable("2027-01-08 0,1")
}

test "the point after an hour in a numbered list doesn't make it a price" {
  expect read_prices(numbered(". ", "0,1").join("\n")).all(price => price == "0,1")
}

// The hour goes between `before` and `after`.
table Stamp | before: Str            | after: Str         | digits: Size {
  slashes   | "08/01/2027 "          | ":00"              | 2
  short     | "8/1/27\t"             | ":00"              | 1
  no_year   | "08/01 "               | ":00h"             | 2
  points    | "28.01.2027;"          | ":00"              | 2
  dashes    | "08-01-2027 - "        | ":00"              | 2
  iso       | "2027-01-08T"          | ":00:00"           | 2
  zoned     | "2027-01-08T"          | ":00:00.000+01:00" | 2
  packed    | "20270108 "            | ":00"              | 2
  weekday   | "Vie, 08/01/2027: "    | ":00"              | 1
  spanish   | "8 de enero de 2027, " | ":00"              | 1
  english   | "Jan 8 "               | ":00"              | 2
}

type Labels =
  | from_zero
  | from_one
  | numbered
  | lettered
  | clock
  | pointed
  | span
  | clock_span
  | pointed_span
  | two_numbers
  | spoken
  | dated_number
  | dated(Stamp)

fn label(labels: Labels, hour: Int) -> Text {
  (start, end) = (hour.zero_pad(2), (hour + 1).zero_pad(2))
  match labels {
    :from_zero => "{hour}"
    :from_one => "{hour + 1}"
    :numbered => "{hour + 1}."
    :lettered => "H{end}"
    :clock => "{start}:00"
    :pointed => "{start}.00h"
    :span => "{hour}-{hour + 1}"
    :clock_span => "{start}:00 – {((hour + 1) % 24).zero_pad(2)}:00"
    :pointed_span => "{start}.00-{end}.00"
    :two_numbers => "{hour};{hour + 1}"
    :spoken => "De {hour}h a {hour + 1}h"
    :dated_number => "3 Jan {hour}"
    :dated(stamp) => "{stamp.before}{hour.zero_pad(stamp.digits)}{stamp.after}"
  }
}

// Where a flaw has no hour, every line has it.
type Flaw =
  | blank(day.Hour?)
  | figure_before(day.Hour?)
  | figure_after(day.Hour?)
  | left_out(day.Hour)
  | copied(day.Hour, day.Hour)
  | swapped(day.Hour, day.Hour)
  | starts_at(day.Hour)
  | backward
  | two_columns
  | one_row
  | split_lines

// Each is what goes between two columns, and the decimal mark that's used with it.
const styles = [("\t", ","), (";", ","), (" ", "."), (",", "."), (",\"", ",")]

fn in_euros(cents: u8, mark: Str) -> Text { "{cents / 100}{mark}{(cents % 100).zero_pad(2)}" }

test "a table gives each hour the price that's written beside it, and any flaw has it refused" (
  cents: [u8; 24],
  labels: Labels,
  flaw: Flaw?,
  has_words: Bool,
  has_average: Bool,
) {
  (gap, mark) = each(styles)
  written: List<Text> = cents.map(cent => in_euros(cent, mark))
  heads = List.filled_by(24, hour => label(labels, hour) + if has_words { " Valle" } else { "" })
  in_order = List.filled_by(24, hour => "{heads[hour]}{gap}{written[hour]}")
  var lines = copy in_order
  match flaw {
    none => {}
    some(:blank(at)) => for hour in hours_of(at) { lines[hour] = "{heads[hour]}{gap}" }
    some(:figure_before(at)) => for hour in hours_of(at) {
      lines[hour] = "{heads[hour]} Period 3{gap}{written[hour]}"
    }
    some(:figure_after(at)) => for hour in hours_of(at) { lines[hour].add(" Period 3") }
    some(:left_out(hour)) => _ = lines.remove(hour)
    some(:copied(from, to)) => lines[to] = in_order[from]
    some(:swapped(first, second)) => lines.swap(first, second)
    some(:starts_at(hour)) => lines = in_order[hour..] + in_order[..hour]
    some(:backward) => lines.reverse()
    some(:two_columns) =>
      lines = List.filled_by(12, hour => "{in_order[hour]}{gap}{in_order[hour + 12]}")
    some(:one_row) => lines = [in_order.join(gap)]
    some(:split_lines) => lines = List.filled_by(24, hour => "{heads[hour]}\n{written[hour]}")
  }

  if has_average { lines.push("Media{gap}{written[0]}") }
  if lines == in_order {
    expect read_prices(lines.join("\n")) == written
  } else {
    expect read_prices(lines.join("\n")) fails _
  }
}

fn hours_of(hour: day.Hour?) -> List<Int> {
  if hour is some(only) { [only] } else { List.filled_by(24, every_hour => every_hour) }
}

test "whichever hours have a second price, they're refused by their first line or their count" (
  paid: [u8; 24],
  earned: [u8?; 24],
  usually_earned: u8?,
  labels: Labels?,
) {
  (gap, mark) = each(styles)
  var lines = List<Text>(), doubled = List<Text>()
  for hour, cents in paid {
    var line = if labels is some(kind) { "{label(kind, hour)}{gap}" } else { "" }
    line.add(in_euros(cents, mark))
    if (earned[hour] else usually_earned) is some(second) {
      line.add(if second == 0 { "{gap}0" } else { "{gap}{in_euros(second, mark)}" })
      doubled.push(line)
    }

    lines.push(line)
  }

  found = read_prices(lines.join("\n")) catch refusal {
    if labels is none {
      expect refusal == :wrong_count(24 + doubled.size)
    } else {
      expect refusal is :unreadable(line) and doubled.first() == line
    }

    return
  }

  expect doubled.is_empty() and found == paid.map(cents => in_euros(cents, mark))
}

type Thousandths = Int where 0 <= it <= 5000

// This is how a spreadsheet writes a price, with no decimals if it's whole.
fn spelled(price: Thousandths, mark: Str) -> Text {
  if price % 1000 == 0 {
    "{price / 1000}"
  } else {
    "{price / 1000}{mark}{(price % 1000).zero_pad(3)}"
  }
}

fn is_read_as(found: [Text], prices: [Thousandths]) -> Bool {
  found.map(price => read_number(price)) == prices.map(price => some(F64(price) / 1000.0))
}

// The digits go between `before` and `after`.
table Units    | before: Str | after: Str {
  bare         | ""          | ""
  euro_first   | "€"         | ""
  euro_apart   | "€\u{a0}"   | " /kWh"
  euro_around  | "€"         | "/kWh"
  euro_last    | ""          | "€"
  euro_spaced  | ""          | " €"
  for_a_unit   | ""          | "€/kWh"
  spaced_units | ""          | " € / kWh"
}

// Each is what goes before the hour, between it and the price and after that, and the decimal mark.
const columns = [
  ("", "\t", "", ","), ("", ";", "", ","), ("", " ", "", "."), ("", ", ", "", ","),
  ("", ",", "", "."), ("", ",\"", "\"", ","), ("\"", "\",", "", "."), ("\"", "\",\"", "\"", ","),
]

test "a price is read as it's written, whatever its units and separators" (
  prices: [Thousandths; 24],
  units: Units,
) {
  (start, gap, end, mark) = each(columns)
  written = prices.map(price => "{units.before}{spelled(price, mark)}{units.after}")
  text = each(
    written.join("\n"),
    written.join(";"),
    List.filled_by(24, hour => "{start}{hour}:00{gap}{written[hour]}{end}").join("\n"),
  )

  expect is_read_as(read_prices(text), prices)
}

// A negative price has its dash in place of ~, and its digits in place of #.
const negatives = [
  "~#", "~€#", "€~#", "~ #", "~    # €", "~ € #", "€ ~\t#", "~\u{a0}€#/kWh", "~\u{202f} #",
  "~\u{200e} #", "~EUR #", "~ EUR #", "#~", "# €~", "(#)", "( # )", "(€ # )", "€ (#)",
]

const dashes = ["-", "−", "‐", "‑", "‒", "–", "—", "―", "﹣", "－"]

test "a negative price is refused, whatever its dash and whatever parts that from its digits" (
  at: day.Hour,
  price: Thousandths,
) {
  (negative, mark) = (each(negatives), each(".", ","))
  for dash in dashes {
    var alone = prices_with(mark)
    alone[at] = negative.replace("~", dash).replace("#", spelled(max(price, 1), mark))
    timed = List.filled_by(24, hour => "{hour}:00\t{alone[hour]}")
    for text in [alone.join("\n"), alone.join(";"), timed.join("\n")] {
      expect read_prices(text) fails _
    }
  }
}
