import ./pastes {
  Flaw, Labels, Thousandths, Units, columns, dashes, hour_lines, in_euros, label, negatives,
  spelled, styles, table_of,
}

fn read_lines(lines: [Text]) -> List<Text> { read_prices(lines.join("\n")) }

// No two are alike. They go from 0.100 at midnight to 0.123.
fn prices_with(mark: Str) -> List<Text> { hour_lines(hour => "0{mark}1{hour.zero_pad(2)}") }

fn is_read_as(found: [Text], prices: [Thousandths]) -> Bool {
  found.map(price => read_number(price)) == prices.map(price => some(F64(price) / 1000.0))
}

// A day may be 24 prices alone.

test "prices may be in a row or a column" {
  expect read_prices(prices_with(".").join(each(" ", "\t", "\n", "\r\n", ",", ", ", ";")))
    == prices_with(".")
  expect read_prices(prices_with(",").join(each(" ", "\t", "\n", ", ", ";"))) == prices_with(",")
}

test "rows of prices alone may begin with whole numbers, as if they were hours" {
  expect read_lines(List.filled_by(4, row => "{row}" + " 0,1".repeat(5)))[6] == "1"
  expect read_prices("0 0,1\n".repeat(12))[22..] == ["0", "0,1"]
}

// Or it may be 24 lines, each with its hour and then one price.

test "headings, hours and units are passed over" {
  prices = prices_with(",")
  lines = hour_lines(hour => "{hour}:00 - {hour + 1}:00\t{prices[hour]}€/kWh")
  expect read_lines(["Hora\tPrecio", ""] + lines + [""]) == prices
}

test "the point after an hour in a numbered list doesn't make it a price" {
  expect read_lines(hour_lines(hour => "{hour}. 0,1")).all(price => price == "0,1")
}

test "a date with points in it doesn't split a price at its comma" {
  lines = hour_lines(hour => "08.01.2027 {hour} 0,004")
  expect read_lines(lines).all(price => price == "0,004")
}

test "a table gives each hour the price that's written beside it, and any flaw has it refused" (
  cents: [u8; 24],
  labels: Labels,
  flaw: Flaw?,
  has_words: Bool,
  has_average: Bool,
) {
  (gap, mark) = each(styles)
  written: List<Text> = cents.map(cent => in_euros(cent, mark))
  heads = hour_lines(hour => label(labels, hour) + if has_words { " Valle" } else { "" })
  var lines = table_of(heads, gap, written, flaw: flaw)
  if has_average { lines.push("Media{gap}{written[0]}") }
  if lines == table_of(heads, gap, written) {
    expect read_lines(lines) == written
  } else {
    expect read_lines(lines) fails _
  }
}

// Each of those lines needs both its hour and its price.

test "an hour whose price is missing isn't given its own number as a price" {
  var lines = hour_lines(hour => "{hour}\t0,12")
  lines[0] = each("0\t", "0\tn/d")
  expect read_lines(lines) fails :unreadable(line) and line == lines[0].trim()
  lines[0] = "0\t–0,01"
  expect read_lines(lines) fails :out_of_range("0\t–0,01", "-0,01")
}

test "a free hour in a CSV file isn't read as 3,0 euros" {
  var lines = hour_lines(hour => "{hour},0.12")
  lines[3] = "3,0"
  expect read_lines(lines) fails :unreadable("3,0")
}

test "hours that could pass for prices are refused at their first line" {
  expect read_lines(hour_lines(hour => "{hour}.00 0,1")) fails :unreadable("0.00 0,1")
}

test "the prices of 24 days aren't taken for those of 24 hours" {
  (before, after) = each(("", " de enero"), ("Jan ", ""), ("", "/01"))
  lines = hour_lines(at => "{before}{at + 1}{after} 0,1")
  expect read_lines(lines) fails :unreadable(line) and line == lines[0]
}

test "a date with no hour, a 12-hour clock and several prices to an hour are refused" {
  text = each(
    "08/01/2027 0,1\n".repeat(24),
    hour_lines(hour => "{(hour + 11) % 12 + 1}:00 0,1").join("\n"),
    List.filled_by(4, row => "{6 * row}:00" + " 0,1".repeat(6)).join("\n"),
    "08/01/2027" + " 0,1".repeat(24),
  )

  expect read_prices(text) fails :unreadable(line) | :out_of_order(line) and line == text.lines()[0]
}

// It may have no other figure.

test "a row's number beside its hour is one figure too many" {
  lines = hour_lines(hour => "{hour}\t{hour}:00 - {hour + 1}:00\t0,1€/kWh")
  expect read_lines(lines) fails :unreadable("0\t0:00 - 1:00\t0,1€/kWh")
}

test "a table in two columns isn't read across, as if noon came after midnight" {
  lines = List.filled_by(12, hour => "{hour}:00\t0,2\t{hour + 12}:00\t0,1")
  expect read_lines(lines) fails :unreadable("0:00\t0,2\t12:00\t0,1")
}

test "whichever hours have a second price, they're refused by their first line or their count" (
  paid: [u8; 24],
  earned: [u8?; 24],
  usually_earned: u8?,
  labels: Labels?,
) {
  (gap, mark) = each(styles)
  var lines = List<Text>(), doubled = List<Text>()
  for hour, cents in paid {
    var line = if labels is some(kind) { "{label(kind, hour)}{gap}" } else { "" }
    line.add(in_euros(cents, mark))
    if (earned[hour] else usually_earned) is some(second) {
      line.add(if second == 0 { "{gap}0" } else { "{gap}{in_euros(second, mark)}" })
      doubled.push(line)
    }

    lines.push(line)
  }

  found = read_lines(lines) catch refusal {
    if labels is none {
      expect refusal == :wrong_count(24 + doubled.size)
    } else {
      expect refusal is :unreadable(line) and doubled.first() == line
    }

    return
  }

  expect doubled.is_empty() and found == paid.map(cents => in_euros(cents, mark))
}

// The lines are written alike, and their hours go in order.

test "a date on the first line alone has that line refused" {
  var lines = hour_lines(hour => "{hour}:00 0,1")
  lines[0] = "2027-01-08 0:00 0,1"
  expect read_lines(lines) fails :unlike_the_rest("2027-01-08 0:00 0,1")
  lines[0] = "2027-01-08 0,1"
  expect read_lines(lines) fails :unreadable("2027-01-08 0,1")
}

test "a list with the cheapest hour first isn't read as if it began at midnight" {
  lines = hour_lines(hour => "{hour}:00 0,2")
  expect read_lines(["14:00 0,05"] + lines[..14] + lines[15..]) fails :out_of_order("14:00 0,05")
}

test "after a date, a 12-hour clock is refused, and a bare hour has to be in order" {
  twelves = hour_lines(hour => "08/01/2027 {(hour + 11) % 12 + 1}:00 0,{100 + hour}")
  expect read_lines(twelves) fails :out_of_order("08/01/2027 12:00 0,100")

  lines = hour_lines(hour => "08/01/2027 {hour} 0,{100 + hour}")
  expect read_lines(lines) == prices_with(",")
  expect read_lines(lines.reversed()) fails :out_of_order("08/01/2027 23 0,123")
}

test "dated hours may run to 24:00, but not to the next day's 00:00" {
  var lines = hour_lines(hour => "08/01/2027 {hour + 1}:00 0,1")
  expect read_lines(lines) succeeds
  lines[23] = "09/01/2027 0:00 0,1"
  expect read_lines(lines) fails :out_of_order("09/01/2027 0:00 0,1")
}

// In either layout there are 24 prices, each from 0 to 5.

test "a list that's too short or too long is refused" {
  expect read_prices("") fails :wrong_count(0)
  expect read_prices("0.1\n".repeat(25)) fails :wrong_count(25)
  expect read_prices("0 0,1\n".repeat(11)) fails :wrong_count(22)

  count = each(7, 12, 23, 25)
  gap = each(" ", ":00 ")
  lines = List.filled_by(count, hour => "{hour}{gap}0,1")
  expect read_lines(lines) fails :wrong_count(found) and found == count
}

test "a price is read as it's written, whatever its units and separators" (
  prices: [Thousandths; 24],
  units: Units,
) {
  (start, gap, end, mark) = each(columns)
  written = prices.map(price => "{units.before}{spelled(price, mark)}{units.after}")
  text = each(
    written.join("\n"),
    written.join(";"),
    hour_lines(hour => "{start}{hour}:00{gap}{written[hour]}{end}").join("\n"),
  )

  expect is_read_as(read_prices(text), prices)
}

test "a price for a megawatt hour is refused, and so is a negative one" {
  expect read_prices("0.1 ".repeat(23) + "132.5") fails :out_of_range(_, "132.5")
  expect read_prices("0.1 ".repeat(23) + "−0.01") fails :out_of_range(_, "-0.01")
}

test "a negative price is refused, whatever its dash and whatever parts that from its digits" (
  at: day.Hour,
  price: Thousandths,
) {
  (negative, mark) = (each(negatives), each(".", ","))
  for dash in dashes {
    var alone = prices_with(mark)
    alone[at] = negative.replace("~", dash).replace("#", spelled(max(price, 1), mark))
    timed = hour_lines(hour => "{hour}:00\t{alone[hour]}")
    for text in [alone.join("\n"), alone.join(";"), timed.join("\n")] {
      expect read_prices(text) fails _
    }
  }
}
