import test_tabs { BrowserTab, css, open_tab, role }
import ./example { farmhouse }
import ./form { Form }
import ./helpers {
  bills, choose_tariff, mistakes, open_section, store_form, suggested_bill, suggestion,
}

with test_tabs

const way_out = "A plain column of 24 prices will do."

test "one price gives one run" {
  tab = open_tab("/")
  choose_tariff(tab, "One price")
  tab.type("Price", "0,20")
  expect suggestion(tab) == ["1,250 rpm", "07:00–16:15"]
  expect suggested_bill(tab) == "€7.16"
}

test "a dear peak is avoided by running faster" {
  tab = open_tab("/")
  choose_tariff(tab, "Three periods")
  tab.type("Punta price", "0.5")
  expect suggestion(tab) == ["1,600 rpm", "07:00–10:00", "14:00–18:00"]
}

test "free electricity costs nothing, and saves nothing" {
  tab = open_tab("/")
  choose_tariff(tab, "One price")
  tab.type("Price", "0")
  expect bills(tab) == ["€0.00", "€0.00", "€0.00"]
}

test "pasted prices fill every hour, once there are 24 of them" {
  tab = open_tab("/")
  choose_tariff(tab, "Hour by hour")
  tab.click("Paste a day's prices")
  tab.type(css("textarea"), "0,3 0,3")
  tab.click("Use these prices")
  expect tab.texts(role(:alert)).has("That has 2 prices, and a day needs 24. {way_out}")

  tab.type(css("textarea"), "0,3\n".repeat(12) + "0,1\n".repeat(12))
  tab.click("Use these prices")
  expect tab.count(css("dialog")) == 0
  expect tab.value("Price at 11:00") == "0,3" and tab.value("Price at 12:00") == "0,1"
  expect suggestion(tab) == ["1,250 rpm", "12:00–21:15"]
}

test "a paste that's canceled changes nothing" {
  tab = open_tab("/")
  choose_tariff(tab, "Hour by hour")
  tab.click("Paste a day's prices")
  tab.type(css("textarea"), "1 ".repeat(24))
  tab.click("Cancel")
  expect tab.value("Price at 00:00") == "0.128"
}

test "a long list of mistakes is cut short, and another tariff doesn't have them" {
  tab = open_tab("/")
  choose_tariff(tab, "Hour by hour")
  for hour in 10..17 { tab.type("Price at {hour}:00", "") }
  expect mistakes(tab)[4..] == ["Price at 14:00 needs a number from 0 to 5.", "And 2 more."]
  tab.click("Three periods")
  expect mistakes(tab) == []
}

test "a paste with a line that can't be right names that line, and changes nothing" {
  tab = open_tab("/")
  choose_tariff(tab, "Hour by hour")
  tab.click("Paste a day's prices")
  tab.type(css("textarea"), "0\n" + List.filled_by(23, at => "{at + 1} 0,1").join("\n"))
  tab.click("Use these prices")
  expect tab.texts(role(:alert))
    .has("“0” doesn't fit. Give prices alone, or an hour and one price on every line. {way_out}")

  tab.type(css("textarea"), List.filled_by(24, at => "{23 - at} 0,1").join("\n"))
  tab.click("Use these prices")
  expect tab.texts(role(:alert))
    .has("“23 0,1” is out of order. Give each hour in turn, from midnight on. {way_out}")
  tab.click("Cancel")
  expect tab.value("Price at 00:00") == "0.128"
}

test "the page says how a month is counted in her tariff" {
  tab = open_tab("/")
  choose_tariff(tab, "Three periods")
  expect tab.has_text(
    css(".method"),
    "A month is 30 days, of which five sevenths are weekdays and two sevenths are Valle all day.",
  )

  for tariff in ["One price", "Hour by hour"] {
    tab.click(tariff)
    expect tab.has_text(css(".method"), "A month is 30 days at the same prices.")
    expect not tab.has_text(css(".method"), "Valle")
  }
}

fn paste(tab: BrowserTab, lines: [Text]) {
  if tab.count(css("dialog")) == 0 { tab.click("Paste a day's prices") }
  tab.type(css("textarea"), lines.join("\n"))
  tab.click("Use these prices")
}

// Returns what she's told, once it has checked that none of her figures has changed.
fn refusal_of(tab: BrowserTab, lines: [Text]) -> List<Text> {
  before = tab.stored(:local, "pool")
  paste(tab, lines)
  expect tab.stored(:local, "pool") == before
  tab.texts(css("dialog .alert"))
}

const two_digit_hours = List.filled_by(24, hour => hour.zero_pad(2))

test "what her solar surplus earns isn't taken for what she pays" {
  tab = open_tab("/")
  choose_tariff(tab, "Hour by hour")
  expect refusal_of(tab, two_digit_hours.map(hour => "{hour}:00;0,1{hour};0,05")) == [
    "“00:00;0,100;0,05” doesn't fit. Give prices alone, or an hour and one price on every line. {way_out}",
  ]

  paste(tab, List.filled_by(24, hour => "{hour};{hour + 1};0,{100 + hour}"))
  expect tab.value("Price at 00:00") == "0,100" and tab.value("Price at 23:00") == "0,123"
}

test "a dated paste is refused if it's backward, and accepted from midnight on" {
  lines = each(
    two_digit_hours.map(hour => "08/01/2027 {hour}:00 0,1{hour}"),
    two_digit_hours.map(hour => "2027-01-08T{hour}:00:00;0.1{hour}"),
  )

  tab = open_tab("/")
  choose_tariff(tab, "Hour by hour")
  expect refusal_of(tab, lines.reversed())
    == ["“{lines[23]}” is out of order. Give each hour in turn, from midnight on. {way_out}"]

  paste(tab, lines)
  expect tab.value("Price at 00:00").replace(",", ".") == "0.100"
  expect tab.value("Price at 23:00").replace(",", ".") == "0.123"
}

// Writes a line for each of the example's own hourly prices, with `mark` for the decimals.
fn own_lines(mark: Str, line: fn(Int, Str) -> Text) -> List<Text> {
  List.filled_by(24, hour => line(hour, farmhouse().hourly_prices[hour].replace(".", mark)))
}

fn clock(hour: Int) -> Text { "{hour.zero_pad(2)}:00" }

test "a negative price is refused, however it's written" {
  set_time_limit(120s)
  tab = open_tab("/")
  choose_tariff(tab, "Hour by hour")
  for negative in ["-€0.150", "−€0.15", "-    0,150 €", "(0.150)"] {
    var timed = own_lines(".", (hour, price) => "{clock(hour)} €{price}")
    timed[13] = "13:00 {negative}"
    shown = negative.words().list().join(" ")
    expect quoted_from(tab, timed) == "13:00 {shown}"

    var alone = own_lines(".", (_, price) => price)
    alone[13] = negative
    expect quoted_from(tab, alone) == shown
  }
}

test "a whole price after a quoted hour isn't read as tenths" {
  tab = open_tab("/")
  choose_tariff(tab, "Hour by hour")
  var lines = own_lines(".", (hour, price) => "\"{clock(hour)}\",{price}")
  lines[20] = `"20:00",1`
  paste(tab, lines)
  expect tab.value("Price at 20:00") == "1"
}

// Returns the line that the refusal quotes, if there is one.
fn quoted_from(tab: BrowserTab, lines: [Text]) -> Text? {
  (quote, _) = (try (try refusal_of(tab, lines).first()).strip_prefix("“")).cut_text("”")
  quote
}

// Returns the speed, the runs, today's bill and the suggestion's, once the paste has been accepted.
fn answer_to(tab: BrowserTab, lines: [Text]) -> List<Text> {
  paste(tab, lines)
  expect tab.count(css("dialog")) == 0
  suggestion(tab) + bills(tab)[1..]
}

// With other prices to start from, only a paste can give the answer for the example's own.
fn open_at_one_euro() -> BrowserTab {
  tab = open_tab("/")
  dear = Form { ..farmhouse(), tariff: :hourly, hourly_prices: List.filled(24, "1") }
  store_form(tab, dear)
  open_section(tab, "Prices")
  tab
}

const own_runs: List<Text> = ["1,250 rpm", "07:00–08:00", "09:00–10:15", "11:00–18:00"]
const own_answer = own_runs + ["€23.17", "€3.79"]

// Writes a line for each hour of a weekday with three periods, from its period's number, name and
// price.
fn weekday(line: fn(Int, Int, Str, Str) -> Text) -> List<Text> {
  List.filled_by(24, hour => match hour {
    0..=7 => line(hour, 3, "Valle", "0.09")
    10..=13 | 18..=21 => line(hour, 1, "Punta", "0.22")
    else => line(hour, 2, "Llano", "0.14")
  })
}

test "a period's number isn't taken for the price, and nor is a date" {
  set_time_limit(120s)
  tab = open_tab("/")
  choose_tariff(tab, "Hour by hour")
  numbered = weekday((hour, period, _, price) => "{clock(hour)} Period {period} €{price}/kWh")
  expect quoted_from(tab, numbered) == "00:00 Period 3 €0.09/kWh"
  expect quoted_from(tab, List.filled_by(24, hour => "3 de enero {clock(hour)}"))
    == "3 de enero 00:00"

  answer: List<Text> = ["1,250 rpm", "07:00–12:15", "14:00–18:00", "€41.00", "€5.51"]
  expect answer_to(tab, weekday((hour, _, _, price) => "{clock(hour)} €{price}/kWh")) == answer
  expect answer_to(tab, List.filled(24, "1")) != answer
  expect answer_to(
    tab,
    weekday((hour, _, name, price) => "3 Jan {clock(hour)} {name} €{price}/kWh"),
  ) == answer
}

test "however the hours are written, they're accepted only in order" {
  set_time_limit(120s)
  lines = each(
    own_lines(",", (hour, price) => "{hour.zero_pad(2)}.00h {price}"),
    own_lines(",", (hour, price) => "{hour.zero_pad(2)}.00-{(hour + 1).zero_pad(2)}.00 {price}"),
    own_lines(".", (hour, price) => "H{(hour + 1).zero_pad(2)} {price}"),
    own_lines(",", (hour, price) => "{hour};{hour + 1};{price}"),
    own_lines(",", (hour, price) => "De {hour}h a {hour + 1}h {price}"),
    own_lines(",", (hour, price) => "08/01/2027 {hour} {price}"),
    own_lines(".", (hour, price) => "2027-01-08T{clock(hour)}:00;{price}"),
    own_lines(".", (hour, price) => "{clock(hour)} €{price}"),
  )

  tab = open_at_one_euro()
  expect quoted_from(tab, lines.reversed()) == lines[23]
  var swapped = copy lines
  swapped.swap(14, 20)
  expect quoted_from(tab, swapped) == lines[20]
  expect answer_to(tab, lines) == own_answer
}

test "hours that aren't a day's, one to a line from midnight on, are refused" {
  set_time_limit(120s)
  tab = open_tab("/")
  choose_tariff(tab, "Hour by hour")
  spans = own_lines(".", (hour, price) => "{clock(hour)}-{clock(hour + 1)} {price}")
  expect quoted_from(tab, spans[1..] + ["24:00-01:00 0.128"]) == "01:00-02:00 0.121"

  timed = own_lines(",", (hour, price) => "{clock(hour)} {price}")
  ranked = timed.sorted_by(line => line[6..])
  expect quoted_from(tab, List.filled_by(24, at => "{at + 1}. {ranked[at]}")) == "1. 15:00 0,058"

  prices = own_lines(",", (_, price) => price)
  quarters =
    List.filled_by(24, at => "{(at / 4).zero_pad(2)}:{(at % 4 * 15).zero_pad(2)} {prices[at / 4]}")
  expect quoted_from(tab, quarters) == "00:15 0,128"

  twelves = own_lines(
    ".",
    (hour, price) => "{(hour + 11) % 12 + 1}:00 {if hour < 12 { "AM" } else { "PM" }} {price}",
  )
  expect quoted_from(tab, twelves) == "12:00 AM 0.128"
  expect quoted_from(tab, own_lines(",", (hour, price) => "{clock(hour)}\n{price}")) == "00:00"
  expect quoted_from(tab, [timed.join(" ")]) == timed.join(" ")
}

test "the day's average doesn't fill a gap" {
  set_time_limit(120s)
  tab = open_tab("/")
  choose_tariff(tab, "Hour by hour")
  timed = own_lines(",", (hour, price) => "{clock(hour)} {price}")
  expect quoted_from(tab, timed[..5] + ["05:00"] + timed[6..] + ["Media 0,145"]) == "05:00"
  expect quoted_from(tab, timed[..2] + timed[3..] + ["Media 0,145"]) == "03:00 0,115"
  expect quoted_from(tab, own_lines(",", (_, price) => price)[..23] + ["Media 0,145"])
    == "Media 0,145"

  var spans = own_lines(",", (hour, price) => "{hour};{hour + 1};{price}")
  spans[2] = "2;3;"
  expect quoted_from(tab, spans) == "2;3;"
}

test "a free hour in CSV is free, and an average after it is refused" {
  tab = open_tab("/")
  choose_tariff(tab, "Hour by hour")
  var lines = own_lines(".", (hour, price) => "{clock(hour)},{price}")
  lines[15] = "15:00,0"
  expect quoted_from(tab, lines + ["Average,0.140"]) == "Average,0.140"
  expect answer_to(tab, lines) == own_runs + ["€21.52", "€3.57"]
  expect tab.value("Price at 15:00") == "0"
}

test "prices alone may be in a row, in several, or under a heading" {
  prices = own_lines(",", (_, price) => price)
  lines: List<Text> =
    each([prices.join(" ")], prices.chunks(6).map(row => row.join("\t")), ["Precio €/kWh"] + prices)
  tab = open_at_one_euro()
  expect answer_to(tab, lines) == own_answer
}

test "a column of 23 prices is refused with its count" {
  tab = open_tab("/")
  choose_tariff(tab, "Hour by hour")
  prices = own_lines(",", (_, price) => price)
  expect refusal_of(tab, prices[..23]) == ["That has 23 prices, and a day needs 24. {way_out}"]
}

test "the dialog gives the two layouts, and a refusal says what's wrong with its line" {
  tab = open_tab("/")
  choose_tariff(tab, "Hour by hour")
  var lines = own_lines(",", (hour, price) => "{clock(hour)} {price}")
  lines[13] = "13:00 -€0.150"
  expect refusal_of(tab, lines)
    == ["“13:00 -€0.150” has -0.150, and a price is from 0 to 5 euros for a kWh. {way_out}"]
  lines[2] = "2h 0,117"
  expect refusal_of(tab, lines) == ["“2h 0,117” isn't written like the other lines. {way_out}"]

  expect tab.has_text(css("dialog small"), "24 prices alone, in a row, a column or several rows")
  expect tab.has_text(css("dialog small"), "written alike, each with its hour and then one price")
}

test "a refusal that quotes a long row fits a phone" {
  tab = open_tab("/")
  choose_tariff(tab, "Hour by hour")
  tab.resize(360, 740)
  row = "00:00;0,128;".repeat(24)
  expect quoted_from(tab, [row]) == row
  expect not tab.overflows_horizontally(css("dialog .alert"))
}
