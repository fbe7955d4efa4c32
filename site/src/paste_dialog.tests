import test_tabs { BrowserTab, css, open_tab }
import ./example { farmhouse }
import ./form { Form }
import ./helpers { bills, choose_tariff, open_at, store_form, suggestion }
import ./pastes { clock, hour_lines }

with test_tabs

const way_out = "A plain column of 24 prices will do."

// This is the answer for the example's own hourly prices.
const own_runs: List<Text> = ["1,250 rpm", "07:00–08:00", "09:00–10:15", "11:00–18:00"]
const own_answer = own_runs + ["€23.17", "€3.79"]

// These write the example's own price for an hour, with a decimal point or with a comma.
fn english(hour: Int) -> Text { farmhouse().hourly_prices[hour] }

fn spanish(hour: Int) -> Text { english(hour).replace(".", ",") }

table Period | number: Int | title: Str | price: Str {
  peak       | 1           | "Punta"    | "0.22"
  middle     | 2           | "Llano"    | "0.14"
  cheap      | 3           | "Valle"    | "0.09"
}

table period(hour: Int) -> Period {
  0..=7              => :cheap
  10..=13 or 18..=21 => :peak
  else               => :middle
}

fn open_hourly() -> BrowserTab {
  tab = open_tab("/")
  choose_tariff(tab, "Hour by hour")
  tab
}

// With other prices to start from, only a paste can give the answer for the example's own.
fn open_at_one_euro() -> BrowserTab {
  tab = open_at("Prices")
  store_form(tab, Form { ..farmhouse(), tariff: :hourly, hourly_prices: List.filled(24, "1") })
  tab
}

// The dialog is still open after a refusal.
fn type_in_dialog(tab: BrowserTab, lines: [Text]) {
  if tab.count(css("dialog")) == 0 { tab.click("Paste a day's prices") }
  tab.type(css("textarea"), lines.join("\n"))
}

fn paste(tab: BrowserTab, lines: [Text]) {
  type_in_dialog(tab, lines)
  tab.click("Use these prices")
}

// Returns the speed, the runs, today's bill and the suggestion's, once the paste has been accepted.
fn answer_to(tab: BrowserTab, lines: [Text]) -> List<Text> {
  paste(tab, lines)
  expect tab.count(css("dialog")) == 0
  suggestion(tab) + bills(tab)[1..]
}

// Returns what she's told, once it has checked that none of her figures has changed.
fn refusal_of(tab: BrowserTab, lines: [Text]) -> List<Text> {
  before = tab.stored(:local, "pool")
  paste(tab, lines)
  expect tab.stored(:local, "pool") == before
  tab.texts(css("dialog .alert[role=alert]"))
}

// Returns the line that the refusal quotes, if there is one.
fn quoted_from(tab: BrowserTab, lines: [Text]) -> Text? {
  (quote, _) = (try (try refusal_of(tab, lines).first()).strip_prefix("“")).cut_text("”")
  quote
}

// The dialog changes her prices only if it accepts the paste, and otherwise says why not.

test "pasted prices fill every hour, once there are 24 of them" {
  tab = open_hourly()
  expect refusal_of(tab, ["0,3 0,3"]) == ["That has 2 prices, and a day needs 24. {way_out}"]

  paste(tab, hour_lines(hour => if hour < 12 { "0,3" } else { "0,1" }))
  expect tab.count(css("dialog")) == 0
  expect tab.value("Price at 11:00") == "0,3" and tab.value("Price at 12:00") == "0,1"
  expect suggestion(tab) == ["1,250 rpm", "12:00–21:15"]
}

test "a paste that's canceled changes nothing" {
  tab = open_hourly()
  type_in_dialog(tab, ["1 ".repeat(24)])
  tab.click("Cancel")
  expect tab.value("Price at 00:00") == "0.128"
}

test "a paste with a line that can't be right names that line, and changes nothing" {
  tab = open_hourly()
  var lines = hour_lines(hour => "{hour} 0,1")
  expect refusal_of(tab, lines.reversed())
    == ["“23 0,1” is out of order. Give each hour in turn, from midnight on. {way_out}"]
  lines[0] = "0"
  expect refusal_of(tab, lines)
    == ["“0” doesn't fit. Give prices alone, or an hour and one price on every line. {way_out}"]
  tab.click("Cancel")
  expect tab.value("Price at 00:00") == "0.128"
}

test "a refusal goes as soon as the text is changed" {
  tab = open_hourly()
  expect refusal_of(tab, ["0,128"]) == ["That has 1 price, and a day needs 24. {way_out}"]
  type_in_dialog(tab, ["0,128", "0"])
  expect tab.count(css("dialog")) == 1 and tab.count(css("dialog .alert")) == 0
}

test "the dialog gives the two layouts, and a refusal says what's wrong with its line" {
  tab = open_hourly()
  var lines = hour_lines(hour => "{clock(hour)} {spanish(hour)}")
  lines[13] = "13:00 -€0.150"
  expect refusal_of(tab, lines)
    == ["“13:00 -€0.150” has -0.150, and a price is from 0 to 5 euros for a kWh. {way_out}"]
  lines[2] = "2h 0,117"
  expect refusal_of(tab, lines) == ["“2h 0,117” isn't written like the other lines. {way_out}"]

  expect tab.has_text(css("dialog small"), "24 prices alone, in a row, a column or several rows")
  expect tab.has_text(css("dialog small"), "written alike, each with its hour and then one price")
}

test "a refusal that quotes a long row fits a phone" {
  tab = open_hourly()
  tab.resize(360, 740)
  row = "00:00;0,128;".repeat(24)
  expect quoted_from(tab, [row]) == row
  expect not tab.overflows_horizontally(css("dialog .alert"))
}

// A day may be 24 prices alone.

test "prices alone may be in a row, in several, or under a heading" {
  prices = hour_lines(spanish)
  lines: List<Text> =
    each([prices.join(" ")], prices.chunks(6).map(row => row.join("\t")), ["Precio €/kWh"] + prices)
  tab = open_at_one_euro()
  expect answer_to(tab, lines) == own_answer
}

test "a column of 23 prices is refused with its count" {
  tab = open_hourly()
  prices = hour_lines(spanish)
  expect refusal_of(tab, prices[..23]) == ["That has 23 prices, and a day needs 24. {way_out}"]
}

// Or it may be 24 lines, whose hours go in order.

test "however the hours are written, they're accepted only in order" {
  set_time_limit(120s)
  lines = each(
    hour_lines(hour => "{hour.zero_pad(2)}.00h {spanish(hour)}"),
    hour_lines(hour => "{hour.zero_pad(2)}.00-{(hour + 1).zero_pad(2)}.00 {spanish(hour)}"),
    hour_lines(hour => "H{(hour + 1).zero_pad(2)} {english(hour)}"),
    hour_lines(hour => "{hour};{hour + 1};{spanish(hour)}"),
    hour_lines(hour => "De {hour}h a {hour + 1}h {spanish(hour)}"),
    hour_lines(hour => "08/01/2027 {hour} {spanish(hour)}"),
    hour_lines(hour => "2027-01-08T{clock(hour)}:00;{english(hour)}"),
    hour_lines(hour => "{clock(hour)} €{english(hour)}"),
  )

  tab = open_at_one_euro()
  expect quoted_from(tab, lines.reversed()) == lines[23]
  var swapped = copy lines
  swapped.swap(14, 20)
  expect quoted_from(tab, swapped) == lines[20]
  expect answer_to(tab, lines) == own_answer
}

test "a dated paste is refused if it's backward, and accepted from midnight on" {
  lines = each(
    hour_lines(hour => "08/01/2027 {clock(hour)} 0,{100 + hour}"),
    hour_lines(hour => "2027-01-08T{clock(hour)}:00;0.{100 + hour}"),
  )

  tab = open_hourly()
  expect refusal_of(tab, lines.reversed())
    == ["“{lines[23]}” is out of order. Give each hour in turn, from midnight on. {way_out}"]

  paste(tab, lines)
  expect tab.value("Price at 00:00").replace(",", ".") == "0.100"
  expect tab.value("Price at 23:00").replace(",", ".") == "0.123"
}

test "hours that aren't a day's, one to a line from midnight on, are refused" {
  set_time_limit(120s)
  tab = open_hourly()
  spans = hour_lines(hour => "{clock(hour)}-{clock(hour + 1)} {english(hour)}")
  expect quoted_from(tab, spans[1..] + ["24:00-01:00 0.128"]) == "01:00-02:00 0.121"

  timed = hour_lines(hour => "{clock(hour)} {spanish(hour)}")
  ranked = timed.sorted_by(line => line[6..])
  expect quoted_from(tab, hour_lines(at => "{at + 1}. {ranked[at]}")) == "1. 15:00 0,058"

  quarters =
    hour_lines(at => "{(at / 4).zero_pad(2)}:{(at % 4 * 15).zero_pad(2)} {spanish(at / 4)}")
  expect quoted_from(tab, quarters) == "00:15 0,128"

  twelves = hour_lines(
    hour => "{(hour + 11) % 12 + 1}:00 {if hour < 12 { "AM" } else { "PM" }} {english(hour)}"
  )
  expect quoted_from(tab, twelves) == "12:00 AM 0.128"
  expect quoted_from(tab, hour_lines(hour => "{clock(hour)}\n{spanish(hour)}")) == "00:00"
  expect quoted_from(tab, [timed.join(" ")]) == timed.join(" ")
}

// Each of those lines has one price, and no other figure is taken for it.

test "the day's average doesn't fill a gap" {
  set_time_limit(120s)
  tab = open_hourly()
  timed = hour_lines(hour => "{clock(hour)} {spanish(hour)}")
  expect quoted_from(tab, timed[..5] + ["05:00"] + timed[6..] + ["Media 0,145"]) == "05:00"
  expect quoted_from(tab, timed[..2] + timed[3..] + ["Media 0,145"]) == "03:00 0,115"
  expect quoted_from(tab, hour_lines(spanish)[..23] + ["Media 0,145"]) == "Media 0,145"

  var spans = hour_lines(hour => "{hour};{hour + 1};{spanish(hour)}")
  spans[2] = "2;3;"
  expect quoted_from(tab, spans) == "2;3;"
}

test "what her solar surplus earns isn't taken for what she pays" {
  tab = open_hourly()
  expect refusal_of(tab, hour_lines(hour => "{clock(hour)};0,{100 + hour};0,05")) == [
    "“00:00;0,100;0,05” doesn't fit. Give prices alone, or an hour and one price on every line. {way_out}",
  ]

  paste(tab, hour_lines(hour => "{hour};{hour + 1};0,{100 + hour}"))
  expect tab.value("Price at 00:00") == "0,100" and tab.value("Price at 23:00") == "0,123"
}

test "a period's number isn't taken for the price, and nor is a date" {
  set_time_limit(120s)
  tab = open_hourly()
  numbered =
    hour_lines(hour => "{clock(hour)} Period {period(hour).number} €{period(hour).price}/kWh")
  expect quoted_from(tab, numbered) == "00:00 Period 3 €0.09/kWh"
  expect quoted_from(tab, hour_lines(hour => "3 de enero {clock(hour)}")) == "3 de enero 00:00"

  answer: List<Text> = ["1,250 rpm", "07:00–12:15", "14:00–18:00", "€41.00", "€5.51"]
  expect answer_to(tab, hour_lines(hour => "{clock(hour)} €{period(hour).price}/kWh")) == answer
  expect answer_to(tab, List.filled(24, "1")) != answer
  expect answer_to(
    tab,
    hour_lines(hour => "3 Jan {clock(hour)} {period(hour).title} €{period(hour).price}/kWh"),
  ) == answer
}

// A price keeps its size and its sign, and is from 0 to 5.

test "a whole price after a quoted hour isn't read as tenths" {
  tab = open_hourly()
  var lines = hour_lines(hour => "\"{clock(hour)}\",{english(hour)}")
  lines[20] = `"20:00",1`
  paste(tab, lines)
  expect tab.value("Price at 20:00") == "1"
}

test "a free hour in CSV is free, and an average after it is refused" {
  tab = open_hourly()
  var lines = hour_lines(hour => "{clock(hour)},{english(hour)}")
  lines[15] = "15:00,0"
  expect quoted_from(tab, lines + ["Average,0.140"]) == "Average,0.140"
  expect answer_to(tab, lines) == own_runs + ["€21.52", "€3.57"]
  expect tab.value("Price at 15:00") == "0"
}

test "a price may be 5, and no more" {
  tab = open_hourly()
  var prices = hour_lines(english)
  prices[23] = "5.001"
  expect quoted_from(tab, prices) == "5.001"
  prices[23] = "5"
  paste(tab, prices)
  expect tab.count(css("dialog")) == 0 and tab.value("Price at 23:00") == "5"
}

test "a negative price is refused, however it's written" {
  set_time_limit(120s)
  tab = open_hourly()
  for negative in ["-€0.150", "−€0.15", "-    0,150 €", "(0.150)"] {
    var timed = hour_lines(hour => "{clock(hour)} €{english(hour)}")
    timed[13] = "13:00 {negative}"
    shown = negative.words().list().join(" ")
    expect quoted_from(tab, timed) == "13:00 {shown}"

    var alone = hour_lines(english)
    alone[13] = negative
    expect quoted_from(tab, alone) == shown
  }
}
