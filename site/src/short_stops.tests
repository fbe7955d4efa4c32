// The page with "Run through short stops" ticked.
import test_tabs { BrowserTab, css, in_row, open_tab }
import ./helpers {
  add_heat_pump, bills, cautions, checks, choose_tariff, flip_stops_box, flip_timer_box,
  give_chlorinator, marked_speeds, one_speed_note, open_section, readings, saving_lines,
  suggested_bill, suggestion, time_a_day,
}

with test_tabs

fn with_stops_box_ticked() -> BrowserTab {
  tab = open_tab("/")
  flip_stops_box(tab)
  tab
}

fn clear_quiet_hours(tab: BrowserTab) {
  tab.drag("Quiet, 06:00", "Quiet, 00:00")
  tab.drag("Quiet, 22:00", "Quiet, 23:00")
}

fn extra_cost(tab: BrowserTab) -> List<Text> { tab.texts(css("#extra-cost")) }

fn costs_more(tab: BrowserTab, euros: Str) -> Bool {
  extra_cost(tab) == ["Running through short stops costs {euros} a month more than stopping."]
}

// Each of these has a digit for each hour from midnight, which counts its quarters that are lit.
fn bars(tab: BrowserTab, class: Str) -> Text {
  List.filled_by(24, hour => "{tab.count(css("[data-hour='{hour}'] .{class}"))}").join("")
}

fn dial(tab: BrowserTab, class: Str) -> Text {
  List
    .filled_by(24, hour => {
      pins = "rect:nth-of-type(n+{4 * hour + 1}):nth-of-type(-n+{4 * hour + 4})"
      "{tab.count(css(".dial {pins}.{class}"))}"
    })
    .join("")
}

test "the stops box is off at first, is there for every motor, and is kept" {
  tab = open_tab("/")
  expect not tab.is_checked("Run through short stops")
  flip_stops_box(tab)
  tab.reload()
  for motor in ["One speed", "Two or three", "Variable speed"] {
    tab.click(motor)
    expect tab.is_checked("Run through short stops")
  }
}

test "a stop is run through once it's down to an hour" {
  tab = with_stops_box_ticked()
  expect suggestion(tab) == ["1,250 rpm", "07:00–12:15", "14:00–18:00"]
    and suggested_bill(tab) == "€4.86"
  expect extra_cost(tab) == []

  give_chlorinator(tab, "9.75")
  expect suggestion(tab) == ["1,250 rpm", "07:00–12:45", "14:00–18:00"]
    and suggested_bill(tab) == "€5.21"
  expect extra_cost(tab) == []

  give_chlorinator(tab, "10")
  expect suggestion(tab) == ["1,250 rpm", "07:00–18:00"] and suggested_bill(tab) == "€6.10"
  expect costs_more(tab, "€0.71")
  expect checks(tab)[1] == "“Salt chlorinator” gets its 5.0 m³/h for 11 h a day, and needs 10 h."
}

test "hour by hour, three runs become one, and the table still prices the three" {
  tab = with_stops_box_ticked()
  choose_tariff(tab, "Hour by hour")
  expect suggestion(tab) == ["1,250 rpm", "07:00–18:00"]
  expect bills(tab) == ["€18.29", "€23.17", "€4.88"] and costs_more(tab, "€1.09")

  // It draws 129 W for 11 h a day.
  expect tab.texts(css("#bill-suggested dd"))[1] == "43 kWh in 30 days"
  expect checks(tab)[0]
    == "Even with a dirty filter it moves 57.1 m³ a day, and the pool needs 48.0 m³."
  expect time_a_day(tab) == ["11 h"]
  expect dial(tab, "set") == "000000044444444444000000" and bars(tab, "on") == dial(tab, "set")

  expect marked_speeds(tab) == ["1,250 rpm"] and tab.texts(css(".best .amount")) == ["€3.79"]
  expect tab.is_visible("At 9 h 15 min a day") and tab.is_visible("€3.79 a month")
}

test "the tip about a variable motor follows the stops box" {
  tab = with_stops_box_ticked()
  tab.click("One speed")
  choose_tariff(tab, "Hour by hour")
  expect suggestion(tab) == ["2,850 rpm", "14:00–17:30"] and suggested_bill(tab) == "€6.28"
  expect tab.has_text(css(".tip"), "would cost €1.40 a month less") and extra_cost(tab) == []
  flip_stops_box(tab)
  expect tab.has_text(css(".tip"), "would cost €2.49 a month less")
}

test "a stop between two speeds gets the slower, and the single speed is treated alike" {
  tab = with_stops_box_ticked()
  flip_timer_box(tab)
  add_heat_pump(tab, "3")
  give_chlorinator(tab, "10")
  expect suggestion(tab) == [
    "2,250 rpm for 3 h and 1,300 rpm for 8 h",
    "07:00–10:00 at 2,250 rpm",
    "10:00–18:00 at 1,300 rpm",
  ]
  expect suggested_bill(tab) == "€10.04" and costs_more(tab, "€0.75")
  expect one_speed_note(tab)
    == ["The best single speed, 2,250 rpm, would cost €12.89 a month more."]
  expect marked_speeds(tab) == ["1,300 rpm", "2,250 rpm"]
  expect tab.has_text(in_row("2,250 rpm", css(".amount")), "€20.27")
}

test "a stop between two fast runs is fast, and counts for the heat pump" {
  tab = with_stops_box_ticked()
  flip_timer_box(tab)
  add_heat_pump(tab, "2")
  choose_tariff(tab, "Hour by hour")
  tab.type("Price at 15:00", "0.30")
  expect suggestion(tab)[1..] == [
    "07:00–07:30 at 1,300 rpm",
    "09:00–14:00 at 1,300 rpm",
    "14:00–17:00 at 2,250 rpm",
    "17:00–18:00 at 1,300 rpm",
  ]
  expect suggested_bill(tab) == "€9.60" and costs_more(tab, "€4.99")
  expect checks(tab)[2] == "“Heat pump” gets its 10.0 m³/h for 3 h a day, and needs 2 h."
  expect dial(tab, "set") == "000000020444444444000000" and bars(tab, "on") == dial(tab, "set")
  expect dial(tab, "slow") == "000000020444440004000000"
  expect bars(tab, "striped") == dial(tab, "slow")
}

test "one speed takes the place of two that would now cost more, in the table too" {
  tab = with_stops_box_ticked()
  flip_timer_box(tab)
  choose_tariff(tab, "Hour by hour")
  open_section(tab, "Pool")
  tab.type("Volume", "60")
  expect suggestion(tab) == ["1,300 rpm", "07:00–18:00"] and suggested_bill(tab) == "€5.22"
  expect costs_more(tab, "€0.27")
  expect marked_speeds(tab) == ["1,300 rpm"] and tab.count(css("#one-speed, .striped")) == 0
  expect readings(tab)[0] == "1,300 rpm"

  flip_stops_box(tab)
  expect marked_speeds(tab) == ["1,250 rpm", "1,750 rpm"] and suggested_bill(tab) == "€4.95"
  expect extra_cost(tab) == []
}

test "a stop that ends at midnight is run through" {
  tab = with_stops_box_ticked()
  clear_quiet_hours(tab)
  choose_tariff(tab, "Hour by hour")
  tab.type("Price at 23:00", "0.25")
  give_chlorinator(tab, "21")
  expect suggestion(tab) == ["1,250 rpm", "22:00–20:00"] and suggested_bill(tab) == "€11.43"
  expect costs_more(tab, "€0.97")
}

test "a pump that would stop for one hour a day never stops" {
  tab = with_stops_box_ticked()
  clear_quiet_hours(tab)
  give_chlorinator(tab, "23")
  expect suggestion(tab) == ["1,250 rpm", "All day and night"] and suggested_bill(tab) == "€12.34"
  expect costs_more(tab, "€0.71")
}

test "a quiet hour stays a stop, while the other short stop goes" {
  tab = with_stops_box_ticked()
  choose_tariff(tab, "Hour by hour")
  tab.click("Quiet, 15:00")
  expect suggestion(tab) == ["1,250 rpm", "07:00–15:00", "16:00–18:00"]
}

test "today's setting keeps its own short stop" {
  tab = open_tab("/")
  tab.click("Runs today, 12:00")

  // It draws 949 W for 3 h at €0.22 and 4 h at €0.14. A weekend is all at €0.09.
  expect tab.texts(css("#bill-today dd")) == ["€29.93", "199 kWh in 30 days"]
  flip_stops_box(tab)
  expect tab.texts(css("#bill-today dd")) == ["€29.93", "199 kWh in 30 days"]
}

test "if today's setting keeps every rule and costs less, it isn't said to fall short" {
  tab = with_stops_box_ticked()
  tab.type("Speed today", "1250")
  choose_tariff(tab, "Hour by hour")
  for hour in ["07", "09"] { tab.click("Runs today, {hour}:00") }

  // Today's ten hours leave out just the one from 08:00, which is 129 W at €0.168.
  expect bills(tab) == ["€0.65", "€4.23", "€4.88"] and cautions(tab) == []
  expect saving_lines(tab) == [
    "Extra cost each month",
    "€0.65",
    "Today's setting costs less than running through short stops.",
  ]

  tab.click("Runs today, 07:00")
  expect saving_lines(tab)[2] == "Today's setting falls short. See “Your day”."
  expect cautions(tab) == ["Today's setting moves only 46.7 m³ a day with a dirty filter."]
}
