import test_tabs { BrowserTab, css, in_row, open_tab }
import ./example { farmhouse }
import ./form { Form, PointEntry }
import ./helpers {
  add_heat_pump, bills, cautions, checks, choose_tariff, flip_timer_box, give_chlorinator, mistakes,
  one_speed_note, open_at, open_section, readings, saving_lines, store_form, suggested_bill,
  suggestion, time_a_day,
}
import ./reading { read_form }

with test_tabs

// At full speed the farmhouse's pump gives 13.848 m³/h with a dirty filter.
fn with_one_speed() -> BrowserTab {
  tab = open_tab("/")
  tab.click("One speed")
  open_section(tab, "Pool")
  tab
}

test "the volume that's moved is shown apart from the one that's needed" {
  tab = with_one_speed()
  tab.type("Volume", "10")
  tab.type("Turnovers", "1.5")

  // An hour and a quarter moves 17.31 m³.
  expect suggestion(tab) == ["2,850 rpm", "07:00–08:15"]
  expect checks(tab)[0]
    == "Even with a dirty filter it moves 17.3 m³ a day, and the pool needs 15.0 m³."
}

test "the equipment that's named is the hungriest, wherever it's listed" {
  tab = with_one_speed()
  for row, (name, flow) in [("Heater", "8"), ("Lamp", "2")] {
    tab.click("Add equipment")
    tab.type("Equipment {row + 2} name", name)
    tab.type("Equipment {row + 2} minimum flow", flow)
  }

  expect checks(tab)[1] == "The flow is at least 13.8 m³/h, and “Heater” needs 8.0 m³/h."
}

test "a piece of equipment with no name is called by its row, counting any blank ones" {
  tab = open_at("Pool")
  for box in ["name", "minimum flow", "head loss"] { tab.type("Equipment 1 {box}", "") }
  tab.click("Add equipment")
  tab.type("Equipment 2 minimum flow", "6")
  expect suggestion(tab) == ["1,500 rpm", "07:00–10:15", "14:00–18:00"]
  expect bills(tab)[1..] == ["€35.40", "€4.91"]
  expect checks(tab)[1] == "The flow is at least 6.6 m³/h, and “Equipment 2” needs 6.0 m³/h."
}

test "with no equipment, neither the checks nor the chart has a minimum flow" {
  tab = open_at("Pool")
  expect tab.count(css("rect.starved")) == 1 and tab.is_visible("Below minimum flow")
  tab.click("Remove equipment 1")
  expect suggestion(tab) == ["1,350 rpm", "07:00–11:15", "14:00–18:00"]
  expect bills(tab)[1..] == ["€35.40", "€4.80"]
  expect tab.texts(css(".checks li")) == [
    "Even with a dirty filter it moves 48.1 m³ a day, and the pool needs 48.0 m³.",
    "It's off in all of your quiet hours.",
  ]
  expect tab.count(css("rect.starved")) == 0 and not tab.is_visible("Below minimum flow")
}

test "with no quiet hours the pump may run all day, until the last hour is made quiet" {
  tab = with_one_speed()
  for hour in [0, 1, 2, 3, 4, 5, 6, 22, 23] { tab.click("Quiet, {hour.zero_pad(2)}:00") }
  tab.type("Volume", "332.352")
  expect suggestion(tab) == ["2,850 rpm", "All day and night"]
  expect checks(tab)[2] == "You have no quiet hours, so it may run at any time."

  tab.click("Quiet, 23:00")
  expect suggestion(tab) == []
  tab.type("Volume", "318")
  expect suggestion(tab) == ["2,850 rpm", "00:00–23:00"]
}

test "a motor that's slower than the usual variable one still gets an answer" {
  tab = open_tab("/")
  tab.click("One speed")
  tab.type("Full speed", "900")
  expect suggestion(tab) == ["900 rpm", "07:00–10:00", "14:00–14:30"]
}

const points = [
  ("0", "18.5"), ("6", "17.5"), ("12", "15"), ("14.2", "13.35"), ("18", "10.5"), ("23", "5"),
].map(((flow, pressure)) => PointEntry { flow, pressure })

test "if leaving points off her chart changes a flow, she's asked for one at that end" {
  set_time_limit(120s)
  whole = Form {
    ..farmhouse(),
    points,
    motor: :stepped,
    middle_speed: "1400",
    volume: each("48", "150", "225"),
  }

  :complete(survey, _) = read_form(whole) else panic("the form has problems")
  truth = survey.speeds.map(speed => survey.duty_at(speed)).map(duty => {
    [words.rpm(duty.speed), words.flow(duty.clean_flow), words.flow(duty.dirty_flow)]
  })

  tab = open_tab("/")
  for start in 0..points.size {
    for end in start + 2..=points.size {
      store_form(tab, Form { ..whole, points: points[start..end] })
      shown = readings(tab)
      wants_less = tab.has_text(css(".verdict"), "Add a point with less flow.")
      wants_more = tab.has_text(css(".verdict"), "Add a point with more flow.")
      expect wants_less or wants_more or truth.any(figures => figures == shown[..3])
      expect (start > 0 or not wants_less) and (end < points.size or not wants_more)
    }
  }
}

test "today's flow isn't faulted for being just what the equipment is said to need" {
  tab = open_tab("/")
  tab.type("Speed today", "1220")
  open_section(tab, "Pool")
  tab.type("Equipment 1 minimum flow", "5.08")
  expect tab.is_visible("Today's setting gives your equipment only 5.0 m³/h with a dirty filter.")
  expect checks(tab)[1].ends_with("“Salt chlorinator” needs 5.08 m³/h.")
}

// Returns each of a sentence's volumes and flows, in liters.
fn liters_in(sentence: Str) -> List<Int> {
  parts = sentence.split_text(" m³").list()
  parts[..parts.size - 1].map(part => {
    number = part.cut_last(' ').1?.to_float() else panic("that isn't a figure")
    (number * 1000.0).round().to_int_clamped()
  })
}

// With no loss in the equipment the pump gives 14.181 m³/h, which some of these needs are close to.
test "a need is shown as she gave it, and what meets it never looks less, or more than it is" {
  tab = with_one_speed()
  tab.type("Equipment 1 head loss", "0")
  for need in [100, 101, 150, 5005, 13_100, 13_150, 14_100, 14_110, 14_181] {
    tab.type("Equipment 1 minimum flow", "{F64(need) / 1000.0}")
    tab.type("Volume", "{F64(need + 1000) / 1000.0}")
    [moved, volume] = liters_in(checks(tab)[0]) else panic("there should be two volumes")
    [flow, least] = liters_in(checks(tab)[1]) else panic("there should be two flows")
    expect volume == need + 1000 and volume <= moved
    expect least == need and least <= flow <= 14_181
  }
}

test "with three periods, every cost counts the weekend as Valle" {
  tab = open_tab("/")
  expect suggestion(tab) == ["1,250 rpm", "07:00–12:15", "14:00–18:00"]
  expect bills(tab) == ["€30.28", "€35.14", "€4.86"]
  expect tab.texts(css(".best .amount")) == ["€4.86"] and tab.is_visible("€4.86 a month")
  expect tab.texts(css("[data-hour='10'] .price")) == ["22"]

  tab.click("One speed")
  expect bills(tab) == ["€23.63", "€35.14", "€11.51"]
  expect tab.has_text(css(".tip"), "would cost €6.65 a month less")
}

test "the weekend counts in the choice of the cheapest speed" {
  tab = open_at("Plumbing")
  tab.type("Outlet height", "1")
  expect suggestion(tab)[0] == "1,500 rpm" and time_a_day(tab) == ["8 h 30 min"]
  expect bills(tab) == ["€28.83", "€34.84", "€6.01"]

  // This would be the cheapest in a month of weekdays.
  expect tab.has_text(in_row("1,700 rpm", css(".amount")), "€6.03")
}

test "the weekend changes nothing if it costs the same as a weekday" {
  tab = open_at("Prices")
  for period in ["Valle", "Llano", "Punta"] { tab.type("{period} price", "0.15") }
  expect bills(tab)[1..] == ["€34.16", "€5.37"]

  tab.type("Valle price", "0.01")
  tab.click("One price")
  expect bills(tab)[1..] == ["€34.16", "€5.37"]
  tab.click("Hour by hour")
  expect bills(tab)[1..] == ["€23.17", "€3.79"]
}

test "a chart that stops short of today's flow is pointed out, while today's hours are marked" {
  tab = open_tab("/")
  tab.click("Remove point 5")
  tab.type("Point 4 flow", "14")
  tab.type("Point 4 pressure", "13.5")
  open_section(tab, "Plumbing")
  tab.type("Outlet height", "3")
  expect suggestion(tab)[0] == "1,950 rpm" and bills(tab)[1..] == ["€39.95", "€9.19"]
  expect tab.texts(css(".checks .caution")) == [
    "At today's speed, the flow runs off the end of your chart, so only that much is counted. Add a point with more flow. This affects today's bill.",
  ]

  for hour in 10..18 { tab.click("Runs today, {hour}:00") }
  expect suggestion(tab)[0] == "1,950 rpm" and cautions(tab) == []
}

test "each end of a chart that leaves out a flow of today's is asked for once, for today's bill" {
  set_time_limit(120s)
  whole = Form {
    ..farmhouse(),
    points,
    motor: :stepped,
    middle_speed: "1400",
    habit_speed: each("1000", "1400", "2850"),
    volume: each("48", "150"),
  }

  :complete(_, some(today)) = read_form(whole) else panic("the form has problems")
  on_chart = [today.duty.clean_flow, today.duty.dirty_flow].map(
    flow => F64(flow) * 2.85 / F64(today.duty.speed)
  )
  charted = points.map(point => point.flow.to_float() else panic("that isn't a flow"))

  tab = open_tab("/")
  for start in 0..points.size {
    for end in start + 2..=points.size {
      store_form(tab, Form { ..whole, points: points[start..end] })
      if bills(tab).is_empty() { continue }

      for (request, is_left_out) in [
        ("Add a point with less flow.", on_chart.any(flow => flow < charted[start])),
        ("Add a point with more flow.", on_chart.any(flow => flow > charted[end - 1])),
      ] {
        asked = cautions(tab).filter(caution => caution.contains(request))
        expect asked.size <= 1
        expect asked.any(caution => caution.contains("affects today's bill")) == is_left_out
      }
    }
  }
}

test "on a phone, the two bills are side by side under the saving" {
  tab = open_tab("/")
  tab.resize(390, 800)
  saved = tab.bounding_box(css("#saving"))
  today = tab.bounding_box(css("#bill-today"))
  suggested = tab.bounding_box(css("#bill-suggested"))
  expect today.y == suggested.y and today.x < suggested.x
  expect today.y >= saved.y + saved.height
}

test "at any width, the two bills share a row and fit their places" {
  set_time_limit(120s)
  tab = open_tab("/")
  tab.type("Full power", each("1100", "20000"))
  for width in 320..=1280 by 32 {
    tab.resize(width, 800)
    expect tab.bounding_box(css("#bill-today")).y == tab.bounding_box(css("#bill-suggested")).y
    expect not tab.overflows_horizontally(css("#bill-today"))
    expect not tab.overflows_horizontally(css(".bills"))
  }
}

test "the pump runs on for the chlorinator's hours, and today's are faulted if they're too few" {
  tab = open_tab("/")
  give_chlorinator(tab, "11,1")
  expect suggestion(tab)[0] == "1,250 rpm" and time_a_day(tab) == ["11 h 15 min"]
  expect suggested_bill(tab) == "€6.27"
  expect checks(tab)[1..] == [
    "“Salt chlorinator” gets its 5.0 m³/h for 11 h 15 min a day, and needs 11 h 15 min.",
    "It's off in all of your quiet hours.",
  ]
  expect cautions(tab) == [
    "Today's setting gives “Salt chlorinator” its flow for 8 h a day, and it needs 11 h 15 min.",
  ]

  give_chlorinator(tab, "4")
  expect time_a_day(tab) == ["9 h 15 min"]
    and suggested_bill(tab) == "€4.86"
    and cautions(tab) == []
  expect checks(tab)[1]
    == "“Salt chlorinator” gets its 5.0 m³/h for 9 h 15 min a day, and needs 4 h."
  expect tab.has_text(in_row("1,200 rpm", css("td:last-child")), "Too little flow")

  for hours in ["0", "25", "abc"] {
    give_chlorinator(tab, hours)
    expect mistakes(tab) == ["Equipment 1 hours a day needs a number from 0.25 to 24."]
  }
}

test "one speed is the heat pump's, for as long as the water or the chlorinator needs" {
  tab = open_tab("/")
  add_heat_pump(tab, "3")
  expect suggestion(tab)[0] == "2,250 rpm"
    and time_a_day(tab) == ["5 h"]
    and suggested_bill(tab) == "€8.63"
  give_chlorinator(tab, "10")
  expect suggestion(tab)[0] == "2,250 rpm"
    and time_a_day(tab) == ["10 h"]
    and suggested_bill(tab) == "€20.27"
}

test "a speed today that's too slow for the heat pump gives it no hours" {
  tab = open_tab("/")
  tab.type("Speed today", "2000")
  add_heat_pump(tab, "3")
  expect cautions(tab)
    == ["Today's setting gives “Heat pump” its flow for 0 h a day, and it needs 3 h."]
}

test "if today's setting is the suggested one, she saves nothing, and isn't faulted" {
  tab = open_tab("/")
  tab.type("Speed today", "1250")
  give_chlorinator(tab, "15")
  for hour in [7, 8, 9, 18, 19, 20, 21] { tab.click("Runs today, {hour.zero_pad(2)}:00") }
  expect suggestion(tab) == ["1,250 rpm", "07:00–22:00"] and bills(tab)[1..] == ["€8.93", "€8.93"]
  expect saving_lines(tab) == ["You save each month", "€0.00"] and cautions(tab) == []
}

test "a timer that can change speed saves a little in the cheap hour, and nothing at one price" {
  tab = open_tab("/")
  expect not tab.is_checked("My timer can change speed") and one_speed_note(tab) == []
  flip_timer_box(tab)
  tab.reload()
  expect suggestion(tab) == [
    "1,600 rpm for 1 h and 1,300 rpm for 7 h 30 min",
    "07:00–08:00 at 1,600 rpm",
    "08:00–11:30 at 1,300 rpm",
    "14:00–18:00 at 1,300 rpm",
  ]
  expect suggested_bill(tab) == "€4.83"
  expect one_speed_note(tab) == ["The best single speed, 1,250 rpm, would cost €0.03 a month more."]
  expect checks(tab)[1] == "The flow is at least 5.4 m³/h, and “Salt chlorinator” needs 5.0 m³/h."

  choose_tariff(tab, "One price")
  expect suggestion(tab) == ["1,250 rpm", "07:00–16:15"]
  expect suggested_bill(tab) == "€5.37" and one_speed_note(tab) == []
}

test "at one price, two speeds may still pay if they just fill the open hours" {
  tab = open_at("Pool")
  tab.type("Volume", "80")
  flip_timer_box(tab)
  choose_tariff(tab, "One price")
  expect suggestion(tab)[1..] == ["07:00–14:45 at 1,300 rpm", "14:45–22:00 at 1,250 rpm"]
  expect suggested_bill(tab) == "€9.02"
  expect one_speed_note(tab) == ["The best single speed, 1,300 rpm, would cost €0.14 a month more."]
  expect tab.has_text(
    css("#speeds header"),
    "Each is priced alone. The two that are suggested together are marked.",
  )
}

test "the heat pump has the fast speed for its hours, and the slow one moves the rest" {
  tab = open_tab("/")
  flip_timer_box(tab)
  add_heat_pump(tab, "3")
  expect suggestion(tab) == [
    "2,250 rpm for 3 h and 1,300 rpm for 3 h 30 min",
    "07:00–10:00 at 2,250 rpm",
    "14:00–17:30 at 1,300 rpm",
  ]
  expect bills(tab) == ["€27.80", "€34.58", "€6.78"]
  expect tab.texts(css("#bill-suggested dd"))[1] == "58 kWh in 30 days"
  expect checks(tab)[0]
    == "Even with a dirty filter it moves 48.3 m³ a day, and the pool needs 48.0 m³."
  expect one_speed_note(tab) == ["The best single speed, 2,250 rpm, would cost €1.85 a month more."]
  expect tab.has_text(in_row("2,250 rpm", css(".amount")), "€8.63")

  give_chlorinator(tab, "10")
  expect suggestion(tab) == [
    "2,250 rpm for 3 h and 1,300 rpm for 7 h",
    "07:00–10:00 at 2,250 rpm",
    "11:00–18:00 at 1,300 rpm",
  ]
  expect suggested_bill(tab) == "€9.29"
  expect checks(tab)[1..3] == [
    "“Salt chlorinator” gets its 5.0 m³/h for 10 h a day, and needs 10 h.",
    "“Heat pump” gets its 10.0 m³/h for 3 h a day, and needs 3 h.",
  ]
}

test "hour by hour, the fast speed has the cheapest hours, in the middle of the slow one's" {
  tab = open_tab("/")
  flip_timer_box(tab)
  add_heat_pump(tab, "2")
  choose_tariff(tab, "Hour by hour")
  expect suggestion(tab)[1..] == [
    "09:00–10:00 at 1,300 rpm",
    "11:30–15:00 at 1,300 rpm",
    "15:00–17:00 at 2,250 rpm",
    "17:00–18:00 at 1,300 rpm",
  ]
  expect bills(tab)[1..] == ["€22.81", "€4.22"]
}

test "a speed that's too slow for the chlorinator is used only if it has hours, and that pays" {
  tab = open_tab("/")
  tab.click("Two or three")
  flip_timer_box(tab)
  expect suggestion(tab)[0] == "2,850 rpm" and suggested_bill(tab) == "€11.51"

  give_chlorinator(tab, "2")
  expect suggestion(tab)[0] == "2,850 rpm for 2 h and 1,000 rpm for 5 h 15 min"
  expect suggested_bill(tab) == "€8.00"
  expect cautions(tab)
    == ["When the filter is clean it gets 15.6 m³/h, which is more than it's rated for."]

  give_chlorinator(tab, "4")
  expect suggestion(tab)[0] == "2,850 rpm"
    and time_a_day(tab) == ["4 h"]
    and suggested_bill(tab) == "€13.30"
}

test "the tip follows the timer box, which is hidden and counts as off with one speed" {
  tab = open_tab("/")
  tab.click("Two or three")
  flip_timer_box(tab)
  expect tab.texts(css(".tip")) == [
    "A variable-speed motor at 1,600 rpm and 1,300 rpm would cost €6.68 a month less than this.",
  ]

  tab.click("One speed")
  expect not tab.is_visible("My timer can change speed")
  expect tab.texts(css(".tip"))
    == ["A variable-speed motor at 1,250 rpm would cost €6.65 a month less than this."]

  tab.click("Variable speed")
  expect tab.is_checked("My timer can change speed")
}

// On the chart for full speed, the dirty flows are 13.8 m³/h at 2,850 rpm and 11.0 at 1,000.
test "a point is asked for if only the slow speed's flow is off the chart" {
  tab = open_tab("/")
  tab.click("Two or three")
  flip_timer_box(tab)
  for _ in 0..2 { tab.click("Remove point 1") }
  give_chlorinator(tab, "2")
  expect suggestion(tab)[0].contains("1,000 rpm")
  expect cautions(tab)[1..] == [words.missing_point(:before_start)]
}
