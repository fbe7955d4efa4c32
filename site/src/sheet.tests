import json
import test_tabs { css, open_tab }
import ./example { farmhouse }
import ./form { DeviceEntry, Form, PipeEntry }
import ./helpers { cautions, mistakes, open_at, open_section, saving_lines, store_form, suggestion }

with test_tabs

const farmhouse_setting: List<Text> = ["1,250 rpm", "07:00–12:15", "14:00–18:00"]

test "a larger pool changes the answer as it's typed, and is still there after a reload" {
  tab = open_at("Pool")
  tab.type("Volume", "52,5")
  tab.type("Turnovers", "2")
  expect suggestion(tab) == ["1,600 rpm", "07:00–22:00"]
  tab.reload()
  expect suggestion(tab) == ["1,600 rpm", "07:00–22:00"]
}

test "a mistake takes the answer away, and leads to its field" {
  tab = open_at("Pool")
  tab.type("Volume", "48000")
  expect suggestion(tab) == []
  expect tab.attribute("Volume", "aria-invalid") == "true"
  expect tab.texts(css(".nudge p")) == ["Volume needs a number from 1 to 999."]
  expect tab.count(css("[inert] #explorer")) == 1 and tab.count(css("[inert] .bars")) == 1
  tab.reload()
  expect tab.texts(css("[role=tab]:has(.flag)")) == ["Pool"]

  tab.click("Volume needs a number from 1 to 999.")
  expect tab.is_focused("Volume") and tab.value("Volume") == "48000"
  tab.type("Volume", "48")
  expect suggestion(tab) == farmhouse_setting and mistakes(tab) == []
  expect tab.count(css("[inert], .nudge p")) == 0
}

test "equipment that needs more flow raises the speed, until it's removed" {
  tab = open_at("Pool")
  tab.click("Add equipment")
  expect tab.is_focused("Equipment 2 name") and suggestion(tab) == farmhouse_setting
  tab.type("Equipment 2 name", "Heat pump")
  expect mistakes(tab) == ["Equipment 2 minimum flow needs a number from 0.1 to 120."]
  tab.type("Equipment 2 minimum flow", "9")
  expect suggestion(tab) == ["2,000 rpm", "07:00–10:00", "14:00–16:15"]
  expect tab.is_visible("The flow is at least 9.2 m³/h, and “Heat pump” needs 9.0 m³/h.")

  tab.click("Add equipment")
  tab.click("Remove equipment 3")
  tab.click("Remove equipment 1")
  expect tab.value("Equipment 1 name") == "Heat pump"
    and tab.value("Equipment 1 minimum flow") == "9"
}

test "a pump with one speed can only have its hours changed" {
  tab = open_tab("/")
  tab.click("One speed")
  expect suggestion(tab) == ["2,850 rpm", "07:00–10:00", "14:00–14:30"]
  expect tab.texts(css("#bill-suggested dd")) == ["€11.51", "100 kWh in 30 days"]
  expect cautions(tab)
    == ["When the filter is clean it gets 15.6 m³/h, which is more than it's rated for."]
}

test "the page says what a variable motor would save, unless that's nothing" {
  tab = open_tab("/")
  expect tab.texts(css(".tip")) == []
  tab.click("One speed")
  expect tab.texts(css(".tip"))
    == ["A variable-speed motor at 1,250 rpm would cost €6.65 a month less than this."]
  tab.click("Two or three")
  tab.type("Middle speed", "1250")
  expect tab.texts(css(".tip")) == []
}

test "a pump with set speeds gets one of them" {
  tab = open_tab("/")
  tab.click("Two or three")
  tab.type("Middle speed", "1450")
  expect suggestion(tab) == ["1,450 rpm", "07:00–10:45", "14:00–18:00"]
}

test "a habit that's too slow for the job is cheaper, and the page says why" {
  tab = open_tab("/")
  tab.type("Speed today", "1000")
  expect saving_lines(tab)
    == ["Extra cost each month", "€1.45", "Today's setting falls short. See “Your day”."]
  expect cautions(tab) == [
    "Today's setting moves only 30.9 m³ a day with a dirty filter.",
    "Today's setting gives your equipment only 3.8 m³/h with a dirty filter.",
  ]
}

test "the same chart in other units gives the same answer" {
  tab = open_tab("/")
  tab.type("Flow in", "L/min")
  tab.type("Pressure in", "kPa")
  for row, (flow, pressure) in [
    ("0", "181.4"), ("100", "171.6"), ("200", "147.1"), ("300", "103"), ("383", "49"),
  ] {
    tab.type("Point {row + 1} flow", flow)
    tab.type("Point {row + 1} pressure", pressure)
  }

  expect suggestion(tab) == farmhouse_setting
}

test "a chart that stops short is pointed out, and keeps two points" {
  tab = open_tab("/")
  for _ in 0..3 { tab.click("Remove point 3") }
  expect tab.is_disabled("Remove point 1")
  expect cautions(tab) == [
    "The flow runs off the end of your chart, so only that much is counted. Add a point with more flow. This affects today's bill too.",
  ]

  tab.click("Add a point")
  expect tab.is_focused("Point 3 flow")
  tab.type("Point 3 flow", "18")
  expect mistakes(tab) == ["Point 3 pressure needs a number from 0 to 100."]
  tab.type("Point 3 pressure", "10.5")
  expect cautions(tab) == []
}

test "two windows that edit the same pool keep each other's changes" {
  (first, second) = (open_tab("/"), open_tab("/"))
  open_section(first, "Pool")
  first.type("Volume", "105")
  second.type("Full power", "900")
  first.click("Remove equipment 1")
  open_section(first, "Pump")
  open_section(second, "Pool")
  expect first.value("Full power") == "900" and second.value("Volume") == "105"
  expect suggestion(first) == suggestion(second)
}

test "the page still answers when it can't save" {
  tab = open_tab("/")
  tab.set_storage_full(true)
  tab.click("Two or three")
  tab.type("Middle speed", "1450")
  expect suggestion(tab).first() == "1,450 rpm"
}

// The next row slides under the pointer, so a double click removes that too.
test "equipment that's removed by a double click can be put back" {
  tab = open_at("Pool")
  tab.click("Add equipment")
  tab.type("Equipment 2 name", "Heat pump")
  tab.type("Equipment 2 minimum flow", "9")
  tab.double_click("Remove equipment 1")
  expect tab.count(css(".item")) == 0 and tab.count("Undo") == 2
  expect tab.is_visible("“Salt chlorinator” was removed.")
    and tab.is_visible("“Heat pump” was removed.")
}

test "a row that's removed while it's blank is called by its kind, and has its Undo" {
  tab = open_tab("/")
  for at, (section, add, remove, notice) in [
    ("Pump", "Add a point", "Remove point 6", "A point was removed."),
    ("Plumbing", "Add a pipe", "Remove pipe 3", "A pipe was removed."),
    ("Pool", "Add equipment", "Remove equipment 2", "A piece of equipment was removed."),
  ] {
    open_section(tab, section)
    tab.click(add)
    tab.click(remove)
    expect tab.is_visible(notice) and tab.count("Undo") == at + 1
  }
}

table Removable | section: Str {
  point         | "Pump"
  pipe          | "Plumbing"
  equipment     | "Pool"
}

type RowNumber = Int where 1 <= it <= 3

test "whichever rows are removed, Undo brings back all that she typed" (
  removals: [(Removable, RowNumber); 3],
) {
  set_time_limit(300s)
  hers = Form {
    ..farmhouse(),
    motor: :single,
    pipes: List.filled_by(5, row => PipeEntry { name: "Pipe {row}", meters: "{row + 1}" }),
    devices: List.filled_by(5, row => DeviceEntry { least_flow: "{row + 1}" }),
  }

  tab = open_tab("/")
  store_form(tab, hers)
  for (kind, number) in removals {
    open_section(tab, kind.section)
    tab.click("Remove {kind.name} {number}")
  }

  // F8 goes to the newest Undo.
  for _ in removals {
    expect tab.stored(:local, "pool") != json.encode(hers)
    tab.press("f8")
    expect tab.texts(css(":focus")) == ["Undo"]
    tab.press("enter")
  }

  expect tab.stored(:local, "pool") == json.encode(hers)
}
