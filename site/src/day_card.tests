import test_tabs { BrowserTab, css, open_tab }
import ./example { farmhouse }
import ./helpers {
  add_heat_pump, bills, cautions, flip_timer_box, open_section, store_form, suggestion,
}

with test_tabs

fn quiet_hours(tab: BrowserTab) -> Text {
  tab.texts(css(".quiet-hours [aria-pressed=true]")).join(" ")
}

test "the bars show each hour's price, and the quarters that the pump runs in" {
  tab = open_tab("/")
  expect tab.texts(css(".price")).join(" ")
    == "9 9 9 9 9 9 9 9 14 14 22 22 22 22 14 14 14 14 22 22 22 22 14 14"
  expect List.filled_by(24, hour => tab.count(css("[data-hour='{hour}'] .on")))
    == [0, 0, 0, 0, 0, 0, 0, 4, 4, 4, 4, 4, 1, 0, 4, 4, 4, 4, 0, 0, 0, 0, 0, 0]
  expect tab.attribute(css("[data-hour='8'] .bar"), "style") == "height: 63%;"
  expect tab.count(css(".slot.quiet")) == 9 and tab.count(css("[data-hour='22'].quiet")) == 1
}

test "the key says that every bar is a price, and a weekday's if the weekend differs" {
  tab = open_tab("/")
  expect tab.texts(css("#day-title + .legend li")) == ["Suggested hours", "Other hours"]
  expect tab.texts(css(".scale")) == [
    "Every bar is that hour's price on a weekday, in cents for a kWh. Saturday and Sunday are Valle all day, and make up two sevenths of a month's 30 days.",
  ]

  open_section(tab, "Prices")
  for tariff in ["One price", "Hour by hour"] {
    tab.click(tariff)
    expect tab.texts(css(".scale")) == ["Every bar is that hour's price, in cents for a kWh."]
  }
}

test "a siesta moves the pump out of the afternoon" {
  tab = open_tab("/")
  for hour in 14..18 { tab.click("Quiet, {hour}:00") }
  expect suggestion(tab) == ["1,250 rpm", "07:00–14:00", "18:00–20:15"]
  expect cautions(tab) == ["Today's setting runs in your quiet hours."]
}

test "a drag clears the night, and the pump runs through midnight" {
  tab = open_tab("/")
  tab.drag("Quiet, 06:00", "Quiet, 00:00")
  tab.drag("Quiet, 22:00", "Quiet, 23:00")
  expect quiet_hours(tab) == ""
  tab.drag("Quiet, 08:00", "Quiet, 09:00")
  expect suggestion(tab) == ["1,250 rpm", "22:45–08:00"]
}

test "a drag can be pulled back, and ends when the button is let go" {
  tab = open_tab("/")
  tab.hover("Quiet, 10:00")
  tab.pointer_down()
  tab.hover("Quiet, 12:00")
  tab.hover("Quiet, 11:00")
  tab.pointer_up()
  tab.drag("Quiet, 14:00", "Quiet, 15:00")
  tab.hover("Quiet, 19:00")
  expect quiet_hours(tab) == "00 01 02 03 04 05 06 10 11 14 15 22 23"

  tab.press_in("Quiet, 14:00", "enter")
  expect quiet_hours(tab) == "00 01 02 03 04 05 06 10 11 15 22 23"
}

test "a day that's all quiet has no suggestion, and can be opened again" {
  tab = open_tab("/")
  tab.drag("Quiet, 07:00", "Quiet, 21:00")
  expect tab.texts(css("#too-weak h2")) == ["Every hour is a quiet hour"]
    and tab.count(css(".bar .on")) == 0
  tab.drag("Quiet, 07:00", "Quiet, 21:00")
  expect suggestion(tab) == ["1,250 rpm", "07:00–12:15", "14:00–18:00"]
}

test "the saving follows today's hours, and there's none without any" {
  tab = open_tab("/")
  tab.click("Runs today, 17:00")
  expect bills(tab) == ["€26.70", "€31.56", "€4.86"]
  tab.drag("Runs today, 10:00", "Runs today, 16:00")
  expect tab.texts(css("#saving dd"))
    == ["Mark the hours that the pump runs today, under “Your day”."]
}

test "a drag that overshoots the row keeps what it crossed, and a tap marks one hour" {
  tab = open_tab("/")
  tab.hover("Quiet, 19:00")
  tab.pointer_down()
  tab.hover("Quiet, 21:00")
  tab.hover(css("#day-title"))
  tab.pointer_up()
  tab.hover("Quiet, 09:00")
  tab.tap("Quiet, 12:00")
  tab.reload()
  expect quiet_hours(tab) == "00 01 02 03 04 05 06 12 19 20 21 22 23"
}

test "a drag that slips off the row and ends where it began doesn't clear that hour" {
  tab = open_tab("/")
  tab.hover("Quiet, 14:00")
  tab.pointer_down()
  tab.hover("Quiet, 16:00")
  tab.hover(css("#day-title"))
  tab.hover("Quiet, 14:00")
  tab.pointer_up()
  expect quiet_hours(tab) == "00 01 02 03 04 05 06 14 15 16 22 23"

  tab.press_in("Quiet, 14:00", "enter")
  tab.click("Quiet, 15:00")
  expect quiet_hours(tab) == "00 01 02 03 04 05 06 16 22 23"
}

test "wherever the pointer wanders, one press marks one stretch of hours, from the first" {
  set_time_limit(120s)
  places: List<Text> = ["Quiet, 12:00", "Quiet, 14:00", "Quiet, 16:00", css("#day-title")]
  tab = open_tab("/")
  for second in places {
    for last in places {
      store_form(tab, farmhouse())
      tab.hover("Quiet, 14:00")
      tab.pointer_down()
      for place in ["Quiet, 12:00", second, last] { tab.hover(place) }
      tab.pointer_up()
      marked = quiet_hours(tab).strip_prefix("00 01 02 03 04 05 06 ")?.strip_suffix("22 23")

      // Only a drag that's pulled back to its start, and then leaves the row, marks nothing.
      is_called_off = second == "Quiet, 14:00" and last == css("#day-title")
      expect if is_called_off {
        marked == ""
      } else {
        marked is some("14 " | "12 13 14 " | "14 15 16 ")
      }
    }
  }
}

test "the bars tell two speeds apart, and the key names them" {
  tab = open_tab("/")
  flip_timer_box(tab)
  add_heat_pump(tab, "2.5")
  expect List.filled_by(24, hour => tab.count(css("[data-hour='{hour}'] .on:not(.striped)")))
    == [0, 0, 0, 0, 0, 0, 0, 4, 4, 2, 0, 0, 0, 0, 0, 0, 0, 0, 0, 0, 0, 0, 0, 0]
  expect List.filled_by(24, hour => tab.count(css("[data-hour='{hour}'] .striped")))
    == [0, 0, 0, 0, 0, 0, 0, 0, 0, 2, 0, 0, 0, 0, 4, 4, 4, 4, 0, 0, 0, 0, 0, 0]
  expect tab.texts(css("#day-title + .legend li"))
    == ["Suggested at 2,250 rpm", "Suggested at 1,300 rpm", "Other hours"]
  expect tab.texts(css("#day-title + .legend .striped")) == ["Suggested at 1,300 rpm"]
}
