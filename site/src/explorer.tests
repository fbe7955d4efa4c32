import test_tabs { BrowserTab, css, open_tab }
import ./helpers { bills, open_at, readings, suggestion }

with test_tabs

fn dot(tab: BrowserTab, state: Str) -> Text {
  circle = css(".crossing.{state} circle")
  "{tab.attribute(circle, "cx") else ""} {tab.attribute(circle, "cy") else ""}"
}

fn line(tab: BrowserTab, name: Str) -> Text {
  tab.attribute(css("polyline.{name}"), "points") else ""
}

test "the chart opens on the suggested speed" {
  tab = open_tab("/")
  expect readings(tab) == ["1,250 rpm", "6.6 m³/h", "5.1 m³/h", "129 W", "€4.86 a month"]
  expect tab.texts(css("#losses li"))
    == ["Filter 1.8 m", "Pipes 0.5 m", "Fittings 0.5 m", "Equipment 0.1 m"]

  // The crossings are at 6.691 m³/h and 2.416 m, and 5.195 m³/h and 2.898 m, out of 25 and 20.
  expect tab.texts(css("text.rate")).last() == "25" and tab.texts(css("text.head")).last() == "20"
  expect dot(tab, "clean") == "26.76% 87.92%" and dot(tab, "dirty") == "20.78% 85.51%"
  expect tab.attribute(css("rect.starved"), "width") == "20%"
}

test "each line is drawn from its own figures" {
  tab = open_tab("/")
  expect line(tab, "full") == "0,7.5 24,12.5 48,25 72,47.5 92,75"
  tab.type("Speed today", "1425")
  tab.type("Try a speed", "9")
  expect readings(tab)[0] == "1,425 rpm"
  expect line(tab, "pump") == "0,76.87 12,78.12 24,81.25 36,86.87 46,93.75"

  // At 15 m³/h, the plumbing takes 11.50 m with a clean filter, and 0.4 bar more with a dirty one.
  expect line(tab, "clean").contains(" 60,42.5") and line(tab, "dirty").contains(" 60,22.1")
}

test "trying other speeds leaves the suggestion alone" {
  tab = open_tab("/")
  tab.type("Try a speed", "20")
  expect readings(tab) == ["2,000 rpm", "10.8 m³/h", "9.2 m³/h", "361 W", "€6.76 a month"]
  expect tab.is_visible("At 5 h 15 min a day")
  tab.type("Try a speed", "4")
  expect readings(tab) == ["1,200 rpm", "6.4 m³/h", "4.9 m³/h", "120 W", "Too little flow"]
  expect suggestion(tab)[0] == "1,250 rpm"
  tab.click("Back to the cheapest")
  expect readings(tab)[0] == "1,250 rpm" and tab.is_disabled("Back to the cheapest")
}

test "a speed that the motor no longer has is dropped" {
  tab = open_tab("/")
  tab.type("Try a speed", "20")
  tab.click("One speed")
  expect readings(tab)[0] == "2,850 rpm" and not tab.is_visible("Try a speed")
}

test "a pump that moves nothing has no crossing" {
  tab = open_at("Plumbing")
  tab.type("Outlet height", "30")
  expect readings(tab) == ["2,850 rpm", "0.0 m³/h", "0.0 m³/h", "682 W", "No flow"]
  expect tab.count(css(".crossing")) == 0
}

test "an outlet above the pool takes its share of the pressure" {
  tab = open_at("Plumbing")
  tab.type("Outlet height", "2")
  expect suggestion(tab) == ["1,800 rpm", "07:00–10:15", "14:00–18:00"]
  expect bills(tab)[1..] == ["€34.55", "€7.13"]
  expect tab.texts(css("#losses li"))
    == ["Filter 2.4 m", "Pipes 0.8 m", "Fittings 0.8 m", "Equipment 0.2 m", "Height 2.0 m"]
  expect tab.has_text(css("#speeds header"), "Each is given its own cheapest hours.")
}

test "her own points are marked, and the bar of losses is to scale" {
  tab = open_tab("/")
  third = css("circle.entered:nth-of-type(3)")
  expect tab.attribute(third, "cx") == "48%" and tab.attribute(third, "cy") == "25%"
  expect tab.attribute(css(".shares .loss-0"), "style") == "flex-grow: 1780;"
  expect tab.attribute(css(".shares .loss-2"), "style") == "flex-grow: 489;"
}
