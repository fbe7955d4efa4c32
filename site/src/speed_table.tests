import test_tabs { BrowserTab, css, open_tab }
import ./helpers { flip_timer_box, give_chlorinator, marked_speeds, open_section, readings }

with test_tabs

fn column(tab: BrowserTab, number: Int) -> List<Text> {
  tab.texts(css("#speeds td:nth-child({number})"))
}

fn with_three_speeds() -> BrowserTab {
  tab = open_tab("/")
  tab.click("Two or three")
  tab.type("Middle speed", "2000")
  tab
}

test "each speed has its flows, its power, its hours and its cost" {
  tab = with_three_speeds()
  expect column(tab, 1) == ["1,000 rpm", "2,000 rpm", "2,850 rpm"]
  expect column(tab, 2) == ["5.3 m³/h", "10.8 m³/h", "15.5 m³/h"]
  expect column(tab, 3) == ["3.8 m³/h", "9.2 m³/h", "13.8 m³/h"]
  expect column(tab, 4) == ["92 W", "361 W", "949 W"]
  expect column(tab, 5) == ["–", "5 h 15 min", "3 h 30 min"]
  expect tab.texts(css("#speeds .amount")) == ["€6.76", "€11.51"]
  expect tab.texts(css(".best .amount")) == ["€6.76"]
  expect tab.attribute(css(".best .track span"), "style") == "width: 58%;"
  expect column(tab, 6)[0] == "Too little flow"
}

test "a speed that would take too long says how long" {
  tab = with_three_speeds()
  open_section(tab, "Pool")
  tab.type("Turnovers", "3")
  expect column(tab, 6)[1] == "Needs 15 h 45 min"
}

test "sorting by cost puts the speeds that are ruled out last" {
  tab = with_three_speeds()
  tab.click(css("#speeds th button", text: "A month"))
  expect column(tab, 1) == ["2,000 rpm", "2,850 rpm", "1,000 rpm"]
}

test "a click on a speed shows it on the chart" {
  tab = with_three_speeds()
  tab.click("1,000 rpm")
  expect readings(tab)[0] == "1,000 rpm"
}

test "both suggested speeds are marked and priced alone, and the chart opens on the faster" {
  tab = open_tab("/")
  tab.click("Two or three")
  flip_timer_box(tab)
  give_chlorinator(tab, "2")
  expect column(tab, 6) == ["Suggested: Too little flow", "Suggested: €11.51"]
  expect marked_speeds(tab) == ["1,000 rpm", "2,850 rpm"]
  expect readings(tab)[0] == "2,850 rpm" and tab.is_visible("€11.51 a month")

  give_chlorinator(tab, "4")
  expect column(tab, 5) == ["–", "4 h"]
  expect column(tab, 6) == ["Too little flow", "Cheapest: €13.30"]
}
