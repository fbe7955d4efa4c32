import test_tabs { BrowserTab, css, open_tab }
import ./helpers { mistakes, open_at, suggested_bill, suggestion }

with test_tabs

fn speed_and_bill(tab: BrowserTab) -> List<Text> { [suggestion(tab)[0], suggested_bill(tab)] }

test "a narrow pipe needs more speed, and costs more" {
  tab = open_at("Plumbing")
  tab.type("Pipe 2 outer width", "32 mm")
  expect speed_and_bill(tab) == ["1,950 rpm", "€12.16"]
}

test "so does a dirtier filter" {
  tab = open_at("Plumbing")
  tab.type("Dirty loss", "1.2")
  expect speed_and_bill(tab) == ["1,600 rpm", "€7.20"]
}

test "a new pipe counts once it has a length, and so do its fittings" {
  tab = open_at("Plumbing")
  tab.click("Add a pipe")
  expect mistakes(tab) == ["Pipe 3 length needs a number from 0.1 to 500."]
  tab.type("Pipe 3 length", "30")
  tab.type("Pipe 3 check valves", "2")
  expect speed_and_bill(tab) == ["1,350 rpm", "€5.82"]
}

test "a pipe that's removed can be put back in its place, and the last one has to stay" {
  tab = open_at("Plumbing")
  tab.type("Pipe 1 name", "Under the terrace")
  tab.click("Remove pipe 1")
  expect tab.value("Pipe 1 name") == "Filter back to pool" and tab.is_disabled("Remove pipe 1")
  tab.click("Undo")
  expect tab.value("Pipe 1 name") == "Under the terrace"
  expect speed_and_bill(tab) == ["1,250 rpm", "€4.86"]

  tab.click("Remove pipe 2")
  expect speed_and_bill(tab) == ["1,350 rpm", "€3.93"]
}

test "a fountain costs more, and one that's too high can't be reached" {
  tab = open_at("Plumbing")
  tab.type("Outlet height", "3")
  expect speed_and_bill(tab) == ["1,950 rpm", "€8.13"]
  tab.type("Outlet height", "20")
  expect suggestion(tab) == []
  expect tab.texts(css("#too-weak > *"))[..2] == [
    "This pump is too weak to move any water",
    "It can't raise more than 18.5 m, and the outlet is 20.0 m above the pool.",
  ]
}

test "removing a second pipe doesn't take away the first one's Undo" {
  tab = open_at("Plumbing")
  tab.click("Add a pipe")
  tab.double_click("Remove pipe 1")
  expect tab.count(css(".item")) == 1 and tab.count("Undo") == 2
}
