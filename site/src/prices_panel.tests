import test_tabs { css, open_tab }
import ./helpers { bills, choose_tariff, mistakes, suggested_bill, suggestion }

with test_tabs

test "one price gives one run" {
  tab = open_tab("/")
  choose_tariff(tab, "One price")
  tab.type("Price", "0,20")
  expect suggestion(tab) == ["1,250 rpm", "07:00–16:15"]
  expect suggested_bill(tab) == "€7.16"
}

test "a dear peak is avoided by running faster" {
  tab = open_tab("/")
  choose_tariff(tab, "Three periods")
  tab.type("Punta price", "0.5")
  expect suggestion(tab) == ["1,600 rpm", "07:00–10:00", "14:00–18:00"]
}

test "free electricity costs nothing, and saves nothing" {
  tab = open_tab("/")
  choose_tariff(tab, "One price")
  tab.type("Price", "0")
  expect bills(tab) == ["€0.00", "€0.00", "€0.00"]
}

test "a long list of mistakes is cut short, and another tariff doesn't have them" {
  tab = open_tab("/")
  choose_tariff(tab, "Hour by hour")
  for hour in 10..17 { tab.type("Price at {hour}:00", "") }
  expect mistakes(tab)[4..] == ["Price at 14:00 needs a number from 0 to 5.", "And 2 more."]
  tab.click("Three periods")
  expect mistakes(tab) == []
}

test "the page says how a month is counted in her tariff" {
  tab = open_tab("/")
  choose_tariff(tab, "Three periods")
  expect tab.has_text(
    css(".method"),
    "A month is 30 days, of which five sevenths are weekdays and two sevenths are Valle all day.",
  )

  for tariff in ["One price", "Hour by hour"] {
    tab.click(tariff)
    expect tab.has_text(css(".method"), "A month is 30 days at the same prices.")
    expect not tab.has_text(css(".method"), "Valle")
  }
}
