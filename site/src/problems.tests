import ./example { farmhouse }
import ./form { DeviceEntry, PointEntry }

fn messages(form: Form) -> List<Text> { problems_in(form).map(problem => problem.message) }

fn with_chart(points: [(Text, Text)]) -> Form {
  Form { ..farmhouse(), points: points.map(((flow, pressure)) => PointEntry { flow, pressure }) }
}

test "every field that can't be read is named, with its range" {
  expect messages(farmhouse()) == []
  expect messages(Form { ..farmhouse(), volume: "48000", watts: "", lift: "high" }) == [
    "Volume needs a number from 1 to 999.",
    "Full power needs a whole number from 50 to 20000.",
    "Outlet height needs a number from 0 to 50.",
  ]
}

test "a blank row is skipped, but half a row is a mistake" {
  expect messages(with_chart([("0", "15"), ("", " "), ("10", "5")])) == []
  expect messages(with_chart([("0", "15"), ("5", ""), ("10", "5")]))
    == ["Point 2 pressure needs a number from 0 to 100."]
  expect messages(Form { ..farmhouse(), devices: [DeviceEntry {}, DeviceEntry { name: "Heater" }] })
    == ["Equipment 2 minimum flow needs a number from 0.1 to 120."]
}

test "a chart has to have two points, and to fall" {
  expect messages(with_chart([("0", "15"), ("", "")])) == ["The chart needs at least two points."]
  expect messages(with_chart([("5", "15"), ("5,0", "12")]))
    == ["Points 1 and 2 have the same flow."]
  expect messages(with_chart([("10", "15"), ("5", "12")]))
    == ["Point 1 has more flow than point 2, so it can't have more pressure."]
}

test "every pair of points is compared, and a level stretch is allowed" {
  expect messages(with_chart([("0", "15"), ("5", "15"), ("10", "5")])) == []
  expect messages(with_chart([("0", "15"), ("5", "12"), ("10", "8"), ("15", "9")]))
    == ["Point 4 has more flow than point 3, so it can't have more pressure."]
}

test "a field that's hidden isn't checked" {
  expect messages(Form {
    ..farmhouse(),
    motor: :single,
    low_speed: "x",
    habit_speed: "9999",
    flat_price: "",
  }) == []
}

test "the speeds have to be in order, and today's has to be possible" {
  stepped = Form { ..farmhouse(), motor: :stepped }
  expect messages(Form { ..stepped, low_speed: "2850" })
    == ["The slowest speed has to be below full speed."]
  expect messages(Form { ..stepped, middle_speed: "900" })
    == ["The middle speed has to be between the other two."]
  expect messages(Form { ..stepped, middle_speed: "2000", habit_speed: "2000" }) == []
  impossible =
    each(Form { ..stepped, habit_speed: "2000" }, Form { ..farmhouse(), habit_speed: "2900" })
  expect messages(impossible) == ["Today's speed has to be one that the motor can run at."]
}

test "the middle speed and today's are checked at both ends of their range" {
  stepped = Form { ..farmhouse(), motor: :stepped, middle_speed: "2.000" }
  expect messages(Form { ..stepped, middle_speed: each("1000", "2850") })
    == ["The middle speed has to be between the other two."]
  expect messages(Form { ..stepped, habit_speed: each("1000", "2000", "2,850", " ") }) == []
  expect messages(Form { ..farmhouse(), habit_speed: each("1000", "2850") }) == []
  expect messages(Form { ..farmhouse(), habit_speed: each("999", "2851") })
    == ["Today's speed has to be one that the motor can run at."]
}

test "dirt can't make a filter easier" {
  expect messages(Form { ..farmhouse(), dirty_loss: "0.3" }) == []
  expect messages(Form { ..farmhouse(), dirty_loss: "0.2" })
    == ["A dirty filter can't lose less pressure than a clean one."]
}

test "equipment's hours are from a quarter to a whole day, and need a flow" {
  hours = each("0", "0.24", "24.01", "25", "abc", "-1", "3:30")
  expect messages(Form { ..farmhouse(), devices: [DeviceEntry { least_flow: "5", hours }] })
    == ["Equipment 1 hours a day needs a number from 0.25 to 24."]
  expect messages(Form { ..farmhouse(), devices: [DeviceEntry { hours: "3" }] })
    == ["Equipment 1 minimum flow needs a number from 0.1 to 120."]
}
