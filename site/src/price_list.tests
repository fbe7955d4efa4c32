fn prices_with(mark: Str) -> List<Text> { List.filled_by(24, hour => "0{mark}1{hour.zero_pad(2)}") }

test "prices may be in a row or a column" {
  expect read_prices(prices_with(".").join(each(" ", "\t", "\n", "\r\n", ",", ", ", ";")))
    == prices_with(".")
  expect read_prices(prices_with(",").join(each(" ", "\t", "\n", ", ", ";"))) == prices_with(",")
}

test "headings, hours and units are passed over" {
  var text = "Hora\tPrecio\n\n"
  for hour, price in prices_with(",") {
    text.add("{hour}\t{hour}:00 - {hour + 1}:00\t{price}€/kWh\n")
  }

  expect read_prices(text) == prices_with(",")
}

test "a list that's too short or too long is refused" {
  expect read_prices("") fails :wrong_count(0)
  expect read_prices("0.1\n".repeat(25)) fails :wrong_count(25)
}

test "a price for a megawatt hour is refused, and so is a negative one" {
  expect read_prices("0.1 ".repeat(23) + "132.5") fails :out_of_range("132.5")
  expect read_prices("0.1 ".repeat(23) + "−0.01") fails :out_of_range("-0.01")
}

test "a date with points in it doesn't split a price at its comma" {
  expect read_prices("08.01.2027 0,004\n".repeat(24)).all(price => price == "0,004")
}
