// Reads a day's prices from text that was pasted from a supplier's page or a spreadsheet.
import ./day { hours_a_day }
import ./field { Field, read_number }
import ./form { HourlyEntries }

pub type Refusal = wrong_count(Int) | out_of_range(Text)

// If each hour has a line, its price is the last number there, so the line may begin with the hour.
pub fn read_prices(text: Str) -> HourlyEntries {
  lines = text.lines().map(numbers_in).filter(numbers => not numbers.is_empty())
  prices = if lines.size == hours_a_day {
    lines.filter_map(numbers => numbers.last())
  } else {
    lines.flat_map(numbers => numbers)
  }

  if prices.size != hours_a_day { fail Refusal.wrong_count(prices.size) }
  for hour, price in prices {
    if not (read_number(price) is some(number) and 0.0 <= number <= Field.hour_price(hour).high) {
      fail Refusal.out_of_range(price)
    }
  }

  prices
}

// A comma is a decimal mark, unless it ends a word or the word's decimals have points.
fn numbers_in(line: Str) -> List<Text> {
  var spaced = line.replace("−", "-")
  for mark in [", ", ";", "€", "\"", "\u{a0}"] { spaced = spaced.replace(mark, " ") }

  var found = List<Text>()
  for word in spaced.words() {
    if word.has('.') {
      for part in word.split(',') { found.push(part) }
    } else {
      found.push(word)
    }
  }

  found.filter(word => read_number(word) is not none)
}
