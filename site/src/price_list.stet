// Reads a day's prices from text that was pasted from a supplier's page or a spreadsheet.
import ./day { hours_a_day, price_limit_in_euros }
import ./field { read_number }
import ./form { HourlyEntries }
import ./hour_line { HourLine, Style, read_hour_line }
import ./price_words { has_digit, price_at, words_in }

// All but a wrong count have the first line that doesn't fit.
pub type Refusal =
  | wrong_count(Int)
  | unreadable(line: Text)
  | unlike_the_rest(line: Text)
  | out_of_order(line: Text)
  | out_of_range(line: Text, price: Text)

// A line is read in both layouts, since "0 0,128" fits either.
data Line { text: Text, alone: List<Text>?, with_hour: HourLine? }

// Accepts 24 prices alone, or 24 lines that each have their hour and then one price. No paste is
// sound in both layouts, since a day's later hours are too large to be prices.
pub fn read_prices(text: Str) -> HourlyEntries {
  lines = text.lines().filter(has_digit).map(read_line)
  prices_alone(lines) catch refusal_alone {
    prices_by_hour(lines) catch refusal_by_hour {
      fail if seems_to_have_hours(lines) { refusal_by_hour } else { refusal_alone }
    }
  }
}

fn read_line(text: Str) -> Line {
  words = words_in(text)
  Line { text: text.trim(), alone: read_alone(words), with_hour: read_hour_line(words) }
}

// Returns none unless every word is a number, or the sign of the next.
fn read_alone(words: [Text]) -> List<Text>? {
  var prices = List<Text>()
  for at, word in words {
    if word != "-" or at == words.size - 1 { prices.push(try price_at(words, at)) }
  }

  prices
}

fn prices_alone(lines: [Line]) -> HourlyEntries {
  var prices = List<Text>()
  for line in lines {
    row = line.alone else fail Refusal.unreadable(line.text)
    for price in row { prices.push(checked(price, line)) }
  }

  whole_day(prices)
}

fn prices_by_hour(lines: [Line]) -> HourlyEntries {
  usual = usual_style(lines)
  counts_from_one = lines.first()?.with_hour is some(HourLine { hour: 1, is_span: false, .. })
  first_hour = if counts_from_one { 1 } else { 0 }

  var prices = List<Text>()
  for at, line in lines {
    found = line.with_hour else fail Refusal.unreadable(line.text)
    if found.style != usual { fail Refusal.unlike_the_rest(line.text) }
    if found.hour != first_hour + at { fail Refusal.out_of_order(line.text) }
    prices.push(checked(found.price, line))
  }

  whole_day(prices)
}

// The first line can't set the style, since it may be the odd one.
fn usual_style(lines: [Line]) -> Style? {
  styles = lines.filter_map(line => line.with_hour?.style)
  var counts = Map<Style, Int>()
  for style in styles { counts.get_or_insert(style, 0) += 1 }
  styles.max_by(style => counts[style])
}

fn whole_day(take prices: List<Text>) -> HourlyEntries {
  if prices.size != hours_a_day { fail Refusal.wrong_count(prices.size) }
  prices
}

fn checked(price: Str, line: Line) -> Text {
  if not is_in_range(price) { fail Refusal.out_of_range(line.text, price) }
  price
}

fn is_in_range(price: Str) -> Bool {
  read_number(price) is some(number) and 0.0 <= number <= F64(price_limit_in_euros)
}

// This only chooses between the two refusals of a paste that's sound in neither layout, so that the
// line that's quoted is the one at fault. It takes the layout that more of the lines speak for. An
// hour counts once, since rows of prices may all begin with the same whole number.
fn seems_to_have_hours(lines: [Line]) -> Bool {
  for_hours = Set.of(lines.filter_map(seeming_hour)).size
  for_prices_alone = lines.count(line => line.alone is some(prices) and prices.all(is_in_range))
  for_hours > for_prices_alone
}

// A whole number before others looks like an hour, even if the rest of its line doesn't fit.
fn seeming_hour(line: Line) -> Int? {
  if line.with_hour is some(found) { return found.hour }
  [first, _, ..] = (try line.alone) else return none
  number = try read_number(first)
  if number == number.round() { number.to_int() } else { none }
}
