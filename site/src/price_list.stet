// Reads a day's prices from text that was pasted from a supplier's page or a spreadsheet.
import ./day { hours_a_day }
import ./field { Field, read_number }
import ./form { HourlyEntries }
import ./price_words { price_at, words_in }

pub type Refusal =
  | wrong_count(Int)
  | out_of_range(Text)
  | several_prices(Text)
  | odd_line(Text)
  | out_of_order(Text)

// `hour` is the one that the line seems to begin with, after any date.
data Line { text: Text, hour: Int?, numbers: List<Text> }

// If each hour has a line, its price is the last number there, so the line may begin with the hour.
pub fn read_prices(text: Str) -> HourlyEntries {
  lines = text.lines().map(read_line).filter(line => not line.numbers.is_empty())
  prices = if lines.size == hours_a_day {
    check_one_price(lines)
    check_alike(lines)
    lines.filter_map(line => line.numbers.last())
  } else {
    lines.flat_map(line => line.numbers)
  }

  if prices.size != hours_a_day { fail Refusal.wrong_count(prices.size) }
  check_order(lines)
  for hour, price in prices {
    if not (read_number(price) is some(number) and 0.0 <= number <= Field.hour_price(hour).high) {
      fail Refusal.out_of_range(price)
    }
  }

  prices
}

// An hour has no decimals, so such a number is another price, and there's no telling which she
// pays.
fn check_one_price(lines: [Line]) {
  for line in lines {
    if line.numbers[..line.numbers.size - 1].any(has_decimals) {
      fail Refusal.several_prices(line.text)
    }
  }
}

// 0,00 has decimals, but the "7." of a numbered list doesn't.
fn has_decimals(number: Str) -> Bool {
  number.replace(",", ".").cut('.') is (_, some(decimals)) and not decimals.is_empty()
}

// Where a price is missing, the last number on its line is the hour.
fn check_alike(lines: [Line]) {
  usual = lines.map(line => line.numbers.size).sorted()[lines.size / 2]
  if lines.first_where(line => line.numbers.size != usual) is some(odd) {
    fail Refusal.odd_line(odd.text)
  }
}

// Hours are checked only if no two are the same, unlike a 12-hour clock's. They count from 0 or 1.
fn check_order(lines: [Line]) {
  hours = lines.filter_map(line => line.hour)
  if lines.size == 1 or Set.of(hours).size < lines.size { return }

  var expected = if hours.has(0) { 0 } else { 1 }
  for line in lines {
    if line.hour != expected { fail Refusal.out_of_order(line.text) }
    expected += if lines.size == hours_a_day { 1 } else { line.numbers.size }
  }
}

fn read_line(text: Str) -> Line {
  words = words_in(text)
  Line {
    text: text.trim(),
    hour: hour_of(text, words),
    numbers: List.filled_by(words.size, at => price_at(words, at)).filter_map(price => price),
  }
}

// After a date, only a time counts as the hour.
fn hour_of(line: Str, words: [Text]) -> Int? {
  first = try words.first_where(word => word[0].is_digit())
  if first_time(line) is some((before, hour)) and (is_date(first) or has_month(before)) {
    return hour
  }

  if is_date(first) { none } else { hour_in(first) }
}

// A date in figures has three parts, unlike the hours 7-8, or else begins with its year.
fn is_date(word: Str) -> Bool {
  "/-.".bytes.any(mark => word.bytes.count(byte => byte == mark) >= 2)
    or (word.size >= 4 and word.bytes[..4].all(byte => byte.is_digit()))
}

// These begin the months' names, in Spanish and in English.
const months = "ene jan feb mar abr apr may jun jul ago aug sep oct nov dic dec"

// This finds the month of 08/01 or 8 de enero.
fn has_month(text: Str) -> Bool {
  text.has('/') or months.words().list().any(month => text.lower_ascii().contains(month))
}

// Finds the first time that's written like 23:00 or 7:00. Returns what's before it, and its hour.
fn first_time(line: Str) -> (Str, Int)? {
  for colon in 1..line.size - 1 {
    if line[colon] == ':' and line[colon - 1].is_digit() and line[colon + 1].is_digit() {
      start = if colon >= 2 and line[colon - 2].is_digit() { colon - 2 } else { colon - 1 }
      return (line[..start], try line[start..colon].to_int())
    }
  }

  none
}

// Each of 7, 07:00, 7h and 7-8 gives 7, but a number with decimals isn't an hour.
fn hour_in(word: Str) -> Int? {
  end = word.bytes.find_where(byte => not byte.is_digit()) else return word.to_int()
  if word[end] is '.' | ',' { none } else { word[..end].to_int() }
}
