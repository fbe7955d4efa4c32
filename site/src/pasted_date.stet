// Finds the date that a pasted line may begin with, so that it isn't taken for the hour.
import ./day { hours_a_day }
import ./price_words { digits, has_digit }

const months = """
  enero febrero marzo abril mayo junio julio agosto septiembre octubre noviembre diciembre
  january february march april may june july august september october november december
  """

// Of the words that have a digit, this returns those of any date that comes first, and the rest.
pub fn cut_date(words: [Text]) -> (List<Text>, List<Text>) {
  figures = words.filter(has_digit)
  first = figures.first() else return ([], [])
  if is_whole_date(first) { return ([first], figures[1..]) }

  // A T joins a date to its time, as in 2027-01-08T07:00.
  if first.cut('t') is (date, some(time)) and is_whole_date(date) {
    return ([date], [Text(time)] + figures[1..])
  }

  if starts_beside_month(words) {
    if figures.get(1) is some(second) and are_day_and_year(first, second) {
      return ([first, second], figures[2..])
    }

    if is_day(first) or is_year(first) { return ([first], figures[1..]) }
  }

  ([], figures)
}

// Returns what's written between the digits, which is the same for 08/01/2027 and 9/1/27.
pub fn marks_in(date: Str) -> Text { date.split_in(digits).join("") }

// It's a date in one word, such as 08/01/2027, 08/01, 2027-01-08, 20270108 or 8-Jan-27.
fn is_whole_date(word: Str) -> Bool {
  date = word.trim_suffix(":")
  match marks_in(date) {
    "" => date.size == 8
    "/" | "//" | "--" | ".." => true
    else => has_month(date)
  }
}

// A month's name comes before the second figure, as in "Jan 8" or "8 de enero". Then the first is
// part of a date if it can be, so "3 Jan" is never the hour 3.
fn starts_beside_month(words: [Text]) -> Bool {
  var has_passed_figure = false
  for word in words {
    if has_month(word) { return true }
    if has_digit(word) {
      if has_passed_figure { return false }
      has_passed_figure = true
    }
  }

  false
}

// The year may come first only if it has all four of its digits.
fn are_day_and_year(first: Str, second: Str) -> Bool {
  (is_day(first) and is_year(second)) or (first.size == 4 and is_year(first) and is_day(second))
}

fn is_day(word: Str) -> Bool {
  ending = word.trim_start_chars(digits)
  word.size - ending.size is 1 | 2
    and ending.trim_suffix(":") is "" | "." | "º" | "st" | "nd" | "rd" | "th"
}

// A year in two digits is told from an hour by being too large for one.
fn is_year(word: Str) -> Bool {
  year = word.trim_end_chars(ascii_set(":."))
  year.size is 2 | 4 and year.parse_digits(10) is some(number) and number > hours_a_day
}

// The name may be cut short, to three letters or more.
fn has_month(word: Str) -> Bool {
  name = word.trim_chars(ascii_set("0123456789/-.:"))
  name.size >= 3 and months.words().list().any(month => month.starts_with(name))
}
