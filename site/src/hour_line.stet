// Reads a pasted line that has any date, then an hour or a span, then one price.
import ./day { hours_a_day }
import ./price_words { are_digits, has_digit, price_at }

// Lines that are written alike have the same `pattern`. A span's `hour` is the one that it starts
// at.
pub data HourLine { hour: Int, is_span: Bool, price: Text, pattern: Text }

// `pattern` is the word with # for the hour's digits.
data Time { hour: Int, pattern: Text }

const digits = ascii_set("0123456789")

// Returns none if anything is missing, or if the line has any other figure.
pub fn read_hour_line(words: [Text]) -> HourLine? {
  last = try words.find_last_where(has_digit)
  price = try price_at(words, last)
  (date, figures) = cut_date(words[..last])
  var times = List<Time>()
  for word in figures.flat_map(split_span) { times.push(try read_time(word)) }

  is_span = match times {
    // With no h and no end, 07.00 may be a price.
    [only] if only.pattern != "#.00" => false
    [start, end] if is_one_hour(start, end) => true
    else => return none
  }

  pattern = (date.map(without_digits) + times.map(time => time.pattern)).join(" ")
  HourLine { hour: times[0].hour, is_span, price, pattern }
}

// The dash in a time's zone doesn't make it a span.
fn split_span(word: Str) -> List<Text> {
  if read_time(word) is not none { return [word] }
  word.split('-').list().filter(part => not part.is_empty()).map(part => Text(part))
}

// Both ends are written alike, though only the second may have its h, as in 7-8h.
fn is_one_hour(start: Time, end: Time) -> Bool {
  start.pattern.trim_suffix("h") == end.pattern.trim_suffix("h")
    and (end.hour == start.hour + 1 or (start.hour == hours_a_day - 1 and end.hour == 0))
}

fn read_time(word: Str) -> Time? {
  rest = word.trim_prefix("h")
  number = rest.trim_suffix(rest.trim_start_chars(digits))
  if number.size is not 1 | 2 { return none }
  pattern = word.replace_first(number, "#")
  if pattern is "#" | "#." | "#h" | "h#" | "#:00h" | "#.00" | "#.00h" or is_clock_time(pattern) {
    Time { hour: try number.to_int(), pattern }
  } else {
    none
  }
}

// It's #:00, with any seconds and zone, as in #:00:00.000+01:00. But #:00-08:00 is a span.
fn is_clock_time(pattern: Str) -> Bool {
  (time, zone) = pattern.trim_suffix("z").cut_in(ascii_set("+-"))
  (whole, fraction) = time.cut('.')
  offset = (zone else "00").replace(":", "")
  (whole == "#:00:00" or (time == "#:00" and not pattern.has('-')))
    and (fraction else "").bytes.all(byte => byte == '0')
    and offset.size is 2 | 4
    and are_digits(offset)
}

// Returns the figures of any date that comes first, and the figures after it.
fn cut_date(words: [Text]) -> (List<Text>, List<Text>) {
  figures = words.filter(has_digit)
  first = figures.first() else return ([], [])
  if not is_date(first) and first.cut('t') is (date, some(time)) and is_date(date) {
    return ([date], [Text(time)] + figures[1..])
  }

  // A month's name makes a date of the figures around it, so "3 Jan" is never the hour 3.
  parts = words.filter(word => has_digit(word) or has_month(word))
  is_named = parts[..min(2, parts.size)].any(has_month)
  size = match figures {
    [date, ..] if is_date(date) => 1
    [day, year, ..] if is_named and is_day(day) and is_year(year) => 2
    [year, day, ..] if is_named and year.size == 4 and is_year(year) and is_day(day) => 2
    [part, ..] if is_named and (is_day(part) or is_year(part)) => 1
    else => 0
  }

  (figures[..size], figures[size..])
}

// It's a date in one word, such as 08/01/2027, 08/01, 2027-01-08, 20270108 or 8-Jan-27.
fn is_date(word: Str) -> Bool {
  date = word.trim_suffix(":")
  match without_digits(date) {
    "" => date.size == 8
    "/" | "//" | "--" | ".." => true
    else => has_month(date)
  }
}

fn is_day(word: Str) -> Bool {
  ending = word.trim_start_chars(digits)
  word.size - ending.size is 1 | 2
    and ending.trim_suffix(":") is "" | "." | "º" | "st" | "nd" | "rd" | "th"
}

// A year in two digits is told from an hour by being too large for one.
fn is_year(word: Str) -> Bool {
  year = word.trim_end_chars(ascii_set(":."))
  year.size is 2 | 4 and year.parse_digits(10) is some(number) and number > hours_a_day
}

const months = """
  enero febrero marzo abril mayo junio julio agosto septiembre octubre noviembre diciembre
  january february march april may june july august september october november december
  """

// The name may be cut short, to three letters or more.
fn has_month(word: Str) -> Bool {
  name = word.trim_chars(ascii_set("0123456789/-.:"))
  name.size >= 3 and months.words().list().any(month => month.starts_with(name))
}

fn without_digits(word: Str) -> Text { word.split_in(digits).list().join("") }
