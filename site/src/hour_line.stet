// Reads a pasted line that has any date, then an hour or a span, then one price.
import ./day { hours_a_day }
import ./pasted_date { cut_date, marks_in }
import ./price_words { are_digits, digits, has_digit, price_at }

// A span's `hour` is the one that it starts at.
pub data HourLine { hour: Int, is_span: Bool, price: Text, style: Style }

// Lines are written alike if they have the same style. For "08/01/2027 7h-8h", `date_marks` has
// "//", and `time_patterns` has "#h" for each end of the span.
pub data Style { date_marks: List<Text>, time_patterns: List<Text> }

// `pattern` is the word with # for the hour's digits.
data Time { hour: Int, pattern: Text }

// Returns none if anything is missing, or if the line has any other figure.
pub fn read_hour_line(words: [Text]) -> HourLine? {
  last = try words.find_last_where(has_digit)
  price = try price_at(words, last)
  (date, figures) = cut_date(words[..last])
  var times = List<Time>()
  for word in figures.flat_map(split_span) { times.push(try read_time(word)) }

  is_span = match times {
    // With no h and no end, 07.00 may be a price.
    [only] if only.pattern != "#.00" => false
    [start, end] if is_one_hour(start, end) => true
    else => return none
  }

  style = Style { date_marks: date.map(marks_in), time_patterns: times.map(time => time.pattern) }
  HourLine { hour: times[0].hour, is_span, price, style }
}

// The dash in a time's zone doesn't make it a span.
fn split_span(word: Str) -> List<Text> {
  if read_time(word) is not none { return [word] }
  word.split('-').list().filter(part => not part.is_empty()).map(part => Text(part))
}

// Both ends are written alike, though only the second may have its h, as in 7-8h.
fn is_one_hour(start: Time, end: Time) -> Bool {
  start.pattern.trim_suffix("h") == end.pattern.trim_suffix("h")
    and (end.hour == start.hour + 1 or (start.hour == hours_a_day - 1 and end.hour == 0))
}

fn read_time(word: Str) -> Time? {
  rest = word.trim_prefix("h")
  number = rest.trim_suffix(rest.trim_start_chars(digits))
  if number.size is not 1 | 2 { return none }
  pattern = word.replace_first(number, "#")
  if pattern is "#" | "#." | "#h" | "h#" | "#:00h" | "#.00" | "#.00h" or is_clock_time(pattern) {
    Time { hour: try number.to_int(), pattern }
  } else {
    none
  }
}

// It's #:00, with any seconds and zone, as in #:00:00.000+01:00. But #:00-08:00 is a span.
fn is_clock_time(pattern: Str) -> Bool {
  (time, zone) = pattern.trim_suffix("z").cut_in(ascii_set("+-"))
  (whole, fraction) = time.cut('.')
  offset = (zone else "00").replace(":", "")
  (whole == "#:00:00" or (time == "#:00" and not pattern.has('-')))
    and (fraction else "").bytes.all(byte => byte == '0')
    and offset.size is 2 | 4
    and are_digits(offset)
}
