// Splits a pasted line into words, and reads a price among them with its sign.
import unicode
import ./field { read_number }

pub const digits = ascii_set("0123456789")

// The words are in lower case, with "-" for every dash, and without a price's units.
pub fn words_in(line: Str) -> List<Text> {
  // Every unit becomes a € at the start of a word, where `split_word` drops it.
  text = plainly_spelled(line).replace("/ kwh", " €").replace("/kwh", " €")
  text.words().list().flat_map(split_word).filter(word => not word.is_empty())
}

fn plainly_spelled(line: Str) -> Text {
  var text = ""
  for letter in without_quotes(line).lower_ascii().chars {
    match letter {
      '‐'..='―' | '−' | '﹘' | '﹣' | '－' => text.push('-')
      ';' => text.push(' ')
      '€' => text.add(" €")
      _ if letter.is_space() or unicode.is_default_ignorable(letter) => text.push(' ')
      else => text.push_char(letter)
    }
  }

  text
}

// A comma that follows a closing quote is a separator, so it goes too.
fn without_quotes(line: Str) -> Text {
  var text = ""
  for index, part in line.split('"').list() {
    text.add(if index > 0 and index % 2 == 0 { part.trim_prefix(",") } else { part })
    text.push(' ')
  }

  text
}

// Drops any unit from a word, and splits it at the commas that are separators.
fn split_word(word: Str) -> List<Text> {
  bare = word.trim_prefix("€")
  if not has_decimal_comma(bare) { return bare.split(',').list().map(part => Text(part)) }

  // "€,5" may be 0,5 or a separator and a 5. So it keeps its €, and isn't read as a number.
  if word.starts_with("€,") { return [word] }

  // A comma that ends a word is always a separator.
  [bare.trim_end_chars(ascii_set(","))]
}

// A comma is a decimal mark in 0,128 and in 3,0, but a separator in 7,0.128 and in 15:00,0.
fn has_decimal_comma(word: Str) -> Bool {
  if word.has('.') or not word.has(',') { return false }

  parts = word.split(',').list()
  any at in 1..parts.size {
    are_digits(parts[at - 1].trim_start_chars(ascii_set("+-(")))
      and parts[at].get(0) is some('0'..='9')
  }
}

pub fn has_digit(text: Str) -> Bool { text.bytes.any(byte => byte.is_digit()) }

pub fn are_digits(text: Str) -> Bool { text.bytes.all(byte => byte.is_digit()) }

// Returns the word at `at` with any dash before it as its sign, or none if it isn't a number. Some
// accounts put a negative number in brackets, or its dash last, and those give none too.
pub fn price_at(words: [Text], at: Size) -> Text? {
  before = (words[..at].last_where(word => word != "eur") else "").trim_suffix("eur")
  if before.ends_with("(") or words[at + 1..] is ["-"] { return none }
  price = if before.ends_with("-") { "-{words[at]}" } else { words[at] }
  if read_number(price) is not none { price } else { none }
}
