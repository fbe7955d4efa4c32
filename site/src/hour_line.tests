import ./price_words { words_in }

fn read(line: Str) -> HourLine? { read_hour_line(words_in(line)) }

const hours = ["7", "07", "7.", "7h", "7 h", "H07", "07:00", "7:00h", "07.00h", "07:00:00"]
const spans = ["07:00-08:00", "07:00 – 08:00", "07.00-08.00", "7;8", "7-8h", "De 7h a 8h"]

const dates = [
  "", "Viernes", "08/01/2027", "8/1/27", "08/01", "08.01.2027", "08-01-2027 -", "2027-01-08",
  "2027/01/08", "20270108", "Vie, 08/01/2027:", "8 de enero", "6 de enero", "1º de enero de 2027,",
  "Mar, 9 de marzo de 2027", "Jan 8", "Jan 6", "January 8th, 2027", "8 Jan 27", "2027 Jan. 8",
  "8-Jan-24", "8-sept-27", "08Jan2027",
]

test "any hour or span may follow any date, with words around it" {
  (date, hour, note) = (each(dates), each(hours[..] + spans), each("", "Valle", "(energía)"))
  expect read("{date} {hour} {note} 0,128 €/kWh {note}") is some(line)
    and line.hour == 7
    and line.price == "0,128"
    and line.is_span == spans.has(hour)
}

test "a time may be joined to its date, and have a zone" {
  time = each("07:00", "07:00Z", "07:00+01:00", "07:00:00.000+01:00", "07:00:00-0500")
  expect read("2027-01-08T{time};0.128") is some(HourLine { hour: 7, is_span: false, .. })
}

test "the last span may end at 24 or at 0" {
  expect read("23:00-{each("24", "00")}:00 0,166") is some(HourLine { hour: 23, is_span: true, .. })
}

test "a line that lacks its hour or its price isn't read, whatever its date" {
  date = each(dates)
  expect read("{date} {each("0,128", "07:00", "07:00-08:00", "07:00 n/d", "07.00h")}") is none
}

test "a line with any other figure isn't read" {
  line = each(
    "07:00 P3 0,128",
    "07:00 0,128 P3",
    "07:00 8 0,128",
    "7 3 0,128",
    "7 8 9 0,128",
    "8 07:00 0,128",
    "07:00 0,128 0,05",
    "07:00 08/01/2027 0,128",
    "08/01/2027 30 07:00 0,128",
    "8 Jan 3 07:00 0,128",
  )

  expect read(line) is none
}

test "a time that isn't a whole hour isn't read, and nor is a longer span" {
  hour = each("07:15", "07:00:30", "07:00:00.5", "07.30h", "07.00", "0700", "7am", "7-9", "7-0")
  expect read("{hour} 0,128") is none
}

test "lines are alike unless their dates or their hours take different forms" {
  expect read("9/1/27 9:00 Valle €0")?.style == read("10/01/2027;10:00;0,1")?.style

  heads = ["7", "7h", "07:00", "7;8", "07:00-08:00", "8/1 07:00", "8-1-27 07:00", "Jan 8 07:00"]
  expect Set.of(heads.filter_map(head => read("{head} 0,1")?.style)).size == heads.size
}
