import ./price_words { words_in }

// Returns the date's figures, then a bar, and then the other figures.
fn parted(line: Str) -> Text {
  (date, rest) = cut_date(words_in(line))
  (date + ["|"] + rest).join(" ")
}

test parted {
  "Viernes"          => "|"
  "Viernes 7 8"      => "| 7 8"
  "08/01/2027 7 8"   => "08/01/2027 | 7 8"
  "2027-01-08T07:00" => "2027-01-08 | 07:00"
  "8 de enero 7"     => "8 | 7"
  "Jan 8 24"         => "8 | 24"
  "Jan 8 27 7"       => "8 27 | 7"
  "2027 Jan 8 7"     => "2027 8 | 7"
  "27 Jan 8"         => "27 | 8"
  "enero 2027 07:00" => "2027 | 07:00"
  "enero 07:00"      => "| 07:00"
  "7 8 enero"        => "| 7 8"
}
