test words_in {
  "07:00\tValle;0,128 €/kWh" => ["07:00", "valle", "0,128"]
  "0,1, 0,2,"                => ["0,1", "0,2"]
  "7,0.128"                  => ["7", "0.128"]
  "15:00,0"                  => ["15:00", "0"]
  "3,Valle,0"                => ["3", "valle", "0"]
  "0,150-"                   => ["0,150-"]
  "3,0"                      => ["3,0"]
  "0,1,0,2"                  => ["0,1,0,2"]
  `"15:00",1`                => ["15:00", "1"]
  `15:00,",5"`               => ["15:00", ",5"]
  "0.1€,0.2€"                => ["0.1", "0.2"]
  "7 €,5"                    => ["7", "€,5"]
  "7–8 −€0.1"                => ["7-8", "-", "0.1"]
}

fn last_price(line: Str) -> Text? {
  words = words_in(line)
  price_at(words, try words.find_last_where(has_digit))
}

test last_price {
  "13:00 - 0,150"       => "-0,150"
  "13:00- € 0,150"      => "-0,150"
  "13:00 - Valle 0,150" => "0,150"
  "13:00 (Valle) 0,150" => "0,150"
  "13:00 0,150 - Valle" => "0,150"
  "13:00 0,150 -"       => none
  "13:00 - -0,150"      => none
  "13:00 €,5"           => none
}

test "a number is written as it may be in a box" {
  number = each(".5", ",5", "+,5", "5.", "+0.1", "1,5e-2")
  expect last_price("13:00 {number}") == number
}
