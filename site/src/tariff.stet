// The ways that electricity is priced.
import ./day { Hour }

pub table Tariff | label: Str {
  flat           | "One price"
  periods        | "Three periods"
  hourly         | "Hour by hour"
}

// These are the weekday periods of Spain's household tariff, 2.0TD. A weekend is all Valle.
pub table Period | label: Str | hours: Str {
  cheap          | "Valle"    | "00–08"
  middle         | "Llano"    | "08–10, 14–18, 22–24"
  peak           | "Punta"    | "10–14, 18–22"
}

pub table period_at(hour: Hour) -> Period {
  0..=7              => :cheap
  10..=13 or 18..=21 => :peak
  else               => :middle
}
