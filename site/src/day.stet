// The owner's day: what each hour's electricity costs, and when the pump has to be silent.

pub const hours_a_day = 24

// A pool timer switches on the quarter hour, so that's the unit of time in the rules.
pub const quarters_an_hour = 4
pub const quarters_a_day = hours_a_day * quarters_an_hour

pub type Hour = Int where 0 <= it < hours_a_day
pub type Quarter = Int where 0 <= it < quarters_a_day

// A price is in millionths of a euro for each kWh, since Spanish bills give six decimal places.
pub const price_units_a_euro = 1_000_000
pub type Price = Int where 0 <= it <= 5 * price_units_a_euro

pub data Day { prices: List<Price>, quiet: List<Bool> }
  where prices.size == hours_a_day and quiet.size == hours_a_day

pub fn Day.price_at(self, quarter: Quarter) -> Price { @prices[quarter / quarters_an_hour] }

pub fn Day.is_quiet_at(self, quarter: Quarter) -> Bool { @quiet[quarter / quarters_an_hour] }
