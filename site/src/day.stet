// The owner's day: what each hour's electricity costs, and when the pump has to be silent.

pub const hours_a_day = 24

const weekdays = 5
const weekend_days = 2
pub const days_a_week = weekdays + weekend_days

// A pool timer switches on the quarter hour, so that's the unit of time in the rules.
pub const quarters_an_hour = 4
pub const quarters_a_day = hours_a_day * quarters_an_hour

pub type Hour = Int where 0 <= it < hours_a_day
pub type Quarter = Int where 0 <= it < quarters_a_day
pub type DailyQuarters = Int where 1 <= it <= quarters_a_day

// No price for a kWh is above this many euros, whether it's typed or pasted.
pub const price_limit_in_euros = 5

// A price is in millionths of a euro for each kWh, since Spanish bills give six decimal places.
pub const price_units_a_euro = 1_000_000
pub const max_price = price_limit_in_euros * price_units_a_euro
pub type Price = Int where 0 <= it <= max_price

// `prices` are a weekday's. If there's a `weekend_price`, it takes their place for all of Saturday
// and Sunday. The quiet hours are the same all week.
pub data Day { prices: List<Price>, weekend_price: Price? = none, quiet: List<Bool> }
  where prices.size == hours_a_day and quiet.size == hours_a_day

// A timer is the same all week, so this adds up a quarter's price on each of the seven days.
pub fn Day.week_price(self, quarter: Quarter) -> Int {
  price = @prices[quarter / quarters_an_hour]
  weekdays * price + weekend_days * (@weekend_price else price)
}

pub fn Day.is_quiet_at(self, quarter: Quarter) -> Bool { @quiet[quarter / quarters_an_hour] }
