// What a form that's been accepted asks for. `reading.read_form` is proved to agree with this.
//
// It's worded with the form's own boxes and plain numbers, and not with `Field` or the reader's
// helpers, so that a slip in those can't change it too. All that they share is `read_number`.
import ./day { Day }
import ./field { read_number }
import ./form { Form }
import ./plumbing { Device }

// The number in a box, to the nearest of the smaller units of which `scale` make one.
pub spec fn typed(text: Str, scale: Int) -> Int? {
  number = try read_number(text)
  (number * F64(scale)).round().to_int_clamped()
}

// The day's water is her volume times her turnovers, rounded up to a liter.
pub spec fn is_her_water(form: Form, liters: Int) -> Bool {
  typed(form.volume, 1000) is some(volume)
    and typed(form.turnovers, 1_000_000) is some(millionths)
    and (liters - 1) * 1_000_000 < volume * millionths <= liters * 1_000_000
}

// No equipment is left out, and none is made up.
pub spec fn is_her_equipment(form: Form, devices: [Device]) -> Bool {
  every entry in form.devices {
    (entry.name.is_blank() and entry.least_flow.is_blank() and entry.head.is_blank())
      or any device in devices { typed(entry.least_flow, 1000) == device.least_flow }
  }
    and every device in devices {
      any entry in form.devices { typed(entry.least_flow, 1000) == device.least_flow }
    }
}

spec fn price_box(form: Form, hour: Int) -> Text? {
  require 0 <= hour < 24

  match form.tariff {
    :flat => form.flat_price
    :hourly => form.hourly_prices[hour]
    :periods if hour < 8 => form.period_prices.get(:cheap)
    :periods if 10 <= hour < 14 or 18 <= hour < 22 => form.period_prices.get(:peak)
    :periods => form.period_prices.get(:middle)
  }
}

// Each hour is quiet if she marked it, and has the price that she gave it in the tariff she chose.
pub spec fn is_her_day(form: Form, day: Day) -> Bool {
  day.quiet == form.quiet_hours and every hour in 0..24 {
    typed(price_box(form, hour) else "", 1_000_000) == day.prices[hour]
  }
}
