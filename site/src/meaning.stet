// What a form that's been accepted asks for. `reading.read_form` is proved to agree with this.
//
// It's worded with the form's own boxes and plain numbers, and not with `Field` or the reader's
// helpers, so that a slip in those can't change it too. All that they share is `read_number`.
import ./advice { Survey }
import ./day { Day }
import ./duty { duty_at }
import ./field { read_number }
import ./form { DeviceEntry, Form }
import ./plumbing { Device }
import ./pump { Rpm }
import ./setting { Setting }

// The number in a box, to the nearest of the smaller units of which `scale` make one.
pub spec fn typed(text: Str, scale: Int) -> Int? {
  number = try read_number(text)
  (number * F64(scale)).round().to_int_clamped()
}

// The day's water is her volume times her turnovers, rounded up to a liter.
pub spec fn is_her_water(form: Form, liters: Int) -> Bool {
  typed(form.volume, 1000) is some(volume)
    and typed(form.turnovers, 1_000_000) is some(millionths)
    and (liters - 1) * 1_000_000 < volume * millionths <= liters * 1_000_000
}

// It has her minimum flow, and her hours rounded up to a quarter, or none if she left them blank.
pub spec fn is_her_device(entry: DeviceEntry, device: Device) -> Bool {
  typed(entry.least_flow, 1000) == device.least_flow and match device.quarters {
    some(quarters) => not entry.hours.is_blank()
      and read_number(entry.hours) is some(hours)
      and quarters == (hours * 4.0).ceil().to_int_clamped()
    none => entry.hours.is_blank()
  }
}

// No piece of equipment is left out, and none is made up.
pub spec fn is_her_equipment(form: Form, devices: [Device]) -> Bool {
  every entry in form.devices {
    (entry.name.is_blank()
        and entry.least_flow.is_blank()
        and entry.head.is_blank()
        and entry.hours.is_blank())
      or any device in devices { is_her_device(entry, device) }
  }
    and every device in devices {
      any entry in form.devices { is_her_device(entry, device) }
    }
}

spec fn price_box(form: Form, hour: Int) -> Text? {
  require 0 <= hour < 24

  match form.tariff {
    :flat => form.flat_price
    :hourly => form.hourly_prices[hour]
    :periods if hour < 8 => form.period_prices.get(:cheap)
    :periods if 10 <= hour < 14 or 18 <= hour < 22 => form.period_prices.get(:peak)
    :periods => form.period_prices.get(:middle)
  }
}

// Each hour is quiet if she marked it, and has the price that she gave it in the tariff she chose.
// With three periods the weekend is Valle, and otherwise it has no price of its own.
pub spec fn is_her_day(form: Form, day: Day) -> Bool {
  day.quiet == form.quiet_hours
    and every hour in 0..24 {
      typed(price_box(form, hour) else "", 1_000_000) == day.prices[hour]
    }
    and match day.weekend_price {
      some(price) => form.tariff is :periods
        and typed(form.period_prices.get(:cheap) else "", 1_000_000) == price
      none => form.tariff is not :periods
    }
}

pub spec fn typed_whole(text: Str) -> Int? {
  number = try read_number(text, is_whole: true)
  (number * 1.0).round().to_int_clamped()
}

pub spec fn todays_speed(form: Form) -> Int? {
  is_given = form.motor is not :single and not form.habit_speed.is_blank()
  typed_whole(if is_given { form.habit_speed } else { form.top_speed })
}

// A variable motor offers every 50 rpm, and its slowest, its fastest and today's speed.
pub spec fn motor_offers(form: Form, speed: Int) -> Bool {
  match form.motor {
    :single => typed_whole(form.top_speed) == speed
    :stepped => typed_whole(form.top_speed) == speed
      or typed_whole(form.low_speed) == speed
      or (not form.middle_speed.is_blank() and typed_whole(form.middle_speed) == speed)
    :variable => typed_whole(form.low_speed) is some(low)
      and typed_whole(form.top_speed) is some(top)
      and low <= speed <= top
      and (speed % 50 == 0 or speed == low or speed == top or todays_speed(form) == speed)
  }
}

pub spec fn offers_full_and_todays_speed(form: Form) -> Bool {
  typed_whole(form.top_speed) is some(top)
    and motor_offers(form, top)
    and todays_speed(form) is some(today)
    and motor_offers(form, today)
}

// The speeds to try are just those that her motor offers. They include full speed and today's.
pub spec fn are_her_speeds(form: Form, survey: Survey) -> Bool {
  typed_whole(form.top_speed) == survey.pump.top_speed
    and survey.speeds.has(survey.pump.top_speed)
    and any speed in survey.speeds { todays_speed(form) == speed }
    and every speed: Rpm { survey.speeds.has(speed) == motor_offers(form, speed) }
}

// Two speeds are allowed if she ticked "My timer can change speed", unless "One speed" has hidden
// it. Short stops are run through if she ticked "Run through short stops", whatever the motor.
pub spec fn is_her_timer(form: Form, survey: Survey) -> Bool {
  survey.can_change_speed == (form.can_change_speed and form.motor is :variable | :stepped)
    and survey.runs_through_stops == form.runs_through_stops
}

// The saving is measured from today's speed, in just the hours that she marked.
pub spec fn is_her_habit(form: Form, survey: Survey, habit: Setting?) -> Bool {
  today = habit else return not form.habit_hours.has(true)
  form.habit_hours.has(true)
    and todays_speed(form) == today.duty.speed
    and today.duty == duty_at(survey.pump, survey.plumbing, today.duty.speed)
    and every quarter in 0..96 { today.pins[quarter] == form.habit_hours[quarter / 4] }
}
