// The timer, drawn as the dial of a mechanical one. Midnight is at the top.
import ./day { Day, quarters_a_day }
import ./plan { Plan }
import ./words

const degrees_a_quarter = 360.0 / F64(quarters_a_day)
const label_radius = 66.0

pub view Dial(plan: Plan, day: Day) {
  time = words.duration(plan.running_time())

  <svg
    class="dial"
    viewBox="-110 -110 220 220"
    role="img"
    aria-label="A timer's dial, set to run for {time} a day"
  >
    <pattern id="slow-pin" width="4.5" height="4.5" patternUnits="userSpaceOnUse">
      <path class="ground" d="M0 0h4.5v4.5H0z"/>
      <path class="stripe" d="M0 0h4.5v1.5H0z"/>
    </pattern>
    <circle class="face" r="80"/>
    for quarter in 0..quarters_a_day {
      is_set = plan.is_on_at(quarter)
      <rect
        class="pin"
        class.set={is_set}
        class.slow={plan.is_slow_at(quarter)}
        class.quiet={day.is_quiet_at(quarter)}
        x="-2.1"
        y={if is_set { -107 } else { -94 }}
        width="4.2"
        height={if is_set { 24 } else { 11 }}
        rx="1.6"
        transform="rotate({(F64(quarter) + 0.5) * degrees_a_quarter})"
      />
    }
    for hour in 0..24 {
      <line
        class="tick"
        y1="-80"
        y2={if hour % 3 == 0 { -74 } else { -77 }}
        transform="rotate({hour * 15})"
      />
    }
    for hour in 0..24 by 3 {
      angle = F64(hour * 15).to_radians()
      <text class="hour" x={label_radius * angle.sin()} y={-label_radius * angle.cos()}>
        {hour.zero_pad(2)}
      </text>
    }
    <text class="total" y="-4">{time}</text>
    <text class="caption" y="15">"a day"</text>
  </svg>
  if plan.slow is some(slow) {
    <ul class="legend" aria-label="The dial's key">
      <li class="sun">{words.rpm(plan.fast.duty.speed)}</li>
      <li class="striped">{words.rpm(slow.duty.speed)}</li>
    </ul>
  }
}
