// A row of 24 buttons, for marking hours by a click or by dragging across them.
import ./day { Hour }

// It gives every hour from `start` to `end`, in either direction, the value `is_marked`.
pub data Stroke { start: Hour, end: Hour, is_marked: Bool }

pub fn Stroke.applied_to(self, hours: [Bool]) -> List<Bool> {
  List.filled_by(hours.size, hour => {
    if min(@start, @end) <= hour <= max(@start, @end) { @is_marked } else { hours[hour] }
  })
}

// A drag is only reported when it ends, since a new answer could move the row under the pointer.
pub view HourPicker(label: Str, hours: [Bool], on.mark: Stroke, ...div) {
  var drag: Stroke? = none
  var is_press_spent = false
  live shown: List<Bool> = if @drag is some(stroke) {
    stroke.applied_to(hours)
  } else {
    hours.map(it => it)
  }

  fn flip(hour: Hour) -> Stroke {
    Stroke { start: hour, end: hour, is_marked: not hours[hour] }
  }

  // One that ends where it began is left for the click that follows.
  fn end_drag() {
    if @drag is some(stroke) and stroke.start != stroke.end {
      on.mark(stroke)
      @is_press_spent = true
    }

    @drag = none
  }

  // A drag that left the row may still end over its first hour, which the browser calls a click.
  fn click(hour: Hour, is_by_pointer: Bool) {
    if not (is_by_pointer and @is_press_spent) { on.mark(flip(hour)) }
    @is_press_spent = false
  }

  <div
    class="hours"
    role="group"
    aria-label={label}
    on.pointerdown={@is_press_spent = false}
    on.pointerup={end_drag()}
    on.pointerleave={end_drag()}
    on.pointercancel={@drag = none}
    ...
  >
    for hour, is_marked in @shown key hour {
      <button
        class="plain"
        aria-label="{label}, {hour.zero_pad(2)}:00"
        aria-pressed={is_marked}
        on.pointerdown={if event.button == 0 and not event.touch { @drag = flip(hour) }}
        on.pointerenter={if edit @drag is some(stroke) { stroke.end = hour }}
        on.click={click(hour, event.click_count > 0)}
      >
        {hour.zero_pad(2)}
      </button>
    }
  </div>
}
