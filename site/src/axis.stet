// A chart's axis, which runs from zero to a round number.

const most_steps = 7.0

pub data Axis { step: F64, steps: Int }

// Its step is 1, 2 or 5 times a power of ten, and it has room for `largest`.
pub fn Axis.new(largest: F64) -> Axis {
  rough = max(largest, 1.0) / most_steps
  power = 10.0.pow(rough.log10().floor())
  step = power * ([1.0, 2.0, 5.0].first_where(factor => factor * power >= rough) else 10.0)
  Axis { step, steps: (max(largest, 1.0) / step).ceil().to_int_clamped() }
}

pub fn Axis.end(self) -> F64 { @step * F64(@steps) }

pub fn Axis.ticks(self) -> List<F64> {
  List.filled_by(@steps + 1, at => (F64(at) * @step).round_to(1))
}

// Returns how far along the axis a value lies, as a percentage.
pub fn Axis.percent(self, value: F64) -> F64 { (100.0 * value / @end()).round_to(2) }

expect Axis(23.0).ticks() == [0.0, 5.0, 10.0, 15.0, 20.0, 25.0]
expect Axis(0.0).ticks() == [0.0, 0.2, 0.4, 0.6, 0.8, 1.0]
expect Axis(58.0).percent(15.0) == 25.0
