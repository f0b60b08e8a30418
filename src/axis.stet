// The scale that all the bars share.
import ./intervals { Interval, Points }

pub data Axis { low: Points, high: Points, step: Points } where low < 0 < high and step > 0

const max_steps = 10

// One tiny test can have an interval that would squash all the others into dots. So an interval
// that's this many times as wide as the median is allowed to run off the scale.
const outlier_factor = 3

pub fn Axis.fitting(intervals: [Interval]) -> Axis {
  require not intervals.is_empty()

  widths = intervals.map(interval => interval.high - interval.low).sorted()
  median_width = widths[widths.size / 2]
  var low: Points = -0.01, high: Points = 0.01
  for interval in intervals {
    if interval.high - interval.low <= median_width * outlier_factor {
      low = min(low, interval.low)
      high = max(high, interval.high)
    } else {
      // Some of it always shows, even if it's all on one side of zero.
      low = min(low, interval.high - median_width)
      high = max(high, interval.low + median_width)
    }
  }

  step = round_step((high - low).units)
  Axis {
    low: Points.units(low.units.floor_div(step) * step),
    high: Points.units(high.units.ceil_div(step) * step),
    step: Points.units(step),
  }
}

// The smallest of 1, 2, 5, 10, 20 and so on that covers the span in few enough steps.
fn round_step(span: Int) -> Int {
  var power = 1
  loop {
    for digit in [1, 2, 5] {
      if digit * power * max_steps >= span { return digit * power }
    }

    power *= 10
  }
}

pub fn Axis.has(self, value: Points) -> Bool { @low <= value <= @high }

pub fn Axis.ticks(self) -> List<Points> {
  List.filled_by((@high - @low).units / @step.units + 1, index => @low + @step * index)
}

// This is 0 at the low end and 1 at the high end, and beyond those for a value that's off the
// scale.
pub fn Axis.position(self, value: Points) -> F64 {
  F64((value - @low).units) / F64((@high - @low).units)
}
