fn from_to(low: Points, high: Points) -> Interval { Interval { low, estimate: low, high } }

const ordinary: List<Interval> = [from_to(-3.2, 2.0), from_to(0.5, 6.1), from_to(-1.0, 4.0)]

test "the scale has round ticks that cover ordinary intervals" {
  axis = Axis.fitting(ordinary)
  expect axis == Axis { low: -4, high: 7, step: 1 }
  expect axis.ticks().size == 12
  expect axis.position(-4) == 0.0 and axis.position(7) == 1.0 and axis.position(1.5) == 0.5
}

test "one huge interval doesn't squash the rest" {
  expect Axis.fitting(ordinary + [from_to(-60, 70)]) == Axis.fitting(ordinary)
}

test "an interval may only run off the scale if it's over three times as wide as the median" {
  usual = List.filled(3, from_to(-1, 1))
  expect Axis.fitting(usual + [from_to(-1, 5)]).high == 5
  expect Axis.fitting(usual + [from_to(-1, 5.01)]).high == 1
}

type End = Int where -10_000 <= it < 10_000

fn spanning(ends: (End, End)) -> Interval {
  from_to(Points.units(min(ends.0, ends.1)), Points.units(max(ends.0, ends.1) + 1))
}

test "zero is a tick, and some of every interval is on the scale" (
  first: (End, End),
  more: List<(End, End)>,
) {
  intervals = ([first] + more).map(ends => spanning(ends))
  axis = Axis.fitting(intervals)
  expect axis.ticks().has(0) and axis.ticks().size <= 12
  expect axis.ticks().first() == axis.low and axis.ticks().last() == axis.high
  expect intervals.all(interval => interval.low < axis.high and interval.high > axis.low)
}
