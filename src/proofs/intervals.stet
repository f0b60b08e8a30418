// Lemmas about float rounding, for the claims on `compare`.
part of intervals

proof fn sign_follows_the_rates(
  variant: F64,
  control: F64,
  difference: Difference,
  interval: Interval,
) {
  require 0.0 <= variant <= 1.0 and 0.0 <= control <= 1.0 and difference.value == variant - control
  require covers(interval, difference)
  claim if interval.low > 0 { variant > control }
  claim if interval.high < 0 { variant < control }
}

proof fn ends_reach(
  difference: Difference,
  interval: Interval,
  variant_size: F64,
  control_size: F64,
) {
  require covers(interval, difference) and difference.value == 0.0
  require 1.0 <= variant_size <= 1e12 and 1.0 <= control_size <= 1e12
  require difference.margin_above >= 1.0 / (variant_size + 1.0) - 3e-14
  require difference.margin_below >= 1.0 / (control_size + 1.0) - 3e-14
  claim interval.low < 0 < interval.high
  claim F64(interval.high.units) >= 10_000.0 / (variant_size + 1.0) - 1e-9
  claim -F64(interval.low.units) >= 10_000.0 / (control_size + 1.0) - 1e-9

  // The upper end has the room that the variant's size leaves.
  margin_in_units(difference.margin_above, difference.value, variant_size)

  // The lower end has the control's.
  margin_in_units(difference.margin_below, difference.value, control_size)
}

proof fn margin_in_units(margin: F64, value: F64, size: F64) {
  require value == 0.0 and 1.0 <= size <= 1e12 and 1.0 / (size + 1.0) - 3e-14 <= margin <= 2.0
  claim (value + margin) * 10_000.0 >= 10_000.0 / (size + 1.0) - 1e-9
  claim -((value - margin) * 10_000.0) >= 10_000.0 / (size + 1.0) - 1e-9
  claim 0.0 < 10_000.0 / (size + 1.0) - 1e-9 <= 5001.0
}
