// Arithmetic for the proof that a layout keeps its ratio.
part of layout

// Whether `total` divides into `count` widths that are each within one of the exact width.
spec fn spreads_well(total: Int, count: Int, numerator: Int, denominator: Int) -> Bool {
  require count > 0

  is_within_one(total / count, numerator, denominator)
    and is_within_one(total.ceil_div(count), numerator, denominator)
}

proof fn close_total_spreads_well(total: Int, count: Int, numerator: Int, denominator: Int) {
  require total >= 0, count > 0, denominator > 0, is_within_one(total, numerator, denominator)
  claim spreads_well(total, count, numerator, count * denominator)
}

proof fn neighbors_spread_well(total: Int, count: Int, low: Int, numerator: Int, denominator: Int) {
  require low >= 0, count > 0, denominator > 0
  require count * low <= total <= count * (low + 1)
  require low * denominator <= numerator <= (low + 1) * denominator
  claim spreads_well(total, count, numerator, denominator)
}

// An even count can't divide an odd total, so the totals on either side need no other widths.
proof fn evened_total_spreads_well(
  total: Int,
  step: Int,
  count: Int,
  numerator: Int,
  denominator: Int,
) {
  require total > 0, total % 2 == 1, -1 <= step <= 1, count > 0, count % 2 == 0, denominator > 0
  require spreads_well(total, count, numerator, denominator)
  claim spreads_well(total + step, count, numerator, denominator)
}
