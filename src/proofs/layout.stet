// Arithmetic for the proofs about a layout's widths.
part of layout

// Whether `total` divides into `count` widths that are each within one of the exact width.
spec fn spreads_well(total: Int, count: Int, numerator: Int, denominator: Int) -> Bool {
  require count > 0

  is_within_one(total / count, numerator, denominator)
    and is_within_one(total.ceil_div(count), numerator, denominator)
}

proof fn close_total_spreads_well(total: Int, count: Int, numerator: Int, denominator: Int) {
  require total >= 0, count > 0, denominator > 0, is_within_one(total, numerator, denominator)
  claim spreads_well(total, count, numerator, count * denominator)
}

proof fn neighbors_spread_well(total: Int, count: Int, low: Int, numerator: Int, denominator: Int) {
  require low >= 0, count > 0, denominator > 0
  require count * low <= total <= count * (low + 1)
  require low * denominator <= numerator <= (low + 1) * denominator
  claim spreads_well(total, count, numerator, denominator)
}

// An even count can't divide an odd total, so the totals on either side need no other widths.
proof fn evened_total_spreads_well(
  total: Int,
  step: Int,
  count: Int,
  numerator: Int,
  denominator: Int,
) {
  require total > 0, total % 2 == 1, -1 <= step <= 1, count > 0, count % 2 == 0, denominator > 0
  require spreads_well(total, count, numerator, denominator)
  claim spreads_well(total + step, count, numerator, denominator)
}

proof fn near_total_spreads_well(total: Int, count: Int, numerator: Int, denominator: Int) {
  require total >= 0, count > 0, denominator > 0
  require is_within_one(total, count * numerator, denominator)
  claim spreads_well(total, count, numerator, denominator)

  close_total_spreads_well(total, count, count * numerator, denominator)
}

spec fn is_nearest_even(total: Int, numerator: Int, denominator: Int) -> Bool {
  total % 2 == 0 and (total - 1) * denominator < numerator <= (total + 1) * denominator
}

// An even count of whole widths has an even total, so rounding leaves it alone.
proof fn whole_pairs_are_kept(total: Int, count: Int, numerator: Int, denominator: Int) {
  require count >= 0, count % 2 == 0, numerator >= 0, denominator > 0, numerator % denominator == 0
  require is_nearest_even(total, count * numerator, denominator)
  claim total == count * (numerator / denominator)
}

proof fn one_is_nearest(total: Int, other: Int, numerator: Int, denominator: Int) {
  require denominator > 0
  require is_nearest_even(total, numerator, denominator)
  require is_nearest_even(other, numerator, denominator)
  claim total == other
}

spec fn is_spread_of(widths: [Int], total: Int) -> Bool {
  widths.size > 0
    and every width in widths { total / widths.size <= width <= total.ceil_div(widths.size) }
}

proof fn each_has_least(widths: [Int], total: Int, least: Int) {
  require least > 0, is_spread_of(widths, total), total >= widths.size * least
  claim widths.all(width => width >= least)
}

proof fn each_is_within_one(widths: [Int], total: Int, numerator: Int, denominator: Int) {
  require denominator > 0, is_spread_of(widths, total)
  require spreads_well(total, widths.size, numerator, denominator)
  claim widths.all(width => is_within_one(width, numerator, denominator))
}

proof fn divides_exactly(widths: [Int], total: Int, exact: Int) {
  require exact >= 0, is_spread_of(widths, total), total == widths.size * exact
  claim widths.all(width => width == exact)
}

proof fn symmetrical_marks_are_mirrored(width: Int, end: Pieces) {
  require end.half_pins.size == 2, end.half_pins[0] == end.half_pins[1]
  require end.tails.size == end.pins.size + 1, marks_divide(width, end)
  require is_symmetrical(end.tails), is_symmetrical(end.pins)
  claim are_mirrored(width, end.marks)
}

// On a board that's wide enough, the ratio can't make both the pins and the tails too small.
proof fn one_kind_has_room(board: Board) {
  require board.width >= board.needed_width()
  claim pin_share(board) >= board.min_pin * parts(board)
    or tail_share(board) >= board.least_tail() * parts(board)

  pin_count = if board.half_pin is none { Int(board.tail_count) } else { board.tail_count - 1 }
  least = board.tail_count * board.least_tail() + pin_count * board.min_pin
  prove wood(board) * parts(board) >= least * parts(board)
}

spec fn is_least_but_middle(widths: [Int], least: Int, extra: Int) -> Bool {
  every i, width in widths {
    width == least + if 2 * i + 1 == widths.size { extra } else { 0 }
  }
}

proof fn least_total_spreads(total: Int, count: Int, least: Int, extra: Int) {
  require 0 < count <= total <= max_length, least > 0, 0 <= extra <= 1
  require total == count * least + if count % 2 == 1 { extra } else { 0 }
  claim is_least_but_middle(spread(total, count), least, extra)
}
