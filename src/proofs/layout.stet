// Arithmetic for the proofs about a layout's widths.
part of layout

// Whether `total` divides into `count` widths that are each within one of the exact width.
spec fn spreads_well(total: Int, count: Int, numerator: Int, denominator: Int) -> Bool {
  require count > 0

  is_within_one(total / count, numerator, denominator)
    and is_within_one(total.ceil_div(count), numerator, denominator)
}

proof fn close_total_spreads_well(total: Int, count: Int, numerator: Int, denominator: Int) {
  require total >= 0, count > 0, denominator > 0, is_within_one(total, numerator, denominator)
  claim spreads_well(total, count, numerator, count * denominator)
}

proof fn neighbors_spread_well(total: Int, count: Int, low: Int, numerator: Int, denominator: Int) {
  require low >= 0, count > 0, denominator > 0
  require count * low <= total <= count * (low + 1)
  require low * denominator <= numerator <= (low + 1) * denominator
  claim spreads_well(total, count, numerator, denominator)
}

// An even count can't divide an odd total, so the totals on either side need no other widths.
proof fn evened_total_spreads_well(
  total: Int,
  step: Int,
  count: Int,
  numerator: Int,
  denominator: Int,
) {
  require total > 0, total % 2 == 1, -1 <= step <= 1, count > 0, count % 2 == 0, denominator > 0
  require spreads_well(total, count, numerator, denominator)
  claim spreads_well(total + step, count, numerator, denominator)
}

proof fn near_total_spreads_well(total: Int, count: Int, numerator: Int, denominator: Int) {
  require total >= 0, count > 0, denominator > 0
  require is_within_one(total, count * numerator, denominator)
  claim spreads_well(total, count, numerator, denominator)

  close_total_spreads_well(total, count, count * numerator, denominator)
}

spec fn is_nearest_even(total: Int, numerator: Int, denominator: Int) -> Bool {
  total % 2 == 0 and (total - 1) * denominator < numerator <= (total + 1) * denominator
}

// An even count of whole widths has an even total, so rounding leaves it alone.
proof fn whole_pairs_are_kept(total: Int, count: Int, numerator: Int, denominator: Int) {
  require count >= 0, count % 2 == 0, numerator >= 0, denominator > 0, numerator % denominator == 0
  require is_nearest_even(total, count * numerator, denominator)
  claim total == count * (numerator / denominator)
}

proof fn one_is_nearest(total: Int, other: Int, numerator: Int, denominator: Int) {
  require denominator > 0
  require is_nearest_even(total, numerator, denominator)
  require is_nearest_even(other, numerator, denominator)
  claim total == other
}

spec fn is_spread_of(widths: [Int], total: Int) -> Bool {
  widths.size > 0
    and every width in widths { total / widths.size <= width <= total.ceil_div(widths.size) }
}

proof fn each_has_least(widths: [Int], total: Int, least: Int) {
  require least > 0, is_spread_of(widths, total), total >= widths.size * least
  claim widths.all(width => width >= least)
}

proof fn each_is_within_one(widths: [Int], total: Int, numerator: Int, denominator: Int) {
  require denominator > 0, is_spread_of(widths, total)
  require spreads_well(total, widths.size, numerator, denominator)
  claim widths.all(width => is_within_one(width, numerator, denominator))
}

proof fn divides_exactly(widths: [Int], total: Int, exact: Int) {
  require exact >= 0, is_spread_of(widths, total), total == widths.size * exact
  claim widths.all(width => width == exact)
}

proof fn symmetrical_marks_are_mirrored(width: Int, end: Pieces) {
  require end.half_pins.size == 2, end.half_pins[0] == end.half_pins[1]
  require end.tails.size == end.pins.size + 1, marks_divide(width, end)
  require is_symmetrical(end.tails), is_symmetrical(end.pins)
  claim reads_same_from_either_edge(width, end)
}

// On a board that's wide enough, the ratio can't make both the pins and the tails too small.
proof fn one_kind_has_room(board: Board) {
  claim if can_be_laid_out(board) {
    pin_share(board) >= board.min_pin * parts(board)
      or tail_share(board) >= board.least_tail() * parts(board)
  }

  if not can_be_laid_out(board) { return }
  pin_count = if board.half_pin is none { Int(board.tail_count) } else { board.tail_count - 1 }
  least = board.tail_count * board.least_tail() + pin_count * board.min_pin
  prove wood(board) * parts(board) >= least * parts(board)
}

proof fn least_total_spreads(total: Int, count: Int, least: Int, extra: Int) {
  require 0 < count <= total <= max_length, least > 0, 0 <= extra <= 1
  require total == count * least + if count % 2 == 1 { extra } else { 0 }
  claim is_least_but_middle(spread(total, count), least, extra)
}

proof fn sum_is_at_least(widths: [Length], least: Int) {
  require widths.all(width => width >= least)
  claim widths.sum() >= widths.size * least
}

// What `lay_out` claims of a joint's end.
spec fn is_right_end(board: Board, end: Pieces) -> Bool {
  meets_rules(board, end)
    and marks_divide(board.width, end)
    and reads_same_from_either_edge(board.width, end)
    and is_sized_for(board.fit(), board, end)
    and has_half_pins_in_step(board, end)
}

// This carries what's known of each total over to its pieces.
proof fn right_shares_make_a_right_end(board: Board, shares: Shares, end: Pieces) {
  require can_be_laid_out(board), are_right_shares(board, shares)
  require end.half_pins == [shares.half_pin, shares.half_pin]
  require end.tails == spread(shares.tails, board.tail_count)
  require end.pins == spread(shares.pins, board.tail_count - 1)
  require marks_divide(board.width, end)
  claim meets_rules(board, end)
  claim reads_same_from_either_edge(board.width, end)
  claim is_sized_for(board.fit(), board, end)
  claim has_half_pins_in_step(board, end)

  Pieces { tails, pins, .. } = end
  each_has_least(tails, shares.tails, board.least_tail())
  if pins.size > 0 { each_has_least(pins, shares.pins, board.min_pin) }
  symmetrical_marks_are_mirrored(board.width, end)
  prove if board.half_pin is none and pins.size > 0 {
    2 * shares.half_pin - 2 <= shares.pins / pins.size
      and shares.pins.ceil_div(pins.size) <= 2 * shares.half_pin + 2
  }

  match board.fit() {
    :pins_widened => if pins.size > 0 {
      least_total_spreads(shares.pins, pins.size, board.min_pin, odd_one(board))
    }
    :tails_widened =>
      least_total_spreads(shares.tails, tails.size, board.least_tail(), odd_one(board))
    :as_asked => {
      each_is_within_one(tails, shares.tails, tail_share(board), parts(board))
      if pins.size > 0 {
        each_is_within_one(pins, shares.pins, pin_share(board), parts(board))
      }

      if board.half_pin is not none and exact_widths_are_whole(board) {
        divides_exactly(tails, shares.tails, tail_share(board) / parts(board))
        if pins.size > 0 {
          divides_exactly(pins, shares.pins, pin_share(board) / parts(board))
        }
      }
    }
  }
}
