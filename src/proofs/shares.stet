// Why both ways of sharing out a board give totals that spread into a right layout.
part of layout

spec fn are_right_shares(board: Board, shares: Shares) -> Bool {
  have_room(board, shares)
    and widen_no_further(board, shares)
    and (board.fit() != :as_asked or follow_ratio(board, shares))
    and if board.half_pin is none {
      have_half_pins_in_step(board, shares)
    } else {
      board.fit() != :as_asked or keep_whole_totals(board, shares)
    }
}

// The totals fill the board, leave every piece its least, and can be spread symmetrically.
spec fn have_room(board: Board, shares: Shares) -> Bool {
  2 * shares.half_pin + shares.tails + shares.pins == board.width
    and 2 * shares.half_pin >= board.min_pin
    and (board.half_pin is none or board.half_pin == shares.half_pin)
    and shares.tails >= board.tail_count * board.least_tail()
    and shares.pins >= (board.tail_count - 1) * board.min_pin
    and (board.tail_count > 1 or shares.pins == 0)
    and if board.tail_count % 2 == 0 { shares.tails % 2 == 0 } else { shares.pins % 2 == 0 }
}

spec fn widen_no_further(board: Board, shares: Shares) -> Bool {
  match board.fit() {
    :as_asked => true
    :pins_widened => shares.half_pin == (board.half_pin else board.least_half_pin())
      and is_least_total(shares.pins, board.tail_count - 1, board.min_pin, odd_one(board))
    :tails_widened =>
      is_least_total(shares.tails, board.tail_count, board.least_tail(), odd_one(board))
  }
}

spec fn is_least_total(total: Int, count: Int, least: Int, extra: Int) -> Bool {
  total == count * least + if count % 2 == 1 { extra } else { 0 }
}

spec fn follow_ratio(board: Board, shares: Shares) -> Bool {
  (board.half_pin is not none
      or is_within_one(shares.half_pin, half_pin_share(board), parts(board)))
    and spreads_well(shares.tails, board.tail_count, tail_share(board), parts(board))
    and (board.tail_count == 1
      or spreads_well(shares.pins, board.tail_count - 1, pin_share(board), parts(board)))
}

spec fn have_half_pins_in_step(board: Board, shares: Shares) -> Bool {
  shares.pins >= (board.tail_count - 1) * (2 * shares.half_pin - 2)
    and shares.pins <= (board.tail_count - 1) * (2 * shares.half_pin + 2)
}

spec fn keep_whole_totals(board: Board, shares: Shares) -> Bool {
  not exact_widths_are_whole(board)
    or (shares.tails == board.tail_count * (tail_share(board) / parts(board))
      and shares.pins == (board.tail_count - 1) * (pin_share(board) / parts(board)))
}

proof fn both_ways_share_rightly(board: Board) {
  require can_be_laid_out(board)
  claim if board.half_pin is some(chosen) {
    are_right_shares(board, board.shares_between(chosen))
  } else {
    are_right_shares(board, board.shares_of_whole_board())
  }

  if board.half_pin is some(chosen) {
    chosen_half_pins_leave_room(board, chosen)
    if board.fit() == :as_asked { chosen_half_pins_keep_ratio(board, chosen) }
  } else {
    whole_board_leaves_room(board)
    if board.fit() == :as_asked { whole_board_keeps_ratio(board) }
  }
}

// ## When the ratio sets the half-pins too

proof fn whole_board_leaves_room(board: Board) {
  require board.half_pin is none, can_be_laid_out(board)

  spec shares = board.shares_of_whole_board()
  claim have_room(board, shares)
  claim have_half_pins_in_step(board, shares)
  claim widen_no_further(board, shares)

  all_pins = board.wood_for_all_pins()
  by_ratio = board.width * pin_parts / (board.ratio.units + pin_parts)
  prove if board.fit() == :pins_widened { by_ratio <= board.tail_count * board.min_pin }
  prove if board.fit() == :pins_widened {
    all_pins / board.tail_count == board.min_pin and all_pins % board.tail_count == 0
  }

  prove if board.fit() == :tails_widened { all_pins == board.width - board.least_for_tails() }
}

proof fn whole_board_keeps_ratio(board: Board) {
  require board.half_pin is none, can_be_laid_out(board), board.fit() == :as_asked

  spec shares = board.shares_of_whole_board()
  claim follow_ratio(board, shares)

  count = board.tail_count
  divisor = board.ratio.units + pin_parts
  all_pins = board.wood_for_all_pins()
  pin = all_pins / count
  rough = board.rough_shares(all_pins)
  with_room = board.make_room_for_tails(rough)

  prove parts(board) == count * divisor
  prove count * board.min_pin * divisor <= pin_share(board)
  prove pin_share(board) <= (board.width - board.least_for_tails()) * divisor
  prove all_pins == pin_share(board) / divisor
  prove pin >= board.min_pin and board.width - all_pins >= board.least_for_tails()
  prove pin * parts(board) <= pin_share(board) <= (pin + 1) * parts(board)

  // The pins only give way if a tail's exact width is its least, and a pin's is whole.
  gave_way = rough.tails < board.least_for_tails()
  prove if gave_way {
    all_pins % count == 0 and pin % 2 == 1 and board.width - all_pins == board.least_for_tails()
  }

  prove pin - 1 <= 2 * shares.half_pin <= pin + 1
  prove is_within_one(shares.half_pin, half_pin_share(board), parts(board))

  // The tails' exact total is at most a sixty-fourth under what the pins leave.
  left = board.width - all_pins
  prove (left - 1) * divisor < tail_share(board) <= left * divisor
  prove if gave_way { tail_share(board) == left * divisor }
  prove left - 1 <= with_room.tails <= if gave_way { left + 1 } else { left }
  prove is_within_one(with_room.tails, tail_share(board), divisor)
  prove spreads_well(shares.tails, count, tail_share(board), parts(board)) by {
    if count % 2 == 0 and with_room.tails % 2 == 1 {
      close_total_spreads_well(with_room.tails, count, tail_share(board), divisor)
      evened_total_spreads_well(
        with_room.tails,
        shares.tails - with_room.tails,
        count,
        tail_share(board),
        parts(board),
      )
    } else {
      close_total_spreads_well(shares.tails, count, tail_share(board), divisor)
    }
  }

  if count > 1 {
    low = if gave_way { pin - 1 } else { pin }
    neighbors_spread_well(shares.pins, count - 1, low, pin_share(board), parts(board))
  }
}

// ## Between half-pins of a chosen width

proof fn chosen_half_pins_leave_room(board: Board, half_pin: Length) {
  require board.half_pin == half_pin, can_be_laid_out(board)

  spec shares = board.shares_between(half_pin)
  spec exact_tails = board.tail_count * tail_share(board)
  spec exact_pins = (board.tail_count - 1) * pin_share(board)
  claim have_room(board, shares)
  claim widen_no_further(board, shares)

  // The slope has no part in this.
  claim if board.fit() == :as_asked {
    if board.tail_count % 2 == 0 {
      is_nearest_even(shares.tails, exact_tails, parts(board))
    } else {
      is_nearest_even(shares.pins, exact_pins, parts(board))
    }
  }

  // The fit says which of the two totals, if either, the ratio would put under its least.
  (least_tails, least_pins) = (board.least_for_tails(), (board.tail_count - 1) * board.min_pin)
  prove exact_tails + exact_pins == wood(board) * parts(board)
  prove if board.fit() == :pins_widened { exact_pins <= least_pins * parts(board) }
  prove if board.fit() == :tails_widened { exact_tails <= least_tails * parts(board) }
  prove if board.fit() == :as_asked { exact_pins >= least_pins * parts(board) }
  prove if board.fit() == :as_asked { exact_tails >= least_tails * parts(board) }
}

proof fn chosen_half_pins_keep_ratio(board: Board, half_pin: Length) {
  require board.half_pin == half_pin, can_be_laid_out(board), board.fit() == :as_asked

  spec shares = board.shares_between(half_pin)
  claim follow_ratio(board, shares)
  claim keep_whole_totals(board, shares)

  (count, divisor) = (board.tail_count, parts(board))
  chosen_half_pins_leave_room(board, half_pin)
  prove count * tail_share(board) + (count - 1) * pin_share(board) == wood(board) * divisor
  prove is_within_one(shares.tails, count * tail_share(board), divisor)
  prove is_within_one(shares.pins, (count - 1) * pin_share(board), divisor)

  // Each total is within one of its exact value, so each of its pieces is too.
  near_total_spreads_well(shares.tails, count, tail_share(board), divisor)
  if count > 1 {
    // The same goes for the full pins, if there are any.
    near_total_spreads_well(shares.pins, count - 1, pin_share(board), divisor)
  }

  if exact_widths_are_whole(board) {
    prove count * (tail_share(board) / divisor) + (count - 1) * (pin_share(board) / divisor)
      == wood(board)
    if count % 2 == 0 {
      whole_pairs_are_kept(shares.tails, count, tail_share(board), divisor)
    } else {
      whole_pairs_are_kept(shares.pins, count - 1, pin_share(board), divisor)
    }
  }
}

// ## With and without a slope

proof fn slope_keeps_square_shares(board: Board, square: Board) {
  require square == Board { ..board, thickness: none, slope: none }
  require can_be_laid_out(board), board.fit() == :as_asked
  claim can_be_laid_out(square)
  claim if lay_out(square).end().tails.all(tail => tail >= board.least_tail()) {
    board.shares() == square.shares()
  }

  prove square.least_tail() == board.min_pin
  prove board.least_for_tails() >= square.least_for_tails()

  if board.half_pin is some(chosen) {
    prove wood(board) == wood(square) and parts(board) == parts(square)
    prove square.fit() == :as_asked
    (ours, theirs) = (board.shares_between(chosen), square.shares_between(chosen))
    chosen_half_pins_leave_room(board, chosen)
    chosen_half_pins_leave_room(square, chosen)
    count = board.tail_count
    if count % 2 == 0 {
      one_is_nearest(ours.tails, theirs.tails, count * tail_share(board), parts(board))
    } else {
      one_is_nearest(ours.pins, theirs.pins, (count - 1) * pin_share(board), parts(board))
    }

    prove ours == theirs
    return
  }

  by_ratio = board.width * pin_parts / (board.ratio.units + pin_parts)
  prove by_ratio <= board.width - board.least_for_tails()
  prove if square.shares().tails >= board.least_for_tails() { board.shares() == square.shares() }

  tails = lay_out(square).end().tails
  prove tails.sum() == square.shares().tails
  if tails.all(tail => tail >= board.least_tail()) { sum_is_at_least(tails, board.least_tail()) }
}
