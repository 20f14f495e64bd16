// What a right layout is. The claims of `lay_out` are written in these terms, and none of it runs.
part of layout

// ## Widths and marks

// The rules of SPEC.md and the sizes that NOTES.md asks for, for any widths that someone might
// propose.
pub spec fn meets_rules(board: Board, end: Pieces) -> Bool {
  Pieces { half_pins, tails, pins, .. } = end
  half_pins.size == 2
    and tails.size == board.tail_count
    and pins.size == board.tail_count - 1
    and half_pins[0] + tails.sum() + pins.sum() + half_pins[1] == board.width
    and half_pins[0] == half_pins[1]
    and 2 * half_pins[0] >= board.min_pin
    and (board.half_pin is none or board.half_pin == half_pins[0])
    and every tail in tails {
      tail - 2 * board.run() >= board.min_pin and every other in tails { tail - other <= 1 }
    }
    and every pin in pins {
      pin >= board.min_pin and every other in pins { pin - other <= 1 }
    }
}

// Whether the wood before, between and after the marks is exactly the pieces, in order.
pub spec fn marks_divide(width: Int, pieces: Pieces) -> Bool {
  Pieces { half_pins, tails, pins, marks } = pieces
  marks.size == 2 * tails.size
    and marks[0] == half_pins[0]
    and width - marks[marks.size - 1] == half_pins[1]
    and every i, tail in tails { marks[2 * i + 1] - marks[2 * i] == tail }
    and every i, pin in pins { marks[2 * i + 2] - marks[2 * i + 1] == pin }
}

// So a mark that's measured from the wrong edge is still right.
spec fn reads_same_from_either_edge(width: Int, pieces: Pieces) -> Bool {
  Pieces { half_pins, tails, pins, marks } = pieces
  is_symmetrical(half_pins)
    and is_symmetrical(tails)
    and is_symmetrical(pins)
    and every i, mark in marks { width - mark == marks[marks.size - 1 - i] }
}

pub spec fn is_symmetrical(widths: [Int]) -> Bool {
  every i in 0..widths.size { widths[i] == widths[widths.size - 1 - i] }
}

// ## Refusals

// `lay_out` claims to succeed for exactly these boards.
spec fn can_be_laid_out(board: Board) -> Bool {
  not asks_too_little(board) and board.width >= board.needed_width()
}

spec fn asks_too_little(board: Board) -> Bool {
  board.half_pin is some(chosen) and 2 * chosen < board.min_pin
}

// A refusal is never needless: no widths at all meet the rules on a board that's refused.
pub proof fn refused_only_if_impossible(board: Board, end: Pieces) {
  require meets_rules(board, end)
  claim can_be_laid_out(board)

  sum_is_at_least(end.tails, board.least_tail())
  sum_is_at_least(end.pins, board.min_pin)
}

// ## Sloped joints

// Whether a joint has a run and a baseline just if it's sloped, and those keep the rules.
pub spec fn keeps_slope(joint: Layout) -> Bool {
  if joint.board.slope is none { return joint.run is none and joint.baseline is none }
  joint.run == joint.board.run()
    and joint.baseline is some(baseline)
    and follows_end(joint.end(), joint.board.run(), baseline.value)
    and can_be_cut(joint.board, baseline.value)
}

spec fn follows_end(end: Pieces, run: Int, baseline: Pieces) -> Bool {
  is_wider_by(baseline.half_pins, end.half_pins, run)
    and is_wider_by(baseline.tails, end.tails, -2 * run)
    and is_wider_by(baseline.pins, end.pins, 2 * run)
}

spec fn is_wider_by(widths: [Int], others: [Int], step: Int) -> Bool {
  widths.size == others.size and every i, width in widths { width == others[i] + step }
}

// What a maker needs of a baseline, however it was worked out.
spec fn can_be_cut(board: Board, baseline: Pieces) -> Bool {
  Pieces { half_pins, tails, pins, .. } = baseline
  half_pins.size == 2
    and tails.size == pins.size + 1
    and half_pins[0] + tails.sum() + pins.sum() + half_pins[1] == board.width
    and every tail in tails { tail >= board.min_pin }
    and every pin in pins { pin >= board.min_pin }
    and marks_divide(board.width, baseline)
    and reads_same_from_either_edge(board.width, baseline)
}

// A slope changes nothing at the end of a joint that's as asked, unless a tail would be too narrow.
pub proof fn slope_keeps_square_widths(board: Board, square: Board) {
  require square == Board { ..board, thickness: none, slope: none }
  require can_be_laid_out(board), board.fit() == :as_asked
  claim if lay_out(square).end().tails.all(tail => tail >= board.least_tail()) {
    lay_out(board).end() == lay_out(square).end()
  }

  slope_keeps_square_shares(board, square)
}

// ## The ratio

// Without rounding, a board is `tail_count` tails and as many pins, since the half-pins make one.
// Half-pins of a chosen width are left out, and so is their wood.
spec fn wood(board: Board) -> Int { board.width - 2 * (board.half_pin else 0) }

spec fn parts(board: Board) -> Int {
  board.tail_count * (board.ratio.units + thousandths_in_one)
    - if board.half_pin is none { 0 } else { thousandths_in_one }
}

// A piece's exact width is its share divided by `parts`.
spec fn tail_share(board: Board) -> Int { wood(board) * board.ratio.units }
spec fn pin_share(board: Board) -> Int { wood(board) * thousandths_in_one }
spec fn half_pin_share(board: Board) -> Int { wood(board) * (thousandths_in_one / 2) }

// The ratio gives way exactly when the exact width of a pin, or of a tail, is too small. A single
// tail between chosen half-pins has no pin beside it.
spec fn is_true_fit(board: Board, fit: Fit) -> Bool {
  has_pin = board.half_pin is none or board.tail_count > 1
  least_tail = board.min_pin + 2 * board.run()
  (fit == :pins_widened) == (has_pin and pin_share(board) < board.min_pin * parts(board))
    and (fit == :tails_widened) == (has_pin and tail_share(board) < least_tail * parts(board))
}

// Unless the fit says that the ratio gave way, the pieces keep to it. Pins are widened no further
// than the minimum, and half-pins that weren't chosen than half of it, rounded up. Nor are tails
// than their least.
spec fn is_sized_for(fit: Fit, board: Board, end: Pieces) -> Bool {
  match fit {
    :as_asked => keeps_ratio(board, end) and keeps_whole_widths(board, end)
    :pins_widened => end.half_pins[0] == (board.half_pin else board.min_pin.ceil_div(2))
      and is_least_but_middle(end.pins, board.min_pin, odd_one(board))
    :tails_widened =>
      is_least_but_middle(end.tails, board.min_pin + 2 * board.run(), odd_one(board))
  }
}

// Each piece but a chosen half-pin is within one of its exact width.
spec fn keeps_ratio(board: Board, end: Pieces) -> Bool {
  (board.half_pin is not none
      or end.half_pins.all(half => is_within_one(half, half_pin_share(board), parts(board))))
    and end.pins.all(pin => is_within_one(pin, pin_share(board), parts(board)))
    and end.tails.all(tail => is_within_one(tail, tail_share(board), parts(board)))
}

spec fn is_within_one(width: Int, numerator: Int, denominator: Int) -> Bool {
  (width - 1) * denominator <= numerator <= (width + 1) * denominator
}

// Between chosen half-pins, exact widths that are both whole are kept.
spec fn keeps_whole_widths(board: Board, end: Pieces) -> Bool {
  if board.half_pin is none or not exact_widths_are_whole(board) { return true }
  end.pins.all(pin => pin == pin_share(board) / parts(board))
    and end.tails.all(tail => tail == tail_share(board) / parts(board))
}

spec fn exact_widths_are_whole(board: Board) -> Bool {
  pin_share(board) % parts(board) == 0 and tail_share(board) % parts(board) == 0
}

spec fn is_least_but_middle(widths: [Int], least: Int, extra: Int) -> Bool {
  every i, width in widths {
    width == least + if 2 * i + 1 == widths.size { extra } else { 0 }
  }
}

// A symmetrical joint's other pieces come in pairs, so its middle one has to be odd or even as the
// board is. This is what that adds to a middle piece that would otherwise be at its least.
spec fn odd_one(board: Board) -> Int { (board.width - board.min_pin) % 2 }

// Whatever the fit, a half-pin that wasn't chosen is within one of half of each full pin.
spec fn has_half_pins_in_step(board: Board, end: Pieces) -> Bool {
  board.half_pin is not none or end.pins.all(pin => pin - 2 <= 2 * end.half_pins[0] <= pin + 2)
}
