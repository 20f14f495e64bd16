// Lays out a dovetail joint. Every length is a whole number of sixty-fourths of an inch.
//
// From the left edge, a joint is a half-pin, then tails with a full pin between each two, and then
// another half-pin. Those are measured at the board's end, where a sloped joint's tails are widest.
//
// This file has the types and `lay_out`, and the module's parts have the rest:
// - layout/rules.stet says what a right layout is. Only claims use it.
// - layout/shares.stet decides how much wood the half-pins, the tails and the full pins get.
// - layout/pieces.stet turns those totals into widths and marks.
// - layout/advice.stet finds what would help a board that's too narrow.
// - proofs/ has steps for the prover. None of it runs, and you needn't read it to follow the rest.
part layout/rules, layout/shares, layout/pieces, layout/advice, proofs/layout, proofs/shares

import format
import json { Json }
import sql { Row }

// These limits are far beyond any furniture, and only keep a request's size in check.
const max_length = 100 * 12 * 64
const max_tails = 1000

pub type Length = Int where 1 <= it <= max_length
pub type TailCount = Int where 1 <= it <= max_tails
pub type Ratio = Decimal(3) where 0.001 <= it <= 1000
pub type Thickness = Int where 1 <= it <= 384
pub type Slope = Decimal(3) where 2 <= it <= 20

// A ratio or a slope is a whole number of thousandths, which is its `units`.
const thousandths_in_one = Ratio(1).units

// What a member asks for. `ratio` is a tail's width divided by a full pin's. A sloped joint has the
// pin board's `thickness`, which is how far the baseline is from the end, and a `slope` of 8 for
// 1 in 8. A `half_pin` is the width of both half-pins, which the ratio then has no say in.
pub data Board is Row {
  width: Length,
  tail_count: TailCount,
  ratio: Ratio,
  min_pin: Length,
  thickness: Thickness? = none,
  slope: Slope? = none,
  half_pin: Length? = none,
} where (thickness is none) == (slope is none), "needs both thickness and slope, or neither"

pub Board is Json { null_is_none = false }

// How far each side of a tail moves inward between the end and the baseline. It's 0 if it's square.
fn Board.run(self) -> Int {
  claim (result == 0) == (@slope is none)

  // It's within a half of the thickness divided by the slope, unless that would make it 0.
  claim if @thickness is some(thickness) and @slope is some(slope) {
    result >= 1
      and 2 * thousandths_in_one * thickness < (2 * result + 1) * slope.units
      and (result == 1 or (2 * result - 1) * slope.units <= 2 * thousandths_in_one * thickness)
  }

  (thickness, slope) = (@thickness else return 0, @slope else return 0)
  max((2 * thousandths_in_one * thickness + slope.units) / (2 * slope.units), 1)
}

// The ratio is an aim and not a rule, so it gives way when it would make the pins or the tails
// smaller than the minimum.
pub type Fit = as_asked | pins_widened | tails_widened
pub Fit is Json, Row

// A joint as it's measured along one line across the board, which is its end or its baseline. Each
// list runs from left to right. `pins` has the full pins, and `marks` has the distance from the
// left edge to each side of each tail.
pub data Pieces is Json, Row {
  half_pins: List<Length>,
  tails: List<Length>,
  pins: List<Length>,
  marks: List<Length>,
}

// The JSON and the stored rows fix this shape, so read it through `end` and `sloping`. They have
// the end's lists as fields of the layout itself, and the baseline's as one JSON value. They also
// keep what makes a joint sloped in four places: the board's `thickness` and `slope`, which were
// asked for, and the `run` and `baseline` that were worked out. A layout has all four or none.
pub data Layout is Json, Row {
  board: Board,
  fit: Fit,
  at_end: format.Flat<Pieces>,
  run: Int? = none,
  baseline: json.AsText<Pieces>? = none,
}

pub fn Layout.end(self) -> read Pieces { @at_end.value }

// What a sloped layout has that a square one doesn't.
pub data Sloping { thickness: Thickness, slope: Slope, run: Int, baseline: read Pieces }

// This uses the layout's own run and baseline, so a saved one is never worked out again.
pub fn Layout.sloping(self) -> Sloping? {
  some(Sloping {
    thickness: try @board.thickness,
    slope: try @board.slope,
    run: try @run,
    baseline: (try @baseline).value,
  })
}

pub data TooNarrow { needed: Int }
pub data HalfPinTooSmall { least: Length }

// The narrowest board that has room for every piece at its smallest, or at its chosen width.
fn Board.needed_width(self) -> Int {
  half_pin = @half_pin else @least_half_pin()
  @tail_count * @least_tail() + (@tail_count - 1) * @min_pin + 2 * half_pin
}

// A tail still has to be the minimum at the baseline.
fn Board.least_tail(self) -> Int { @min_pin + 2 * @run() }

fn Board.least_half_pin(self) -> Length { (@min_pin + 1) / 2 }

pub fn lay_out(board: Board) -> Layout {
  claim never panics
  claim succeeds == can_be_laid_out(board)
  claim if fails TooNarrow(refusal) {
    not asks_too_little(board) and refusal.needed == board.needed_width()
  }

  claim if fails HalfPinTooSmall(refusal) {
    asks_too_little(board) and refusal.least == board.min_pin.ceil_div(2)
  }

  claim if succeeds { result.board == board and meets_rules(board, result.end()) }

  claim if succeeds { marks_divide(board.width, result.end()) }

  // It reads the same from either edge, so a mark that's measured from the wrong one is still
  // right.
  claim if succeeds {
    is_symmetrical(result.end().tails) and is_symmetrical(result.end().pins)
  }

  claim if succeeds { are_mirrored(board.width, result.end().marks) }

  claim if succeeds { keeps_slope(result) }

  // Unless the layout says that the ratio gave way, each piece is within one of its exact width.
  claim if succeeds and result.fit == :as_asked { keeps_ratio(result) }

  // Between chosen half-pins, exact widths that are both whole are kept.
  spec are_whole = pin_share(board) % parts(board) == 0 and tail_share(board) % parts(board) == 0
  claim if succeeds and result.fit == :as_asked and board.half_pin is not none and are_whole {
    result.end().pins.all(pin => pin == pin_share(board) / parts(board))
      and result.end().tails.all(tail => tail == tail_share(board) / parts(board))
  }

  // The ratio gives way exactly when the exact width of a pin, or of a tail, is too small. A single
  // tail between chosen half-pins has no pin beside it.
  spec has_pin = board.half_pin is none or board.tail_count > 1
  spec pins_too_small = has_pin and pin_share(board) < board.min_pin * parts(board)
  spec least_tail = board.min_pin + 2 * board.run()
  spec tails_too_small = has_pin and tail_share(board) < least_tail * parts(board)
  claim if succeeds { (result.fit == :pins_widened) == pins_too_small }
  claim if succeeds { (result.fit == :tails_widened) == tails_too_small }

  // Pins are widened no further than the minimum, and half-pins that weren't chosen than half of
  // it, rounded up. Nor are tails than their least.
  claim if succeeds and result.fit == :pins_widened {
    result.end().half_pins[0] == (board.half_pin else board.min_pin.ceil_div(2))
      and every i, pin in result.end().pins {
        pin == board.min_pin + if 2 * i + 2 == board.tail_count { odd_one(board) } else { 0 }
      }
  }

  claim if succeeds and result.fit == :tails_widened {
    every i, tail in result.end().tails {
      tail == least_tail + if 2 * i + 1 == board.tail_count { odd_one(board) } else { 0 }
    }
  }

  // Whatever the fit, a half-pin that wasn't chosen is within one of half of each full pin.
  claim if succeeds and board.half_pin is none {
    result.end().pins.all(pin => pin - 2 <= 2 * result.end().half_pins[0] <= pin + 2)
  }

  // A member may choose the half-pins' width, but not one that they can't chop.
  least = board.least_half_pin()
  if board.half_pin is some(asked) and asked < least { fail HalfPinTooSmall { least } }

  needed = board.needed_width()
  if board.width < needed { fail TooNarrow { needed } }

  shares = board.shares()
  tails = spread(shares.tails, board.tail_count)
  pins = spread(shares.pins, board.tail_count - 1)

  // These steps carry what's known of each total over to its pieces.
  prove if pins.size > 0 { pins.all(pin => pin >= board.min_pin) } by {
    each_has_least(pins, shares.pins, board.min_pin)
  }

  prove tails.all(tail => tail >= least_tail)
  prove not (pins_too_small and tails_too_small) by { one_kind_has_room(board) }
  prove if board.fit() == :pins_widened and pins.size > 0 {
    is_least_but_middle(pins, board.min_pin, odd_one(board))
  } by {
    least_total_spreads(shares.pins, board.tail_count - 1, board.min_pin, odd_one(board))
  }

  prove if board.fit() == :tails_widened {
    is_least_but_middle(tails, least_tail, odd_one(board))
  } by {
    least_total_spreads(shares.tails, board.tail_count, least_tail, odd_one(board))
  }

  prove if board.fit() == :as_asked {
    tails.all(tail => is_within_one(tail, tail_share(board), parts(board)))
  } by {
    each_is_within_one(tails, shares.tails, tail_share(board), parts(board))
  }

  prove if board.fit() == :as_asked and pins.size > 0 {
    pins.all(pin => is_within_one(pin, pin_share(board), parts(board)))
  } by {
    each_is_within_one(pins, shares.pins, pin_share(board), parts(board))
  }

  prove if board.fit() == :as_asked and board.half_pin is not none and are_whole {
    tails.all(tail => tail == tail_share(board) / parts(board))
  } by {
    divides_exactly(tails, shares.tails, tail_share(board) / parts(board))
  }

  prove if board.fit() == :as_asked and board.half_pin is not none and are_whole and pins.size > 0 {
    pins.all(pin => pin == pin_share(board) / parts(board))
  } by {
    divides_exactly(pins, shares.pins, pin_share(board) / parts(board))
  }

  prove if board.half_pin is none and pins.size > 0 {
    2 * shares.half_pin - 2 <= shares.pins / pins.size
      and shares.pins.ceil_div(pins.size) <= 2 * shares.half_pin + 2
  }

  marks = marks_between(shares.half_pin, tails, pins)
  end = Pieces { half_pins: [shares.half_pin, shares.half_pin], tails, pins, marks }
  proof symmetrical_marks_are_mirrored(board.width, end)

  if board.slope is none {
    return Layout { board, fit: board.fit(), at_end: format.Flat(end) }
  }

  baseline = json.AsText(board.baseline_below(end))
  Layout { board, fit: board.fit(), at_end: format.Flat(end), run: board.run(), baseline }
}

// A refusal is never needless: no widths at all meet the rules on a board that's refused.
pub proof fn refused_only_if_impossible(board: Board, end: Pieces) {
  require meets_rules(board, end)
  claim can_be_laid_out(board)

  Pieces { tails, pins, .. } = end
  sum_bounds(tails, tail => tail, board.least_tail(), tails[0] + 1)
  if pins.size > 0 { sum_bounds(pins, pin => pin, board.min_pin, pins[0] + 1) }
}

// A slope changes nothing at the end of a joint that's as asked, unless a tail would be too narrow.
pub proof fn slope_keeps_square_widths(board: Board, square: Board) {
  require square == Board { ..board, thickness: none, slope: none }
  require can_be_laid_out(board)
  require board.fit() == :as_asked
  claim if lay_out(square).end().tails.all(tail => tail >= board.least_tail()) {
    lay_out(board).end().half_pins == lay_out(square).end().half_pins
      and lay_out(board).end().tails == lay_out(square).end().tails
      and lay_out(board).end().pins == lay_out(square).end().pins
  }

  by_ratio = board.width * pin_parts / (board.ratio.units + pin_parts)
  prove square.least_tail() == board.min_pin
  prove board.tail_count * board.least_tail() >= board.tail_count * square.least_tail()
  if board.half_pin is some(chosen) {
    prove wood(board) == wood(square) and parts(board) == parts(square)
    prove square.fit() == :as_asked
    (ours, theirs) = (board.shares_between(chosen), square.shares_between(chosen))
    chosen_half_pins_leave_room(board, chosen)
    chosen_half_pins_leave_room(square, chosen)
    if board.tail_count % 2 == 0 {
      one_is_nearest(ours.tails, theirs.tails, board.tail_count * tail_share(board), parts(board))
    } else {
      one_is_nearest(
        ours.pins,
        theirs.pins,
        (board.tail_count - 1) * pin_share(board),
        parts(board),
      )
    }

    prove ours == theirs
    return
  }

  prove by_ratio <= board.width - board.tail_count * board.least_tail()
  prove if square.shares().tails >= board.tail_count * board.least_tail() {
    board.shares() == square.shares()
  }

  tails = spread(square.shares().tails, square.tail_count)
  prove lay_out(square).end().tails == tails
  if tails.all(tail => tail >= board.least_tail()) {
    sum_bounds(tails, tail => tail, board.least_tail(), max_length)
  }
}
