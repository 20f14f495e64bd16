// Lays out a dovetail joint. Every length is a whole number of sixty-fourths of an inch.
//
// From the left edge, a joint is a half-pin, then tails with a full pin between each two, and then
// another half-pin. Those are measured at the board's end, where a sloped joint's tails are widest.
//
// This file has the types and `lay_out`, and the module's parts have the rest:
// - layout/rules.stet says what a right layout is. Only claims use it.
// - layout/shares.stet decides how much wood the half-pins, the tails and the full pins get.
// - layout/pieces.stet turns those totals into widths and marks.
// - layout/advice.stet finds what would help a board that's too narrow.
// - proofs/ has steps for the prover. None of it runs, and you needn't read it to follow the rest.
part layout/rules, layout/shares, layout/pieces, layout/advice, proofs/layout, proofs/shares

import format
import json { Json }
import sql { Row }

// These limits are far beyond any furniture, and only keep a request's size in check.
const max_length = 100 * 12 * 64
const max_tails = 1000

pub type Length = Int where 1 <= it <= max_length
pub type TailCount = Int where 1 <= it <= max_tails
pub type Ratio = Decimal(3) where 0.001 <= it <= 1000
pub type Thickness = Int where 1 <= it <= 384
pub type Slope = Decimal(3) where 2 <= it <= 20

// A ratio or a slope is a whole number of thousandths, which is its `units`.
const thousandths_in_one = Ratio(1).units

// What a member asks for. `ratio` is a tail's width divided by a full pin's. A sloped joint has the
// pin board's `thickness`, which is how far the baseline is from the end, and a `slope` of 8 for
// 1 in 8. A `half_pin` is the width of both half-pins, which the ratio then has no say in.
pub data Board is Row {
  width: Length,
  tail_count: TailCount,
  ratio: Ratio,
  min_pin: Length,
  thickness: Thickness? = none,
  slope: Slope? = none,
  half_pin: Length? = none,
} where (thickness is none) == (slope is none), "needs both thickness and slope, or neither"

pub Board is Json { null_is_none = false }

// How far each side of a tail moves inward between the end and the baseline. It's 0 if it's square.
fn Board.run(self) -> Int {
  claim (result == 0) == (@slope is none)

  // It's within a half of the thickness divided by the slope, unless that would make it 0.
  claim if @thickness is some(thickness) and @slope is some(slope) {
    result >= 1
      and 2 * thousandths_in_one * thickness < (2 * result + 1) * slope.units
      and (result == 1 or (2 * result - 1) * slope.units <= 2 * thousandths_in_one * thickness)
  }

  (thickness, slope) = (@thickness else return 0, @slope else return 0)
  max((2 * thousandths_in_one * thickness + slope.units) / (2 * slope.units), 1)
}

// The ratio is an aim and not a rule, so it gives way when it would make the pins or the tails
// smaller than the minimum.
pub type Fit = as_asked | pins_widened | tails_widened
pub Fit is Json, Row

// A joint as it's measured along one line across the board, which is its end or its baseline. Each
// list runs from left to right. `pins` has the full pins, and `marks` has the distance from the
// left edge to each side of each tail.
pub data Pieces is Json, Row {
  half_pins: List<Length>,
  tails: List<Length>,
  pins: List<Length>,
  marks: List<Length>,
}

// The JSON and the stored rows fix this shape, so read it through `end` and `sloping`. They have
// the end's lists as fields of the layout itself, and the baseline's as one JSON value. They also
// keep what makes a joint sloped in four places: the board's `thickness` and `slope`, which were
// asked for, and the `run` and `baseline` that were worked out. A layout has all four or none.
pub data Layout is Json, Row {
  board: Board,
  fit: Fit,
  at_end: format.Flat<Pieces>,
  run: Int? = none,
  baseline: json.AsText<Pieces>? = none,
}

pub fn Layout.end(self) -> read Pieces { @at_end.value }

// What a sloped layout has that a square one doesn't.
pub data Sloping { thickness: Thickness, slope: Slope, run: Int, baseline: read Pieces }

// This uses the layout's own run and baseline, so a saved one is never worked out again.
pub fn Layout.sloping(self) -> Sloping? {
  some(Sloping {
    thickness: try @board.thickness,
    slope: try @board.slope,
    run: try @run,
    baseline: (try @baseline).value,
  })
}

pub data TooNarrow { needed: Int }
pub data HalfPinTooSmall { least: Length }

// The narrowest board that has room for every piece at its smallest, or at its chosen width.
fn Board.needed_width(self) -> Int {
  half_pin = @half_pin else @least_half_pin()
  @tail_count * @least_tail() + (@tail_count - 1) * @min_pin + 2 * half_pin
}

// A tail still has to be the minimum at the baseline.
fn Board.least_tail(self) -> Int { @min_pin + 2 * @run() }

fn Board.least_half_pin(self) -> Length { (@min_pin + 1) / 2 }

pub fn lay_out(board: Board) -> Layout {
  claim never panics
  claim succeeds == can_be_laid_out(board)
  claim if fails TooNarrow(refusal) {
    not asks_too_little(board) and refusal.needed == board.needed_width()
  }

  claim if fails HalfPinTooSmall(refusal) {
    asks_too_little(board) and refusal.least == board.min_pin.ceil_div(2)
  }

  claim if succeeds { result.board == board and meets_rules(board, result.end()) }
  claim if succeeds { marks_divide(board.width, result.end()) }
  claim if succeeds { reads_same_from_either_edge(board.width, result.end()) }
  claim if succeeds { keeps_slope(result) }
  claim if succeeds { is_true_fit(board, result.fit) }
  claim if succeeds { is_sized_for(result.fit, board, result.end()) }
  claim if succeeds { has_half_pins_in_step(board, result.end()) }

  // A member may choose the half-pins' width, but not one that they can't chop.
  least = board.least_half_pin()
  if board.half_pin is some(asked) and asked < least { fail HalfPinTooSmall { least } }

  needed = board.needed_width()
  if board.width < needed { fail TooNarrow { needed } }

  fit = board.fit()
  end = board.end_from(board.shares())
  if board.slope is none { return Layout { board, fit, at_end: format.Flat(end) } }

  baseline = json.AsText(board.baseline_below(end))
  Layout { board, fit, at_end: format.Flat(end), run: board.run(), baseline }
}
