// Lays out a dovetail joint. Every length is a whole number of sixty-fourths of an inch.
//
// From the left edge, a joint is a half-pin, then tails with a full pin between each two, and then
// another half-pin. Those are measured at the board's end, where a sloped joint's tails are widest.
part proofs/layout

import json { Json }
import sql { Row }

// These limits are far beyond any furniture, and only keep a request's size in check.
const max_length = 100 * 12 * 64
const max_tails = 1000

pub type Length = Int where 1 <= it <= max_length
pub type TailCount = Int where 1 <= it <= max_tails
pub type Ratio = Decimal(3) where 0.001 <= it <= 1000
pub type Thickness = Int where 1 <= it <= 384
pub type Slope = Decimal(3) where 2 <= it <= 20

// What a member asks for. `ratio` is a tail's width divided by a full pin's. A sloped joint has the
// pin board's `thickness`, which is how far the baseline is from the end, and a `slope` of 8 for
// 1 in 8. A `half_pin` is the width of both half-pins, which the ratio then has no say in.
pub data Board is Row {
  width: Length,
  tail_count: TailCount,
  ratio: Ratio,
  min_pin: Length,
  thickness: Thickness? = none,
  slope: Slope? = none,
  half_pin: Length? = none,
} where (thickness is none) == (slope is none), "needs both thickness and slope, or neither"

pub Board is Json { null_is_none = false }

// How far each side of a tail moves inward between the end and the baseline. It's 0 if it's square.
fn Board.run(self) -> Int {
  claim (result == 0) == (@slope is none)

  // It's within a half of the thickness divided by the slope, unless that would make it 0.
  claim if @thickness is some(thickness) and @slope is some(slope) {
    result >= 1
      and 2000 * thickness < (2 * result + 1) * slope.units
      and (result == 1 or (2 * result - 1) * slope.units <= 2000 * thickness)
  }

  (thickness, slope) = (@thickness else return 0, @slope else return 0)
  max((2000 * thickness + slope.units) / (2 * slope.units), 1)
}

// The rules of SPEC.md and the sizes that NOTES.md asks for, for any widths that someone might
// propose.
pub spec fn meets_rules(board: Board, half_pins: [Int], tails: [Int], pins: [Int]) -> Bool {
  half_pins.size == 2
    and tails.size == board.tail_count
    and pins.size == board.tail_count - 1
    and half_pins[0] + tails.sum() + pins.sum() + half_pins[1] == board.width
    and half_pins[0] == half_pins[1]
    and 2 * half_pins[0] >= board.min_pin
    and (board.half_pin is none or board.half_pin == half_pins[0])
    and every tail in tails {
      tail - 2 * board.run() >= board.min_pin and every other in tails { tail - other <= 1 }
    }
    and every pin in pins {
      pin >= board.min_pin and every other in pins { pin - other <= 1 }
    }
}

// The ratio is an aim and not a rule, so it gives way when it would make the pins or the tails
// smaller than the minimum.
pub type Fit = as_asked | pins_widened | tails_widened
pub Fit is Json, Row

// Each list runs from left to right. `pins` has the full pins, and `marks` has the distance from
// the left edge to each side of each tail. Only a sloped joint has a `run` and a `baseline`.
pub data Layout is Json, Row {
  board: Board,
  fit: Fit,
  half_pins: List<Length>,
  tails: List<Length>,
  pins: List<Length>,
  marks: List<Length>,
  run: Int? = none,
  baseline: json.AsText<Baseline>? = none,
}

pub data Baseline is Json {
  half_pins: List<Length>,
  tails: List<Length>,
  pins: List<Length>,
  marks: List<Length>,
}

pub spec fn marks_divide_pieces(joint: Layout) -> Bool {
  marks_divide(joint.board.width, joint.half_pins, joint.tails, joint.pins, joint.marks)
}

// Whether the wood before, between and after the marks is exactly the pieces, in order.
spec fn marks_divide(
  width: Int,
  half_pins: [Int],
  tails: [Int],
  pins: [Int],
  marks: [Int],
) -> Bool {
  marks.size == 2 * tails.size
    and marks[0] == half_pins[0]
    and width - marks[marks.size - 1] == half_pins[1]
    and every i, tail in tails { marks[2 * i + 1] - marks[2 * i] == tail }
    and every i, pin in pins { marks[2 * i + 2] - marks[2 * i + 1] == pin }
}

spec fn are_mirrored(width: Int, marks: [Int]) -> Bool {
  every i, mark in marks { width - mark == marks[marks.size - 1 - i] }
}

pub spec fn is_symmetrical(widths: [Int]) -> Bool {
  every i in 0..widths.size { widths[i] == widths[widths.size - 1 - i] }
}

// Whether a joint has a run and a baseline just if it's sloped, and those keep the rules.
pub spec fn keeps_slope(joint: Layout) -> Bool {
  if joint.board.slope is none { return joint.run is none and joint.baseline is none }
  joint.run == joint.board.run()
    and joint.baseline is some(baseline)
    and follows_end(joint, joint.board.run(), baseline.value)
    and can_be_cut(joint.board, baseline.value)
}

spec fn follows_end(end: Layout, run: Int, baseline: Baseline) -> Bool {
  is_wider_by(baseline.half_pins, end.half_pins, run)
    and is_wider_by(baseline.tails, end.tails, -2 * run)
    and is_wider_by(baseline.pins, end.pins, 2 * run)
}

spec fn is_wider_by(widths: [Int], others: [Int], step: Int) -> Bool {
  widths.size == others.size and every i, width in widths { width == others[i] + step }
}

// What a maker needs of a baseline, however it was worked out.
spec fn can_be_cut(board: Board, baseline: Baseline) -> Bool {
  Baseline { half_pins, tails, pins, marks } = baseline
  half_pins.size == 2
    and tails.size == pins.size + 1
    and half_pins[0] + tails.sum() + pins.sum() + half_pins[1] == board.width
    and every tail in tails { tail >= board.min_pin }
    and every pin in pins { pin >= board.min_pin }
    and marks_divide(board.width, half_pins, tails, pins, marks)
    and is_symmetrical(half_pins)
    and is_symmetrical(tails)
    and is_symmetrical(pins)
    and are_mirrored(board.width, marks)
}

// Without rounding, a board is `tail_count` tails and as many pins, since the half-pins make one.
// Half-pins of a chosen width are left out, and so is their wood. A pin's exact width is then
// `wood * 1000 / parts`, and a tail's is `wood * ratio.units / parts`.
spec fn wood(board: Board) -> Int { board.width - 2 * (board.half_pin else 0) }

spec fn parts(board: Board) -> Int {
  board.tail_count * (board.ratio.units + 1000) - if board.half_pin is none { 0 } else { 1000 }
}

spec fn is_within_one(width: Int, numerator: Int, denominator: Int) -> Bool {
  (width - 1) * denominator <= numerator <= (width + 1) * denominator
}

spec fn keeps_ratio(joint: Layout) -> Bool {
  board = joint.board
  (board.half_pin is not none
      or joint.half_pins.all(half => is_within_one(half, wood(board) * 500, parts(board))))
    and joint.pins.all(pin => is_within_one(pin, wood(board) * 1000, parts(board)))
    and joint.tails.all(tail => is_within_one(tail, wood(board) * board.ratio.units, parts(board)))
}

pub data TooNarrow { needed: Int }
pub data HalfPinTooSmall { least: Length }

// The narrowest board that has room for every piece at its smallest, or at its chosen width.
fn Board.needed_width(self) -> Int {
  half_pin = @half_pin else @least_half_pin()
  @tail_count * @least_tail() + (@tail_count - 1) * @min_pin + 2 * half_pin
}

// A tail still has to be the minimum at the baseline.
fn Board.least_tail(self) -> Int { @min_pin + 2 * @run() }

fn Board.least_half_pin(self) -> Length { (@min_pin + 1) / 2 }

spec fn asks_too_little(board: Board) -> Bool {
  board.half_pin is some(chosen) and 2 * chosen < board.min_pin
}

pub fn lay_out(board: Board) -> Layout {
  claim never panics
  claim fails == (asks_too_little(board) or board.width < board.needed_width())
  claim if fails TooNarrow(refusal) {
    not asks_too_little(board) and refusal.needed == board.needed_width()
  }

  claim if fails HalfPinTooSmall(refusal) {
    asks_too_little(board) and refusal.least == board.min_pin.ceil_div(2)
  }

  claim if succeeds {
    result.board == board and meets_rules(board, result.half_pins, result.tails, result.pins)
  }

  claim if succeeds { marks_divide_pieces(result) }

  // It reads the same from either edge, so a mark that's measured from the wrong one is still
  // right.
  claim if succeeds { is_symmetrical(result.tails) and is_symmetrical(result.pins) }
  claim if succeeds { are_mirrored(board.width, result.marks) }

  claim if succeeds { keeps_slope(result) }

  // Unless the layout says that the ratio gave way, each piece is within one of its exact width.
  claim if succeeds and result.fit == :as_asked { keeps_ratio(result) }

  // Between chosen half-pins, exact widths that are both whole are kept.
  spec pin_share = wood(board) * 1000
  spec tail_share = wood(board) * board.ratio.units
  spec are_whole = pin_share % parts(board) == 0 and tail_share % parts(board) == 0
  claim if succeeds and result.fit == :as_asked and board.half_pin is not none and are_whole {
    result.pins.all(pin => pin == pin_share / parts(board))
      and result.tails.all(tail => tail == tail_share / parts(board))
  }

  // The ratio gives way exactly when the exact width of a pin, or of a tail, is too small. A single
  // tail between chosen half-pins has no pin beside it.
  spec has_pin = board.half_pin is none or board.tail_count > 1
  spec pins_too_small = has_pin and pin_share < board.min_pin * parts(board)
  spec least_tail = board.min_pin + 2 * board.run()
  spec tails_too_small = has_pin and tail_share < least_tail * parts(board)
  claim if succeeds { (result.fit == :pins_widened) == pins_too_small }
  claim if succeeds { (result.fit == :tails_widened) == tails_too_small }

  // Pins are widened no further than the minimum, and half-pins that weren't chosen than half of
  // it, rounded up. Nor are tails than their least. A symmetrical joint's other pieces come in
  // pairs, so its middle one has to be odd or even as the board is. That's a tail if there's an odd
  // number of them, and otherwise a pin.
  spec odd_one = (board.width - board.min_pin) % 2
  claim if succeeds and result.fit == :pins_widened {
    result.half_pins[0] == (board.half_pin else board.min_pin.ceil_div(2))
      and every i, pin in result.pins {
        pin == board.min_pin + if 2 * i + 2 == board.tail_count { odd_one } else { 0 }
      }
  }

  claim if succeeds and result.fit == :tails_widened {
    every i, tail in result.tails {
      tail == least_tail + if 2 * i + 1 == board.tail_count { odd_one } else { 0 }
    }
  }

  // Whatever the fit, a half-pin that wasn't chosen is within one of half of each full pin.
  claim if succeeds and board.half_pin is none {
    result.pins.all(pin => pin - 2 <= 2 * result.half_pins[0] <= pin + 2)
  }

  // A member may choose the half-pins' width, but not one that they can't chop.
  least = board.least_half_pin()
  if board.half_pin is some(asked) and asked < least { fail HalfPinTooSmall { least } }

  needed = board.needed_width()
  if board.width < needed { fail TooNarrow { needed } }

  shares = if board.half_pin is some(chosen) {
    board.shares_between(chosen)
  } else {
    board.shares()
  }

  tails = spread(shares.tails, board.tail_count)
  pins = spread(shares.pins, board.tail_count - 1)

  // These steps carry what's known of each total over to its pieces.
  prove if pins.size > 0 { pins.all(pin => pin >= board.min_pin) } by {
    each_has_least(pins, shares.pins, board.min_pin)
  }

  prove tails.all(tail => tail >= least_tail)
  prove not (pins_too_small and tails_too_small) by { one_kind_has_room(board) }
  prove if board.fit() == :pins_widened and pins.size > 0 {
    is_least_but_middle(pins, board.min_pin, odd_one)
  } by {
    least_total_spreads(shares.pins, board.tail_count - 1, board.min_pin, odd_one)
  }

  prove if board.fit() == :tails_widened { is_least_but_middle(tails, least_tail, odd_one) } by {
    least_total_spreads(shares.tails, board.tail_count, least_tail, odd_one)
  }

  prove if board.fit() == :as_asked {
    tails.all(tail => is_within_one(tail, tail_share, parts(board)))
  } by {
    each_is_within_one(tails, shares.tails, tail_share, parts(board))
  }

  prove if board.fit() == :as_asked and pins.size > 0 {
    pins.all(pin => is_within_one(pin, pin_share, parts(board)))
  } by {
    each_is_within_one(pins, shares.pins, pin_share, parts(board))
  }

  prove if board.fit() == :as_asked and board.half_pin is not none and are_whole {
    tails.all(tail => tail == tail_share / parts(board))
  } by {
    divides_exactly(tails, shares.tails, tail_share / parts(board))
  }

  prove if board.fit() == :as_asked and board.half_pin is not none and are_whole and pins.size > 0 {
    pins.all(pin => pin == pin_share / parts(board))
  } by {
    divides_exactly(pins, shares.pins, pin_share / parts(board))
  }

  prove if board.half_pin is none and pins.size > 0 {
    2 * shares.half_pin - 2 <= shares.pins / pins.size
      and shares.pins.ceil_div(pins.size) <= 2 * shares.half_pin + 2
  }

  marks = marks_between(shares.half_pin, tails, pins)
  proof symmetrical_marks_are_mirrored(
    board.width,
    [shares.half_pin, shares.half_pin],
    tails,
    pins,
    marks,
  )
  end = Layout {
    board,
    fit: board.fit(),
    half_pins: [shares.half_pin, shares.half_pin],
    tails,
    pins,
    marks,
  }

  if board.slope is none { return end }
  baseline = baseline_of(end, board.run())
  Layout { ..end, run: board.run(), baseline: json.AsText(baseline) }
}

// Each side of a tail gives one run to the pin beside it.
fn baseline_of(end: Layout, run: Int) -> Baseline {
  proved require run == end.board.run()
  proved require meets_rules(end.board, end.half_pins, end.tails, end.pins)
  proved require marks_divide_pieces(end) and are_mirrored(end.board.width, end.marks)
  proved require is_symmetrical(end.tails) and is_symmetrical(end.pins)
  claim never panics
  claim follows_end(end, run, result) and can_be_cut(end.board, result)

  Baseline {
    half_pins: end.half_pins.map(half => Length(half + run)),
    tails: end.tails.map(tail => Length(tail - 2 * run)),
    pins: end.pins.map(pin => Length(pin + 2 * run)),
    marks: List.filled_by(end.marks.size, at => {
      Length(end.marks[at] + if at % 2 == 0 { run } else { -run })
    }),
  }
}

// A refusal is never needless: no widths at all meet the rules on a board that's refused.
pub proof fn refused_only_if_impossible(board: Board, half_pins: [Int], tails: [Int], pins: [Int]) {
  require meets_rules(board, half_pins, tails, pins)
  claim not asks_too_little(board) and board.width >= board.needed_width()

  sum_bounds(tails, tail => tail, board.least_tail(), tails[0] + 1)
  if pins.size > 0 { sum_bounds(pins, pin => pin, board.min_pin, pins[0] + 1) }
}

// A slope changes nothing at the end of a joint that's as asked, unless a tail would be too narrow.
pub proof fn slope_keeps_square_widths(board: Board, square: Board) {
  require square == Board { ..board, thickness: none, slope: none }
  require not asks_too_little(board) and board.width >= board.needed_width()
  require board.fit() == :as_asked
  claim if lay_out(square).tails.all(tail => tail >= board.least_tail()) {
    lay_out(board).half_pins == lay_out(square).half_pins
      and lay_out(board).tails == lay_out(square).tails
      and lay_out(board).pins == lay_out(square).pins
  }

  by_ratio = board.width * 1000 / (board.ratio.units + 1000)
  prove square.least_tail() == board.min_pin
  prove board.tail_count * board.least_tail() >= board.tail_count * square.least_tail()
  if board.half_pin is some(chosen) {
    prove wood(board) == wood(square) and parts(board) == parts(square)
    prove square.fit() == :as_asked
    (ours, theirs) = (board.shares_between(chosen), square.shares_between(chosen))
    if board.tail_count % 2 == 0 {
      one_is_nearest(
        ours.tails,
        theirs.tails,
        board.tail_count * (wood(board) * board.ratio.units),
        parts(board),
      )
    } else {
      one_is_nearest(
        ours.pins,
        theirs.pins,
        (board.tail_count - 1) * (wood(board) * 1000),
        parts(board),
      )
    }

    prove ours == theirs
    return
  }

  prove by_ratio <= board.width - board.tail_count * board.least_tail()
  prove if square.shares().tails >= board.tail_count * board.least_tail() {
    board.shares() == square.shares()
  }

  tails = spread(square.shares().tails, square.tail_count)
  prove lay_out(square).tails == tails
  if tails.all(tail => tail >= board.least_tail()) {
    sum_bounds(tails, tail => tail, board.least_tail(), max_length)
  }
}

fn Board.fit(self) -> Fit {
  if @half_pin is not none and @tail_count == 1 { return :as_asked }  // There's no pin to compare.
  (shared, parts) = @to_share()
  if shared * 1000 < @min_pin * parts { return :pins_widened }
  if shared * @ratio.units < @least_tail() * parts { :tails_widened } else { :as_asked }
}

// The wood that the ratio shares out, and into how many parts, of which a pin gets 1000.
fn Board.to_share(self) -> (Int, Int) {
  claim result.0 == wood(self) and result.1 == parts(self)

  chosen = @half_pin else return (@width, @tail_count * (@ratio.units + 1000))
  (@width - 2 * chosen, @tail_count * @ratio.units + (@tail_count - 1) * 1000)
}

// The width of one half-pin, of all the tails together, and of all the full pins together.
data Shares { half_pin: Length, tails: Int, pins: Int }

fn Board.shares(self) -> Shares {
  require @half_pin is none, @width >= @needed_width()
  claim 2 * result.half_pin + result.tails + result.pins == @width
  claim 2 * result.half_pin >= @min_pin
  claim result.tails >= @tail_count * @least_tail()
  claim result.pins >= (@tail_count - 1) * @min_pin
  claim if @tail_count == 1 { result.pins == 0 }
  claim if @tail_count % 2 == 0 { result.tails % 2 == 0 } else { result.pins % 2 == 0 }

  spec odd_one = (@width - @min_pin) % 2
  claim if @fit() == :pins_widened {
    result.half_pin == @least_half_pin()
      and result.pins
        == (@tail_count - 1) * @min_pin + if @tail_count % 2 == 0 { odd_one } else { 0 }
  }

  claim if @fit() == :tails_widened {
    result.tails == @tail_count * @least_tail() + if @tail_count % 2 == 1 { odd_one } else { 0 }
  }

  claim result.pins >= (@tail_count - 1) * (2 * result.half_pin - 2)
  claim result.pins <= (@tail_count - 1) * (2 * result.half_pin + 2)

  claim if @fit() == :as_asked { is_within_one(result.half_pin, @width * 500, parts(self)) }
  claim if @fit() == :as_asked {
    spreads_well(result.tails, @tail_count, @width * @ratio.units, parts(self))
  }

  claim if @fit() == :as_asked and @tail_count > 1 {
    spreads_well(result.pins, @tail_count - 1, @width * 1000, parts(self))
  }

  // The two half-pins make one pin, so there's a pin for each tail. What widened tails take comes
  // out of all the pins alike, and not just the full ones.
  by_ratio = @width * 1000 / (@ratio.units + 1000)
  least = @tail_count * @least_tail()
  all_pins = max(min(by_ratio, @width - least), @tail_count * @min_pin)
  (pin, spare) = (all_pins / @tail_count, all_pins % @tail_count)

  // Half of an odd pin is rounded up, which takes a spare sixty-fourth if there is one, and
  // otherwise one from the tails.
  (half_pin, pins) = ((pin + 1) / 2, (@tail_count - 1) * pin + max(spare - pin % 2, 0))

  // The pins give way if that's what it takes to leave every tail its least.
  fitted_half_pin = min(half_pin, @least_half_pin() + (@width - @needed_width()) / 2)
  inside = @width - 2 * fitted_half_pin
  fitted_pins = min(pins, inside - least)
  tails = inside - fitted_pins

  // Either the tails or the full pins have no middle piece, and so need an even total. If it's odd,
  // the pins take a sixty-fourth from the tails. It goes the other way if the tails have none to
  // give, or if every pin has been rounded up already.
  is_lopsided = (if @tail_count % 2 == 0 { tails } else { fitted_pins }) % 2 == 1
  can_widen_pins = tails > least and fitted_pins < (@tail_count - 1) * (pin + 1)
  moved = if not is_lopsided { 0 } else if can_widen_pins { 1 } else { -1 }

  prove if @fit() == :pins_widened { by_ratio <= @tail_count * @min_pin }
  prove if @fit() == :pins_widened { pin == @min_pin and spare == 0 }
  prove if @fit() == :tails_widened { all_pins == @width - least }

  // The rest is the proof that the ratio is kept.
  spec (divisor, pin_share, tail_share) =
    (@ratio.units + 1000, @width * 1000, @width * @ratio.units)
  spec kept = @fit() == :as_asked
  prove if kept { all_pins * divisor <= pin_share < (all_pins + 1) * divisor }

  prove if kept { pin >= @min_pin and @width - all_pins >= least }
  prove if kept { pin * parts(self) <= pin_share <= (pin + 1) * parts(self) }

  // The pins only give way here if a tail's exact width is its least, and a pin's is whole.
  spec gave_way = fitted_half_pin != half_pin or fitted_pins != pins
  prove if kept and gave_way { spare == 0 and pin % 2 == 1 and @width - all_pins == least }

  prove if kept { pin - 1 <= 2 * fitted_half_pin <= pin + 1 }

  prove if kept {
    spreads_well(tails - moved, @tail_count, tail_share, parts(self))
  } by {
    if is_lopsided and @tail_count % 2 == 0 {
      close_total_spreads_well(tails, @tail_count, tail_share, divisor)
      evened_total_spreads_well(tails, -moved, @tail_count, tail_share, parts(self))
    } else {
      close_total_spreads_well(tails - moved, @tail_count, tail_share, divisor)
    }
  }

  prove if kept and @tail_count > 1 {
    spreads_well(fitted_pins + moved, @tail_count - 1, pin_share, parts(self))
  } by {
    neighbors_spread_well(
      fitted_pins + moved,
      @tail_count - 1,
      if fitted_pins == pins { pin } else { pin - 1 },
      pin_share,
      parts(self),
    )
  }

  Shares { half_pin: fitted_half_pin, tails: tails - moved, pins: fitted_pins + moved }
}

// Shares out the wood between half-pins of a chosen width.
fn Board.shares_between(self, half_pin: Length) -> Shares {
  require @half_pin == half_pin, @width >= @needed_width()
  claim result.half_pin == half_pin and result.tails + result.pins == wood(self)
  claim result.tails >= @tail_count * @least_tail()
  claim result.pins >= (@tail_count - 1) * @min_pin
  claim if @tail_count == 1 { result.pins == 0 }
  claim if @tail_count % 2 == 0 { result.tails % 2 == 0 } else { result.pins % 2 == 0 }

  spec odd_one = (@width - @min_pin) % 2
  claim if @fit() == :pins_widened {
    result.pins == (@tail_count - 1) * @min_pin + if @tail_count % 2 == 0 { odd_one } else { 0 }
  }

  claim if @fit() == :tails_widened {
    result.tails == @tail_count * @least_tail() + if @tail_count % 2 == 1 { odd_one } else { 0 }
  }

  spec pin_share = wood(self) * 1000
  spec tail_share = wood(self) * @ratio.units
  claim if @fit() == :as_asked {
    spreads_well(result.tails, @tail_count, tail_share, parts(self))
  }

  claim if @fit() == :as_asked and @tail_count > 1 {
    spreads_well(result.pins, @tail_count - 1, pin_share, parts(self))
  }

  claim if @fit() == :as_asked and pin_share % parts(self) == 0 and tail_share % parts(self) == 0 {
    result.tails == @tail_count * (tail_share / parts(self))
      and result.pins == (@tail_count - 1) * (pin_share / parts(self))
  }

  // The slope has no part in this.
  claim if @fit() == :as_asked {
    if @tail_count % 2 == 0 {
      is_nearest_even(result.tails, @tail_count * tail_share, parts(self))
    } else {
      is_nearest_even(result.pins, (@tail_count - 1) * pin_share, parts(self))
    }
  }

  (inside, divisor) = @to_share()
  (least_tails, least_pins) = (@tail_count * @least_tail(), (@tail_count - 1) * @min_pin)
  (exact_tails, exact_pins) =
    (@tail_count * (inside * @ratio.units), (@tail_count - 1) * (inside * 1000))

  // The fit says which of the two totals, if either, the ratio would put under its least.
  prove exact_tails + exact_pins == inside * divisor
  prove if @fit() == :pins_widened { exact_pins <= least_pins * divisor }
  prove if @fit() == :tails_widened { exact_tails <= least_tails * divisor }
  prove if @fit() == :as_asked { exact_pins >= least_pins * divisor }
  prove if @fit() == :as_asked { exact_tails >= least_tails * divisor }

  // Either the tails or the full pins have no middle piece, and so need an even total. The others
  // get the rest, since their middle piece can take an odd sixty-fourth.
  tails = if @tail_count % 2 == 0 {
    even_share(exact_tails, divisor, least_tails, inside - least_pins)
  } else {
    inside - even_share(exact_pins, divisor, least_pins, inside - least_tails)
  }

  pins = inside - tails

  // The rest is the proof that the ratio is kept.
  spec kept = @fit() == :as_asked
  prove if kept {
    is_within_one(tails, exact_tails, divisor) and is_within_one(pins, exact_pins, divisor)
  }

  prove if kept and @tail_count > 1 { spreads_well(pins, @tail_count - 1, pin_share, divisor) } by {
    near_total_spreads_well(pins, @tail_count - 1, pin_share, divisor)
  }

  prove if kept and pin_share % divisor == 0 and tail_share % divisor == 0 {
    tails == @tail_count * (tail_share / divisor)
      and pins == (@tail_count - 1) * (pin_share / divisor)
  } by {
    prove @tail_count * (tail_share / divisor) + (@tail_count - 1) * (pin_share / divisor) == inside
    if @tail_count % 2 == 0 {
      whole_pairs_are_kept(tails, @tail_count, tail_share, divisor)
    } else {
      whole_pairs_are_kept(pins, @tail_count - 1, pin_share, divisor)
    }
  }

  Shares { half_pin, tails, pins }
}

// The even number from `least` to `most` that's nearest to `exact / divisor`. A tie goes down.
fn even_share(exact: Int, divisor: Int, least: Int, most: Int) -> Int {
  require exact >= 0, divisor > 0, 0 <= least <= most, least % 2 == 0
  claim result % 2 == 0 and least <= result <= most
  claim if exact <= least * divisor { result == least }
  claim if exact >= most * divisor { result == most - most % 2 }
  claim if least * divisor <= exact <= most * divisor { is_nearest_even(result, exact, divisor) }

  pairs = (exact + divisor - 1) / (2 * divisor)
  2 * pairs.clamp(least / 2, most / 2)
}

// Divides `total` into `count` widths that differ by at most one. The wider ones go in pairs at the
// two ends, and an odd one in the middle, so that the joint looks the same from either edge.
fn spread(total: Int, count: Int) -> List<Length> {
  require 0 <= count <= total <= max_length, count > 0 or total == 0
  claim result.size == count and result.sum() == total
  claim every width in result { total / count <= width <= total.ceil_div(count) }
  claim every width in result {
    every other in result { width - other <= 1 }
  }

  claim if count % 2 == 1 or total % 2 == 0 { is_symmetrical(result) }
  claim if count % 2 == 1 and total % count == 1 {
    every i, width in result {
      width == total / count + if 2 * i + 1 == count { 1 } else { 0 }
    }
  }

  if count == 0 { return [] }
  (narrow, extra) = (total / count, total % count)
  if extra == 0 { return List<Length>.filled(count, narrow) }

  end = List<Length>.filled(extra / 2, narrow + 1)
  middle = List<Length>.filled(extra % 2, narrow + 1)
  left = List<Length>.filled((count - extra) / 2, narrow)
  right = List<Length>.filled(count - extra - left.size, narrow)
  end + left + middle + right + end
}

fn marks_between(half_pin: Length, tails: [Length], pins: [Length]) -> List<Length> {
  require tails.size == pins.size + 1
  proved require half_pin + tails.sum() + pins.sum() <= max_length
  claim result.size == 2 * tails.size and result[0] == half_pin
  claim result[result.size - 1] == half_pin + tails.sum() + pins.sum()
  claim every i, tail in tails { result[2 * i + 1] - result[2 * i] == tail }
  claim every i, pin in pins { result[2 * i + 2] - result[2 * i + 1] == pin }

  var marks: List<Length> = [half_pin, half_pin + tails[0]]
  for at, pin in pins {
    invariant marks.size == 2 * at + 2 and marks[0] == half_pin
    invariant marks[2 * at + 1] == half_pin + tails[..at + 1].sum() + pins[..at].sum()

    tail_start = marks[2 * at + 1] + pin
    marks.extend([tail_start, tail_start + tails[at + 1]])
  }

  marks
}

// ## Advice for a board that's too narrow

// These are in the order that a refusal suggests them.
pub type Remedy = fewer_tails | narrower_half_pins | smaller_pin | squarer_slope

// Whether that change alone can get a layout for a board that's too narrow.
pub fn Board.fits_with(self, remedy: Remedy) -> Bool {
  changed = @with_most_of(remedy)
  changed.width >= changed.needed_width()
}

// Takes a remedy as far as it's allowed to go. A board gains no `half_pin` or slope that it lacks.
fn Board.with_most_of(self, remedy: Remedy) -> Board {
  match remedy {
    :fewer_tails => Board { ..self, tail_count: 1 }
    :narrower_half_pins => Board { ..self, half_pin: @half_pin.map(_ => @least_half_pin()) }
    :smaller_pin => Board { ..self, min_pin: 1 }
    :squarer_slope => Board { ..self, slope: @slope.map(_ => Slope(20)) }
  }
}

// Whether `changed` is what a maker might send after taking that advice, and changing nothing else.
spec fn takes_advice(board: Board, remedy: Remedy, changed: Board) -> Bool {
  Board { tail_count, half_pin, min_pin, slope, .. } = changed
  match remedy {
    :fewer_tails => tail_count < board.tail_count and changed == Board { ..board, tail_count }
    :narrower_half_pins => half_pin is some(now)
      and board.half_pin is some(was)
      and now < was
      and changed == Board { ..board, half_pin }
    :smaller_pin => min_pin < board.min_pin and changed == Board { ..board, min_pin }
    :squarer_slope => slope is some(now)
      and board.slope is some(was)
      and now > was
      and changed == Board { ..board, slope }
  }
}

// `lay_out` claims to succeed for exactly these boards.
spec fn can_be_laid_out(board: Board) -> Bool {
  not asks_too_little(board) and board.width >= board.needed_width()
}

pub proof fn advice_gets_a_layout(board: Board, remedy: Remedy) {
  require not asks_too_little(board) and board.width < board.needed_width()
  require board.fits_with(remedy)
  claim takes_advice(board, remedy, board.with_most_of(remedy))
  claim can_be_laid_out(board.with_most_of(remedy))
}

pub proof fn no_advice_is_missed(board: Board, remedy: Remedy, changed: Board) {
  require takes_advice(board, remedy, changed) and can_be_laid_out(changed)
  claim board.fits_with(remedy)
}
