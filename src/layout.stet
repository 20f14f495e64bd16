// Lays out a dovetail joint. Every length is a whole number of sixty-fourths of an inch.
//
// From the left edge, a joint is a half-pin, then tails with a full pin between each two, and then
// another half-pin.

// These limits are far beyond any furniture, and only keep a request's size in check.
const max_length = 100 * 12 * 64
const max_tails = 1000

pub type Length = Int where 1 <= it <= max_length
pub type TailCount = Int where 1 <= it <= max_tails
pub type Ratio = Decimal(3) where 0.001 <= it <= 1000

// What a member asks for. `ratio` is a tail's width divided by a full pin's.
pub data Board { width: Length, tail_count: TailCount, ratio: Ratio, min_pin: Length }

// The rules of SPEC.md, for any widths that someone might propose.
pub spec fn meets_rules(board: Board, half_pins: [Int], tails: [Int], pins: [Int]) -> Bool {
  half_pins.size == 2
    and tails.size == board.tail_count
    and pins.size == board.tail_count - 1
    and half_pins[0] + tails.sum() + pins.sum() + half_pins[1] == board.width
    and half_pins[0] == half_pins[1]
    and half_pins[0] >= 1
    and every tail in tails {
      tail >= 1 and every other in tails { tail - other <= 1 }
    }
    and every pin in pins {
      pin >= board.min_pin and every other in pins { pin - other <= 1 }
    }
}

// Each list runs from left to right. `pins` has the full pins.
pub data Layout { board: Board, half_pins: List<Length>, tails: List<Length>, pins: List<Length> }

pub data TooNarrow { needed: Int }

// The narrowest board that has room for the full pins, and a sixty-fourth for each other piece.
fn Board.needed_width(self) -> Int { (@tail_count - 1) * @min_pin + @tail_count + 2 }

pub fn lay_out(board: Board) -> Layout {
  claim fails == (board.width < board.needed_width())
  claim if succeeds {
    result.board == board and meets_rules(board, result.half_pins, result.tails, result.pins)
  }

  needed = board.needed_width()
  if board.width < needed { fail TooNarrow { needed } }

  shares = board.shares()
  Layout {
    board,
    half_pins: [shares.half_pin, shares.half_pin],
    tails: spread(shares.tails, board.tail_count),
    pins: spread(shares.pins, board.tail_count - 1),
  }
}

// A refusal is never needless: no widths at all meet the rules on a board that's refused.
pub proof fn refused_only_if_impossible(board: Board, half_pins: [Int], tails: [Int], pins: [Int]) {
  require meets_rules(board, half_pins, tails, pins)
  claim board.width >= board.needed_width()

  sum_bounds(tails, tail => tail, 1, tails[0] + 1)
  if pins.size > 0 { sum_bounds(pins, pin => pin, board.min_pin, pins[0] + 1) }
}

// The width of one half-pin, of all the tails together, and of all the full pins together.
data Shares { half_pin: Length, tails: Int, pins: Int }

fn Board.shares(self) -> Shares {
  require @width >= @needed_width()
  claim 2 * result.half_pin + result.tails + result.pins == @width
  claim result.tails >= @tail_count
  claim result.pins >= (@tail_count - 1) * @min_pin
  claim if @tail_count == 1 { result.pins == 0 }

  // The two half-pins make one pin, so there's a pin for each tail. A pin takes 1000 of the parts.
  parts = @ratio.units + 1000
  pin_count = @tail_count - 1
  pin = max(@width * 1000 / (@tail_count * parts), @least_pin())
  ideal_tails = (2 * @width * @ratio.units + parts) / (2 * parts)

  // Each `min` leaves every tail a sixty-fourth, and only matters on a board that's nearly too
  // narrow.
  half_pin = min((pin + 1) / 2, 1 + (@width - @needed_width()) / 2)
  inside = @width - 2 * half_pin
  pins = (inside - ideal_tails).clamp(pin_count * pin, pin_count * (pin + 1))
  fitted_pins = min(pins, inside - @tail_count)
  Shares { half_pin, tails: inside - fitted_pins, pins: fitted_pins }
}

// A joint with one tail has no full pin for the minimum to apply to.
fn Board.least_pin(self) -> Length {
  if @tail_count == 1 { 1 } else { @min_pin }
}

// Divides `total` into `count` widths that differ by at most one. The wider ones go in pairs at the
// two ends, and an odd one in the middle, so that the joint looks the same from either edge.
fn spread(total: Int, count: Int) -> List<Length> {
  require 0 <= count <= total <= max_length, count > 0 or total == 0
  claim result.size == count and result.sum() == total
  claim every width in result { total / count <= width <= total.ceil_div(count) }

  if count == 0 { return [] }
  (narrow, extra) = (total / count, total % count)
  if extra == 0 { return List<Length>.filled(count, narrow) }

  end = List<Length>.filled(extra / 2, narrow + 1)
  middle = List<Length>.filled(extra % 2, narrow + 1)
  left = List<Length>.filled((count - extra) / 2, narrow)
  right = List<Length>.filled(count - extra - left.size, narrow)
  end + left + middle + right + end
}
