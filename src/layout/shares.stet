// Shares a board out among its half-pins, its tails and its full pins.
part of layout

// The ratio gives a tail `ratio.units` parts of the wood, and a full pin this many.
const pin_parts = thousandths_in_one

// The wood that the ratio shares out, and into how many parts.
fn Board.to_share(self) -> (Int, Int) {
  claim result.0 == wood(self) and result.1 == parts(self)

  chosen = @half_pin else return (@width, @tail_count * (@ratio.units + pin_parts))
  (@width - 2 * chosen, @tail_count * @ratio.units + (@tail_count - 1) * pin_parts)
}

fn Board.fit(self) -> Fit {
  claim if can_be_laid_out(self) { is_true_fit(self, result) }

  proof one_kind_has_room(self)
  if @half_pin is not none and @tail_count == 1 { return :as_asked }  // There's no pin to compare.
  (shared, parts) = @to_share()
  if shared * pin_parts < @min_pin * parts { return :pins_widened }
  if shared * @ratio.units < @least_tail() * parts { :tails_widened } else { :as_asked }
}

// The width of one half-pin, of all the tails together, and of all the full pins together.
data Shares { half_pin: Length, tails: Int, pins: Int }

// There are two ways to share. A half-pin that wasn't chosen has to stay near half of a full pin,
// so the first way settles on a pin's width, and then makes room for the tails. Chosen half-pins
// leave just two totals, so the second way rounds one of them to the nearest. The two round some
// boards differently, so using either for both jobs would change members' layouts.
fn Board.shares(self) -> Shares {
  proved require can_be_laid_out(self)
  claim are_right_shares(self, result)

  proof both_ways_share_rightly(self)
  if @half_pin is some(chosen) { @shares_between(chosen) } else { @shares_of_whole_board() }
}

// Whether the tails have a middle piece, which can take an odd sixty-fourth. If not, the full pins
// do. The kind without one comes in pairs, so a symmetrical joint needs its total to be even.
fn Board.has_middle_tail(self) -> Bool { @tail_count % 2 == 1 }

fn Board.least_for_tails(self) -> Int { @tail_count * @least_tail() }

// ## When the ratio sets the half-pins too

fn Board.shares_of_whole_board(self) -> Shares {
  all_pins = @wood_for_all_pins()
  rough = @rough_shares(all_pins)
  with_room = @make_room_for_tails(rough)
  @make_symmetrical(with_room, pin: all_pins / @tail_count)
}

// The two half-pins make one pin, so there's a pin for each tail. What widened tails take comes out
// of all the pins alike, and not just the full ones.
fn Board.wood_for_all_pins(self) -> Int {
  by_ratio = @width * pin_parts / (@ratio.units + pin_parts)
  max(min(by_ratio, @width - @least_for_tails()), @tail_count * @min_pin)
}

// Halves one of the pins for the edges. Half of an odd pin is rounded up, which takes a spare
// sixty-fourth if there is one, and otherwise one from the tails.
fn Board.rough_shares(self, all_pins: Int) -> Shares {
  (pin, spare) = (all_pins / @tail_count, all_pins % @tail_count)
  half_pin = (pin + 1) / 2
  pins = (@tail_count - 1) * pin + max(spare - pin % 2, 0)
  Shares { half_pin, tails: @width - 2 * half_pin - pins, pins }
}

// If the tails couldn't spare that sixty-fourth, the full pins give it back. A single tail has
// none, so there the half-pins are rounded down instead.
fn Board.make_room_for_tails(self, shares: Shares) -> Shares {
  if shares.tails >= @least_for_tails() { return shares }
  if @tail_count > 1 { return shares.with_wider_tails() }
  Shares { ..shares, half_pin: shares.half_pin - 1, tails: shares.tails + 2 }
}

// If the kind that comes in pairs has an odd total, the pins take a sixty-fourth from the tails. It
// goes the other way if the tails have none to give, or if every full pin is over `pin` already.
fn Board.make_symmetrical(self, shares: Shares, pin: Int) -> Shares {
  paired = if @has_middle_tail() { shares.pins } else { shares.tails }
  if paired % 2 == 0 { return shares }

  can_widen_pins = shares.tails > @least_for_tails() and shares.pins < (@tail_count - 1) * (pin + 1)
  if can_widen_pins { shares.with_wider_pins() } else { shares.with_wider_tails() }
}

// Each of these moves one sixty-fourth between the two totals.
fn Shares.with_wider_tails(self) -> Shares { Shares { ..self, tails: @tails + 1, pins: @pins - 1 } }
fn Shares.with_wider_pins(self) -> Shares { Shares { ..self, tails: @tails - 1, pins: @pins + 1 } }

// ## Between half-pins of a chosen width

// The kind that comes in pairs gets the even total that's nearest to the ratio's, and the other
// kind gets the rest.
fn Board.shares_between(self, half_pin: Length) -> Shares {
  (inside, parts) = @to_share()
  (least_tails, least_pins) = (@least_for_tails(), (@tail_count - 1) * @min_pin)
  tails = if @has_middle_tail() {
    exact_pins = (@tail_count - 1) * (inside * pin_parts)
    inside - even_share(exact_pins, parts, least_pins, inside - least_tails)
  } else {
    exact_tails = @tail_count * (inside * @ratio.units)
    even_share(exact_tails, parts, least_tails, inside - least_pins)
  }

  Shares { half_pin, tails, pins: inside - tails }
}

// The even number from `least` to `most` that's nearest to `exact / divisor`. A tie goes down.
fn even_share(exact: Int, divisor: Int, least: Int, most: Int) -> Int {
  require exact >= 0, divisor > 0, 0 <= least <= most, least % 2 == 0
  claim result % 2 == 0 and least <= result <= most
  claim if exact <= least * divisor { result == least }
  claim if exact >= most * divisor { result == most - most % 2 }
  claim if least * divisor <= exact <= most * divisor { is_nearest_even(result, exact, divisor) }

  pairs = (exact + divisor - 1) / (2 * divisor)
  2 * pairs.clamp(least / 2, most / 2)
}
