// Shares a board out among its half-pins, its tails and its full pins.
part of layout

// The ratio gives a tail `ratio.units` parts of the wood, and a full pin this many.
const pin_parts = thousandths_in_one

fn Board.fit(self) -> Fit {
  if @half_pin is not none and @tail_count == 1 { return :as_asked }  // There's no pin to compare.
  (shared, parts) = @to_share()
  if shared * pin_parts < @min_pin * parts { return :pins_widened }
  if shared * @ratio.units < @least_tail() * parts { :tails_widened } else { :as_asked }
}

// The wood that the ratio shares out, and into how many parts, of which a pin gets `pin_parts`.
fn Board.to_share(self) -> (Int, Int) {
  claim result.0 == wood(self) and result.1 == parts(self)

  chosen = @half_pin else return (@width, @tail_count * (@ratio.units + pin_parts))
  (@width - 2 * chosen, @tail_count * @ratio.units + (@tail_count - 1) * pin_parts)
}

// The width of one half-pin, of all the tails together, and of all the full pins together.
data Shares { half_pin: Length, tails: Int, pins: Int }

fn Board.shares(self) -> Shares {
  require @half_pin is none, @width >= @needed_width()
  claim 2 * result.half_pin + result.tails + result.pins == @width
  claim 2 * result.half_pin >= @min_pin
  claim result.tails >= @tail_count * @least_tail()
  claim result.pins >= (@tail_count - 1) * @min_pin
  claim if @tail_count == 1 { result.pins == 0 }
  claim if @tail_count % 2 == 0 { result.tails % 2 == 0 } else { result.pins % 2 == 0 }

  claim if @fit() == :pins_widened {
    result.half_pin == @least_half_pin()
      and result.pins
        == (@tail_count - 1) * @min_pin + if @tail_count % 2 == 0 { odd_one(self) } else { 0 }
  }

  claim if @fit() == :tails_widened {
    result.tails
      == @tail_count * @least_tail() + if @tail_count % 2 == 1 { odd_one(self) } else { 0 }
  }

  claim result.pins >= (@tail_count - 1) * (2 * result.half_pin - 2)
  claim result.pins <= (@tail_count - 1) * (2 * result.half_pin + 2)

  claim if @fit() == :as_asked {
    is_within_one(result.half_pin, half_pin_share(self), parts(self))
  }

  claim if @fit() == :as_asked {
    spreads_well(result.tails, @tail_count, tail_share(self), parts(self))
  }

  claim if @fit() == :as_asked and @tail_count > 1 {
    spreads_well(result.pins, @tail_count - 1, pin_share(self), parts(self))
  }

  // The two half-pins make one pin, so there's a pin for each tail. What widened tails take comes
  // out of all the pins alike, and not just the full ones.
  by_ratio = @width * pin_parts / (@ratio.units + pin_parts)
  least = @tail_count * @least_tail()
  all_pins = max(min(by_ratio, @width - least), @tail_count * @min_pin)
  (pin, spare) = (all_pins / @tail_count, all_pins % @tail_count)

  // Half of an odd pin is rounded up, which takes a spare sixty-fourth if there is one, and
  // otherwise one from the tails.
  (half_pin, pins) = ((pin + 1) / 2, (@tail_count - 1) * pin + max(spare - pin % 2, 0))

  // The pins give way if that's what it takes to leave every tail its least.
  fitted_half_pin = min(half_pin, @least_half_pin() + (@width - @needed_width()) / 2)
  inside = @width - 2 * fitted_half_pin
  fitted_pins = min(pins, inside - least)
  tails = inside - fitted_pins

  // Either the tails or the full pins have no middle piece, and so need an even total. If it's odd,
  // the pins take a sixty-fourth from the tails. It goes the other way if the tails have none to
  // give, or if every pin has been rounded up already.
  is_lopsided = (if @tail_count % 2 == 0 { tails } else { fitted_pins }) % 2 == 1
  can_widen_pins = tails > least and fitted_pins < (@tail_count - 1) * (pin + 1)
  moved = if not is_lopsided { 0 } else if can_widen_pins { 1 } else { -1 }

  prove if @fit() == :pins_widened { by_ratio <= @tail_count * @min_pin }
  prove if @fit() == :pins_widened { pin == @min_pin and spare == 0 }
  prove if @fit() == :tails_widened { all_pins == @width - least }

  // The rest is the proof that the ratio is kept.
  spec divisor = @ratio.units + pin_parts
  spec kept = @fit() == :as_asked
  prove if kept {
    all_pins * divisor <= pin_share(self) < (all_pins + 1) * divisor
  }

  prove if kept { pin >= @min_pin and @width - all_pins >= least }
  prove if kept {
    pin * parts(self) <= pin_share(self) <= (pin + 1) * parts(self)
  }

  // The pins only give way here if a tail's exact width is its least, and a pin's is whole.
  spec gave_way = fitted_half_pin != half_pin or fitted_pins != pins
  prove if kept and gave_way { spare == 0 and pin % 2 == 1 and @width - all_pins == least }

  prove if kept { pin - 1 <= 2 * fitted_half_pin <= pin + 1 }

  prove if kept {
    spreads_well(tails - moved, @tail_count, tail_share(self), parts(self))
  } by {
    if is_lopsided and @tail_count % 2 == 0 {
      close_total_spreads_well(tails, @tail_count, tail_share(self), divisor)
      evened_total_spreads_well(tails, -moved, @tail_count, tail_share(self), parts(self))
    } else {
      close_total_spreads_well(tails - moved, @tail_count, tail_share(self), divisor)
    }
  }

  prove if kept and @tail_count > 1 {
    spreads_well(fitted_pins + moved, @tail_count - 1, pin_share(self), parts(self))
  } by {
    neighbors_spread_well(
      fitted_pins + moved,
      @tail_count - 1,
      if fitted_pins == pins { pin } else { pin - 1 },
      pin_share(self),
      parts(self),
    )
  }

  Shares { half_pin: fitted_half_pin, tails: tails - moved, pins: fitted_pins + moved }
}

// Shares out the wood between half-pins of a chosen width.
fn Board.shares_between(self, half_pin: Length) -> Shares {
  require @half_pin == half_pin, @width >= @needed_width()
  claim result.half_pin == half_pin and result.tails + result.pins == wood(self)
  claim result.tails >= @tail_count * @least_tail()
  claim result.pins >= (@tail_count - 1) * @min_pin
  claim if @tail_count == 1 { result.pins == 0 }
  claim if @tail_count % 2 == 0 { result.tails % 2 == 0 } else { result.pins % 2 == 0 }

  claim if @fit() == :pins_widened {
    result.pins
      == (@tail_count - 1) * @min_pin + if @tail_count % 2 == 0 { odd_one(self) } else { 0 }
  }

  claim if @fit() == :tails_widened {
    result.tails
      == @tail_count * @least_tail() + if @tail_count % 2 == 1 { odd_one(self) } else { 0 }
  }

  claim if @fit() == :as_asked {
    spreads_well(result.tails, @tail_count, tail_share(self), parts(self))
  }

  claim if @fit() == :as_asked and @tail_count > 1 {
    spreads_well(result.pins, @tail_count - 1, pin_share(self), parts(self))
  }

  claim if @fit() == :as_asked
      and pin_share(self) % parts(self) == 0
      and tail_share(self) % parts(self) == 0 {
    result.tails == @tail_count * (tail_share(self) / parts(self))
      and result.pins == (@tail_count - 1) * (pin_share(self) / parts(self))
  }

  // The slope has no part in this.
  claim if @fit() == :as_asked {
    if @tail_count % 2 == 0 {
      is_nearest_even(result.tails, @tail_count * tail_share(self), parts(self))
    } else {
      is_nearest_even(result.pins, (@tail_count - 1) * pin_share(self), parts(self))
    }
  }

  (inside, divisor) = @to_share()
  (least_tails, least_pins) = (@tail_count * @least_tail(), (@tail_count - 1) * @min_pin)
  (exact_tails, exact_pins) =
    (@tail_count * (inside * @ratio.units), (@tail_count - 1) * (inside * pin_parts))

  // The fit says which of the two totals, if either, the ratio would put under its least.
  prove exact_tails + exact_pins == inside * divisor
  prove if @fit() == :pins_widened { exact_pins <= least_pins * divisor }
  prove if @fit() == :tails_widened { exact_tails <= least_tails * divisor }
  prove if @fit() == :as_asked { exact_pins >= least_pins * divisor }
  prove if @fit() == :as_asked { exact_tails >= least_tails * divisor }

  // Either the tails or the full pins have no middle piece, and so need an even total. The others
  // get the rest, since their middle piece can take an odd sixty-fourth.
  tails = if @tail_count % 2 == 0 {
    even_share(exact_tails, divisor, least_tails, inside - least_pins)
  } else {
    inside - even_share(exact_pins, divisor, least_pins, inside - least_tails)
  }

  pins = inside - tails

  // The rest is the proof that the ratio is kept.
  spec kept = @fit() == :as_asked
  prove if kept {
    is_within_one(tails, exact_tails, divisor) and is_within_one(pins, exact_pins, divisor)
  }

  prove if kept and @tail_count > 1 {
    spreads_well(pins, @tail_count - 1, pin_share(self), divisor)
  } by {
    near_total_spreads_well(pins, @tail_count - 1, pin_share(self), divisor)
  }

  prove if kept and pin_share(self) % divisor == 0 and tail_share(self) % divisor == 0 {
    tails == @tail_count * (tail_share(self) / divisor)
      and pins == (@tail_count - 1) * (pin_share(self) / divisor)
  } by {
    prove @tail_count * (tail_share(self) / divisor)
        + (@tail_count - 1) * (pin_share(self) / divisor)
      == inside
    if @tail_count % 2 == 0 {
      whole_pairs_are_kept(tails, @tail_count, tail_share(self), divisor)
    } else {
      whole_pairs_are_kept(pins, @tail_count - 1, pin_share(self), divisor)
    }
  }

  Shares { half_pin, tails, pins }
}

// The even number from `least` to `most` that's nearest to `exact / divisor`. A tie goes down.
fn even_share(exact: Int, divisor: Int, least: Int, most: Int) -> Int {
  require exact >= 0, divisor > 0, 0 <= least <= most, least % 2 == 0
  claim result % 2 == 0 and least <= result <= most
  claim if exact <= least * divisor { result == least }
  claim if exact >= most * divisor { result == most - most % 2 }
  claim if least * divisor <= exact <= most * divisor { is_nearest_even(result, exact, divisor) }

  pairs = (exact + divisor - 1) / (2 * divisor)
  2 * pairs.clamp(least / 2, most / 2)
}
