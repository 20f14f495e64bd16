// Finds the changes that would help a board that's too narrow.
part of layout

// These are in the order that a refusal suggests them.
pub type Remedy = fewer_tails | narrower_half_pins | smaller_pin | squarer_slope

// Whether that change alone can get a layout for a board that's too narrow.
pub fn Board.fits_with(self, remedy: Remedy) -> Bool {
  changed = @with_most_of(remedy)
  changed.width >= changed.needed_width()
}

// Takes a remedy as far as it's allowed to go. A board gains no `half_pin` or slope that it lacks.
fn Board.with_most_of(self, remedy: Remedy) -> Board {
  match remedy {
    :fewer_tails => Board { ..self, tail_count: 1 }
    :narrower_half_pins => Board { ..self, half_pin: @half_pin.map(_ => @least_half_pin()) }
    :smaller_pin => Board { ..self, min_pin: 1 }
    :squarer_slope => Board { ..self, slope: @slope.map(_ => Slope(20)) }
  }
}

// Whether `changed` is what a maker might send after taking that advice, and changing nothing else.
spec fn takes_advice(board: Board, remedy: Remedy, changed: Board) -> Bool {
  Board { tail_count, half_pin, min_pin, slope, .. } = changed
  match remedy {
    :fewer_tails => tail_count < board.tail_count and changed == Board { ..board, tail_count }
    :narrower_half_pins => half_pin is some(now)
      and board.half_pin is some(was)
      and now < was
      and changed == Board { ..board, half_pin }
    :smaller_pin => min_pin < board.min_pin and changed == Board { ..board, min_pin }
    :squarer_slope => slope is some(now)
      and board.slope is some(was)
      and now > was
      and changed == Board { ..board, slope }
  }
}

pub proof fn advice_gets_a_layout(board: Board, remedy: Remedy) {
  require not can_be_laid_out(board) and not asks_too_little(board)
  require board.fits_with(remedy)
  claim takes_advice(board, remedy, board.with_most_of(remedy))
  claim can_be_laid_out(board.with_most_of(remedy))
}

pub proof fn no_advice_is_missed(board: Board, remedy: Remedy, changed: Board) {
  require takes_advice(board, remedy, changed) and can_be_laid_out(changed)
  claim board.fits_with(remedy)
}
