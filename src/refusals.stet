// Tells a member why their board has no layout, and what would help.
import error
import ./layout { Board, HalfPinTooSmall, Layout, Remedy, TooNarrow }

pub fn lay_out_or_refuse(board: Board) -> Layout {
  layout.lay_out(board) catch e {
    match e {
      TooNarrow(refusal) =>
        fail error.new(422, "{reason(board, refusal.needed)} {advice(board)}", code: "too_narrow")
      HalfPinTooSmall(refusal) => fail error.new(
        422,
        "A half-pin needs half of the minimum of {board.min_pin}/64 in, so it has to be at least {refusal.least}/64 in. Use wider half-pins or a smaller pin.",
        code: "half_pin_too_small",
      )
    }
  }
}

fn reason(board: Board, needed: Int) -> error.Sentence {
  if board.half_pin is some(half_pin) {
    if board.slope is not none {
      return "Between half-pins of {half_pin}/64 in, every piece needs the minimum of {board.min_pin}/64 in, even where the slope narrows the tails. That takes a board of at least {needed}/64 in, and this one is {board.width}/64 in."
    }

    return "Between half-pins of {half_pin}/64 in, every piece needs the minimum of {board.min_pin}/64 in. That takes a board of at least {needed}/64 in, and this one is {board.width}/64 in."
  }

  if board.slope is not none {
    return "The slope narrows the tails, which still need the minimum of {board.min_pin}/64 in at the baseline. That takes a board of at least {needed}/64 in, and this one is {board.width}/64 in."
  }

  if board.tail_count == 1 {
    return "A tail needs the minimum of {board.min_pin}/64 in too, and each half-pin half of it. That takes a board of at least {needed}/64 in, and this one is {board.width}/64 in."
  }

  "Tails need the minimum of {board.min_pin}/64 in too, like the full pins, and each half-pin half of it. With {board.tail_count} tails that takes a board of at least {needed}/64 in, and this one is {board.width}/64 in."
}

fn advice(board: Board) -> error.Sentence {
  match Remedy.all.filter(remedy => board.fits_with(remedy)).map(remedy => wording(remedy)) {
    [] => "Use a wider board."
    [a] => "Use {a}."
    [a, b] => "Use {a} or {b}."
    [a, b, c] => "Use {a}, {b}, or {c}."
    [a, b, c, d] => "Use {a}, {b}, {c}, or {d}."
    else => panic("there are only four remedies")
  }
}

table wording(remedy: Remedy) -> Literal {
  :fewer_tails        => "fewer tails"
  :narrower_half_pins => "narrower half-pins"
  :smaller_pin        => "a smaller pin"
  :squarer_slope      => "a slope that's nearer to square"
}
