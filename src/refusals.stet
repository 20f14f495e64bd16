// Tells a member why their board has no layout, and what would help.
import error { Sentence }
import ./layout { Board, HalfPinTooSmall, Layout, Remedy, TooNarrow }

pub fn lay_out_or_refuse(board: Board) -> Layout {
  layout.lay_out(board) catch e {
    match e {
      TooNarrow(refusal) =>
        fail error.new(422, "{reason(board, refusal.needed)} {advice(board)}", code: "too_narrow")
      HalfPinTooSmall(refusal) => fail error.new(
        422,
        "A half-pin needs half of the minimum of {board.min_pin}/64 in, so it has to be at least {refusal.least}/64 in. Use wider half-pins or a smaller pin.",
        code: "half_pin_too_small",
      )
    }
  }
}

fn reason(board: Board, needed: Int) -> Sentence {
  is_plain = board.half_pin is none and board.slope is none
  that: Sentence = if is_plain and board.tail_count > 1 {
    "With {board.tail_count} tails that"
  } else {
    "That"
  }

  "{what_needs_room(board)} {that} takes a board of at least {needed}/64 in, and this one is {board.width}/64 in."
}

fn what_needs_room(board: Board) -> Sentence {
  minimum: Sentence = "the minimum of {board.min_pin}/64 in"
  match (board.half_pin, board.slope) {
    (some(half_pin), some(_)) => "Between half-pins of {half_pin}/64 in, every piece needs {minimum}, even where the slope narrows the tails."
    (some(half_pin), none) => "Between half-pins of {half_pin}/64 in, every piece needs {minimum}."
    (none, some(_)) => "The slope narrows the tails, which still need {minimum} at the baseline."
    (none, none) if board.tail_count == 1 =>
      "A tail needs {minimum} too, and each half-pin half of it."
    (none, none) => "Tails need {minimum} too, like the full pins, and each half-pin half of it."
  }
}

fn advice(board: Board) -> Sentence {
  changes = Remedy.all.filter(remedy => board.fits_with(remedy)).map(remedy => wording(remedy))
  if changes.is_empty() { "Use a wider board." } else { "Use {one_of(changes)}." }
}

// Writes "a", "a or b", or "a, b, or c".
fn one_of(choices: [Literal]) -> Sentence {
  require not choices.is_empty()

  before_last: Literal = if choices.size == 2 { " or " } else { ", or " }
  var listed: Sentence = "{choices[0]}"
  for at in 1..choices.size {
    separator: Literal = if at == choices.size - 1 { before_last } else { ", " }
    listed = "{listed}{separator}{choices[at]}"
  }

  listed
}

table wording(remedy: Remedy) -> Literal {
  :fewer_tails        => "fewer tails"
  :narrower_half_pins => "narrower half-pins"
  :smaller_pin        => "a smaller pin"
  :squarer_slope      => "a slope that's nearer to square"
}
