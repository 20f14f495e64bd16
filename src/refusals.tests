fn has_layout(board: Board) -> Bool {
  _ = layout.lay_out(board) catch _ { return false }
  true
}

// Tries every value that a maker could change each number to, and names the changes that worked.
fn changes_that_work(board: Board) -> List<Text> {
  var changes = List<Text>()
  for tail_count in 1..board.tail_count {
    if has_layout(Board { ..board, tail_count }) { changes.push_unique("fewer tails") }
  }

  for half_pin in 1..(board.half_pin else 1) {
    if has_layout(Board { ..board, half_pin }) { changes.push_unique("narrower half-pins") }
  }

  for min_pin in 1..board.min_pin {
    if has_layout(Board { ..board, min_pin }) { changes.push_unique("a smaller pin") }
  }

  for whole in 2..=20 {
    slope = layout.Slope(whole)
    if board.slope is some(asked) and slope > asked and has_layout(Board { ..board, slope }) {
      changes.push_unique("a slope that's nearer to square")
    }
  }

  changes
}

fn changes_suggested(message: Str) -> List<Text> {
  advice = message.cut_text(". Use ").1 else panic("it has no advice")
  advice.trim_suffix(".")
    .replace(", or ", ", ")
    .replace(" or ", ", ")
    .split_text(", ")
    .map(it => copy it)
}

type Few = Int where 1 <= it <= 5
type Small = Int where 1 <= it <= 24

test "a refusal suggests exactly the changes that can each get a layout" (
  tail_count: Few,
  min_pin: Small,
  half_pin: Small?,
  sloping: (Small, layout.Slope)?,
) {
  (thickness, slope) = (sloping.map(it => it.0), sloping.map(it => it.1))
  for width in 1..=400 {
    board = Board { width, tail_count, ratio: 3, min_pin, half_pin, thickness, slope }
    _ = lay_out_or_refuse(board) catch refusal {
      if refusal.client_code() != "too_narrow" { continue }
      var expected = changes_that_work(board)
      if expected.is_empty() { expected.push("a wider board") }
      expect changes_suggested(refusal.public_message()) == expected
    }
  }
}
