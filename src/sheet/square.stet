// Draws a square joint.
part of sheet

// A square strip has a row of labels, then the end of the board, and then another row of labels.
const square_top = 48
const square_bottom = 96
const square_height = 144

fn square_figures(joint: Layout) -> List<Html> {
  pieces = pieces_of(joint.end().marks, joint.board.width)
  strips_of(joint.board.width).map(strip => strip.square(joint.end().marks, pieces))
}

fn Strip.square(self, marks: [Length], pieces: [Piece]) -> Html {
  var shapes = List<Html>()
  for piece in pieces {
    if piece.to <= @start { continue }
    if piece.from >= @end { break }
    (from, to) = (max(piece.from, @start), min(piece.to, @end))
    shapes.push(
      "<rect class='{piece.kind.class}' x='{from}' y='{square_top}' width='{to - from}' height='{square_bottom - square_top}'/>"
    )
  }

  shapes.append(@frame(square_top, square_bottom))
  for index, mark in marks {
    if mark < @start { continue }
    if mark > @end { break }
    shapes.push(upright_line("mark", mark, square_top - 4, square_bottom + 4))
    if has_square_label(marks, index) {
      is_above = index % 2 == 0
      shapes.push(label(mark, if is_above { square_top } else { square_bottom }, is_above))
    }
  }

  @figure(square_height, shapes)
}
