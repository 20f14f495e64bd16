// Labels the marks, and leaves off those that would overlap. The table still has every mark.
//
// Square and sloped sheets do that by different rules. A square one measures from the last mark on
// the same side, labeled or not, so a row of crowded marks gets only its first label. A sloped one
// measures from the last label, so such a row gets one every so often.
part of sheet

const label_size = 8

// A label reads upward, in line with its mark. It's above or below the level line at `line_y`.
fn label(mark: Size, line_y: Int, is_above: Bool) -> Html {
  (y, anchor) = if is_above { (line_y - 6, "start") } else { (line_y + 6, "end") }
  "<text transform='translate({mark} {y}) rotate(-90)' text-anchor='{anchor}'>{inches.text(mark)}</text>"
}

// Labels go above and below in turn, so a mark's neighbor on its side is two marks back.
fn has_square_label(marks: [Int], index: Size) -> Bool {
  index < 2 or marks[index] - marks[index - 2] >= label_size
}

// These are chosen along the whole board, since its strips will be joined.
fn marks_with_sloped_labels(marks: [Length]) -> List<Length> {
  var labeled = List<Length>()
  for mark in marks {
    if labeled.last() is some(last) and mark - last < label_size { continue }
    labeled.push(mark)
  }

  labeled
}
