// The full-size marking sheet. In each drawing one unit is a sixty-fourth of an inch, and x is the
// distance from the board's left edge, so a mark is drawn at its own number.
import decimal
import markup
import ./inches { sixty_fourths_per_inch }
import ./layout { Layout, Sloping, Thickness }
import ./sign_in_and_out { sign_out_button }
import ./web_page

// A wide board is drawn in strips. With its padding, one fits upright on both Letter and A4, so a
// browser has no cause to shrink the page.
const strip_length = 7 * sixty_fourths_per_inch
const padding = 8

// A square strip has a row of labels, then the end of the board, and then another row of labels.
const board_top = 48
const board_bottom = 96
const strip_height = 144
const label_size = 8

// Above a sloped strip's end and below its baseline, this has room for labels and the line's name.
const sloped_margin = 60

pub fn page(project: Str, name: Str, joint: Layout) -> Html {
  board = joint.board
  pieces = pieces_of(joint.end().marks, board.width)
  strips = strips_of(board.width)
  (note, figures, widths): (Html, List<Html>, Html) = if joint.sloping() is some(sloping) {
    at_baseline = pieces_of(sloping.baseline.marks, board.width)
    (
      slope_note(sloping),
      strips.map(strip => strip.sloped(pieces, at_baseline, sloping.thickness)),
      sloped_table(pieces, at_baseline),
    )
  } else {
    ("", strips.map(strip => strip.square(joint.end().marks, pieces)), table_of(pieces))
  }

  content: Html = """
    {sign_out_button}
    <h1>{project}: {name}</h1>
    <p>A board of {inches.text(board.width)} in with {board.tail_count.with_noun("tail", "tails")}.
    The ratio asked for is {board.ratio.text().without_trailing_zeros()}:1, and the smallest pin {inches.text(board.min_pin)} in.
    Pins are shaded, and are the waste on the tail board. Marks are in inches from the left edge.</p>
    {note}{warning(joint)}
    {scale_check()}
    {figures}
    {widths}
    """
  web_page.of("{project}: {name}", content)
}

fn warning(joint: Layout) -> Html {
  match joint.fit {
    :as_asked => ""
    :pins_widened => "<p class='warning'>That ratio would make the pins too small. They have been widened, and the tails narrowed.</p>"
    :tails_widened => "<p class='warning'>That ratio would make the tails too small. They have been widened, and the pins narrowed.</p>"
  }
}

fn slope_note(sloping: Sloping) -> Html {
  """
    <p>The pin board's thickness is {inches.text(sloping.thickness)} in, so the baseline is that far from the end.
    The slope asked for is 1 in {sloping.slope.text().without_trailing_zeros()}, which gives each side of a tail a run of {inches.text(sloping.run)} in.
    The drawing is the tail board's face. It is also the pin board's end grain, where the tails are the waste and the pins are narrow on the outside face.</p>
    """
}

// ## Pieces

table Kind | title: Str | class: Str {
  half_pin | "Half-pin" | "pin"
  tail     | "Tail"     | "tail"
  pin      | "Pin"      | "pin"
}

data Piece { kind: Kind, from: Size, to: Size }

fn pieces_of(marks: [layout.Length], board_width: Size) -> List<Piece> {
  last = marks.size
  List.filled_by(last + 1, at => Piece {
    kind: if at == 0 or at == last { :half_pin } else if at % 2 == 1 { :tail } else { :pin },
    from: if at == 0 { 0 } else { marks[at - 1] },
    to: if at == last { board_width } else { marks[at] },
  })
}

fn Piece.cells(self) -> Html {
  "<td>{inches.text(@from)}</td><td>{inches.text(@to)}</td><td>{inches.text(@to - @from)}</td>"
}

fn table_of(pieces: [Piece]) -> Html {
  var rows = List<Html>()
  for piece in pieces {
    rows.push("<tr><td>{piece.kind.title}</td>{piece.cells()}<td>{piece.to - piece.from}</td></tr>")
  }

  """
    <table>
    <thead><tr><th>Piece</th><th>From (in)</th><th>To (in)</th><th>Width (in)</th><th>Width (64ths)</th></tr></thead>
    <tbody>{rows}</tbody>
    </table>
    """
}

// The page has no room for the widths in sixty-fourths too.
fn sloped_table(at_end: [Piece], at_baseline: [Piece]) -> Html {
  var rows = List<Html>()
  for at, piece in at_end {
    rows.push("<tr><td>{piece.kind.title}</td>{piece.cells()}{at_baseline[at].cells()}</tr>")
  }

  """
    <table>
    <thead><tr><th></th><th colspan='3'>At the end (in)</th><th colspan='3'>At the baseline (in)</th></tr>
    <tr><th>Piece</th><th>From</th><th>To</th><th>Width</th><th>From</th><th>To</th><th>Width</th></tr></thead>
    <tbody>{rows}</tbody>
    </table>
    """
}

// ## Drawings

// Shows `strip_length` units from `start`, at full size.
fn drawing(start: Int, height: Int, shapes: [Html]) -> Html {
  width = strip_length + 2 * padding
  """
    <svg width="{css_inches(width)}" height="{css_inches(height)}" viewBox="{start - padding} 0 {width} {height}">{shapes}</svg>
    """
}

// A sixty-fourth is exactly 0.015625 in.
fn css_inches(sixty_fourths: Int) -> Text {
  "{decimal.text(sixty_fourths * 15_625, 6).without_trailing_zeros()}in"
}

fn upright_line(class: Str, x: Int, top: Int, bottom: Int) -> Html {
  "<line class='{class}' x1='{x}' y1='{top}' x2='{x}' y2='{bottom}'/>"
}

fn level_line(from: Int, to: Int, y: Int) -> Html {
  "<line x1='{from}' y1='{y}' x2='{to}' y2='{y}'/>"
}

fn scale_check() -> Html {
  var shapes: List<Html> = [level_line(0, 6 * sixty_fourths_per_inch, 1)]
  for inch in 0..=6 {
    x = inch * sixty_fourths_per_inch
    shapes.push(upright_line("inch", x, 1, 10))
    shapes.push("<text x='{x}' y='16' text-anchor='middle'>{inch}</text>")
  }

  """
    <figure>
    <figcaption>Print at 100%, and not "fit to page". Before you mark any wood, check that this line is 6 in long.</figcaption>
    {drawing(0, 24, shapes)}
    </figure>
    """
}

// The stretch of a board that one drawing shows.
data Strip { at: Size, start: Size, end: Size, board_width: Size }

fn strips_of(board_width: Size) -> List<Strip> {
  List.filled_by(board_width.ceil_div(strip_length), at => Strip {
    at,
    start: at * strip_length,
    end: min((at + 1) * strip_length, board_width),
    board_width,
  })
}

// Draws the board's two level lines, and the edge or the join at each end of the strip.
fn Strip.frame(self, top: Int, bottom: Int) -> List<Html> {
  [top, bottom].map(y => level_line(@start, @end, y)) + [@start, @end].map(x => {
    is_edge = x == 0 or x == @board_width
    upright_line(if is_edge { "edge" } else { "join" }, x, top - 16, bottom + 16)
  })
}

fn Strip.figure(self, height: Int, shapes: [Html]) -> Html {
  count = @board_width.ceil_div(strip_length)
  caption: Html = if count == 1 {
    "Lay the long line at the left on the board's left edge."
  } else {
    "Strip {@at + 1} of {count}, from {inches.text(@start)} to {inches.text(@end)} in. Join the strips at their dashed lines."
  }

  "<figure><figcaption>{caption}</figcaption>{drawing(@start, height, shapes)}</figure>"
}

// A label reads upward, in line with its mark. It's above or below the level line at `line_y`.
fn label(mark: Size, line_y: Int, is_above: Bool) -> Html {
  (y, anchor) = if is_above { (line_y - 6, "start") } else { (line_y + 6, "end") }
  "<text transform='translate({mark} {y}) rotate(-90)' text-anchor='{anchor}'>{inches.text(mark)}</text>"
}

// ## Square strips

fn Strip.square(self, marks: [layout.Length], pieces: [Piece]) -> Html {
  var shapes = List<Html>()
  for piece in pieces {
    (from, to) = (max(piece.from, @start), min(piece.to, @end))
    if from >= to { continue }
    shapes.push(
      "<rect class='{piece.kind.class}' x='{from}' y='{board_top}' width='{to - from}' height='{board_bottom - board_top}'/>"
    )
  }

  shapes.append(@frame(board_top, board_bottom))
  for index, mark in marks {
    if not (@start <= mark <= @end) { continue }
    shapes.push(upright_line("mark", mark, board_top - 4, board_bottom + 4))
    if has_room_for_label(marks, index) {
      is_above = index % 2 == 0
      shapes.push(label(mark, if is_above { board_top } else { board_bottom }, is_above))
    }
  }

  @figure(strip_height, shapes)
}

// Labels go above and below in turn, so a label's neighbor is two marks back. The table still has
// any that are left off.
fn has_room_for_label(marks: [Int], index: Size) -> Bool {
  index < 2 or marks[index] - marks[index - 2] >= label_size
}

// ## Sloped strips

// A piece's side, from its x at the end to its x at the baseline, which is `depth` below.
data Side { at_end: Size, at_baseline: Size, depth: Thickness }

// The y is in thousandths, since a line can cross a join between two sixty-fourths.
data Point { x: Int, y: Int }

fn Point.y_text(self) -> Text { decimal.text(@y, 3).without_trailing_zeros() }

fn Side.point_at(self, x: Int) -> Point {
  down = 1000 * @depth * (x - @at_end) / (@at_baseline - @at_end)
  Point { x, y: 1000 * sloped_margin + down }
}

// Returns the x where a side begins on this strip, and the x where it leaves off. They're the same
// if it's an edge of the board, or isn't on the strip.
fn Strip.span_of(self, side: Side) -> (Int, Int) {
  (side.at_end.clamp(@start, @end), side.at_baseline.clamp(@start, @end))
}

// Follows a side from the end to the baseline, and the join wherever the side is beyond it.
fn Strip.outline(self, side: Side) -> List<Point> {
  (from, to) = @span_of(side)
  var points: List<Point> = [Point { x: from, y: 1000 * sloped_margin }]
  if from != to { points.extend([side.point_at(from), side.point_at(to)]) }
  points.push(Point { x: to, y: 1000 * (sloped_margin + side.depth) })
  points.dedup()
  points
}

fn Strip.sloped(self, at_end: [Piece], at_baseline: [Piece], depth: Thickness) -> Html {
  var shapes = List<Html>(), lines = List<Html>()
  for at, top in at_end {
    // A pin is widest at the baseline, and every line is a side of one.
    bottom = at_baseline[at]
    if top.kind == :tail or bottom.to <= @start or bottom.from >= @end { continue }
    left = Side { at_end: top.from, at_baseline: bottom.from, depth }
    right = Side { at_end: top.to, at_baseline: bottom.to, depth }
    corners = (@outline(left) + @outline(right).reversed()).map(it => "{it.x},{it.y_text()}")
    shapes.push("<polygon class='{top.kind.class}' points='{corners.join(" ")}'/>")

    for side in [left, right] {
      (from, to) = @span_of(side)
      if from != to {
        lines.push(sloped_line(side.point_at(from), side.point_at(to)))
      }
    }
  }

  baseline_y = sloped_margin + depth
  height = baseline_y + sloped_margin
  shapes.append(@frame(sloped_margin, baseline_y) + lines)
  shapes.append(@labels(at_end, sloped_margin, is_above: true))
  shapes.append(@labels(at_baseline, baseline_y, is_above: false))
  shapes.push("<text x='{@start}' y='6'>End of the board (upper line)</text>")
  shapes.push("<text x='{@start}' y='{height - 6}'>Baseline (lower line)</text>")
  @figure(height, shapes)
}

// Labels each mark that's clear of the last label. That may be on the strip before this one, since
// they'll be joined.
fn Strip.labels(self, pieces: [Piece], line_y: Int, is_above: Bool) -> List<Html> {
  var labels = List<Html>(), clear_from = 0
  for piece in pieces[1..] {
    mark = piece.from
    if mark < clear_from { continue }
    clear_from = mark + label_size
    if @start <= mark <= @end { labels.push(label(mark, line_y, is_above)) }
  }

  labels
}

fn sloped_line(from: Point, to: Point) -> Html {
  "<line class='mark' x1='{from.x}' y1='{from.y_text()}' x2='{to.x}' y2='{to.y_text()}'/>"
}
