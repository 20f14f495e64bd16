// Draws a sloped joint, as the tail board's face with its end above its baseline.
part of sheet

// Above a sloped strip's end and below its baseline, this has room for labels and the line's name.
const sloped_margin = 60

fn sloped_figures(joint: Layout, sloping: Sloping) -> List<Html> {
  width = joint.board.width
  at_end = pieces_of(joint.end().marks, width)
  at_baseline = pieces_of(sloping.baseline.marks, width)
  strips_of(width).map(strip => strip.sloped(at_end, at_baseline, sloping.thickness))
}

// A piece's side, from its x at the end to its x at the baseline, which is `depth` below.
data Side { at_end: Size, at_baseline: Size, depth: Thickness }

// The y is in thousandths, since a line can cross a join between two sixty-fourths.
data Point { x: Int, y: Int }

fn Point.y_text(self) -> Text { decimal.text(@y, 3).without_trailing_zeros() }

fn Side.point_at(self, x: Int) -> Point {
  down = 1000 * @depth * (x - @at_end) / (@at_baseline - @at_end)
  Point { x, y: 1000 * sloped_margin + down }
}

// Returns the x where a side begins on this strip, and the x where it leaves off. They're the same
// if it's an edge of the board, or isn't on the strip.
fn Strip.span_of(self, side: Side) -> (Int, Int) {
  (side.at_end.clamp(@start, @end), side.at_baseline.clamp(@start, @end))
}

// Follows a side from the end to the baseline, and the join wherever the side is beyond it.
fn Strip.outline(self, side: Side) -> List<Point> {
  (from, to) = @span_of(side)
  var points: List<Point> = [Point { x: from, y: 1000 * sloped_margin }]
  if from != to { points.extend([side.point_at(from), side.point_at(to)]) }
  points.push(Point { x: to, y: 1000 * (sloped_margin + side.depth) })
  points.dedup()
  points
}

fn Strip.sloped(self, at_end: [Piece], at_baseline: [Piece], depth: Thickness) -> Html {
  var shapes = List<Html>(), lines = List<Html>()
  for at, top in at_end {
    // A pin is widest at the baseline, and every line is a side of one.
    bottom = at_baseline[at]
    if top.kind == :tail or bottom.to <= @start or bottom.from >= @end { continue }
    left = Side { at_end: top.from, at_baseline: bottom.from, depth }
    right = Side { at_end: top.to, at_baseline: bottom.to, depth }
    corners = (@outline(left) + @outline(right).reversed()).map(it => "{it.x},{it.y_text()}")
    shapes.push("<polygon class='{top.kind.class}' points='{corners.join(" ")}'/>")

    for side in [left, right] {
      (from, to) = @span_of(side)
      if from != to {
        lines.push(sloped_line(side.point_at(from), side.point_at(to)))
      }
    }
  }

  baseline_y = sloped_margin + depth
  height = baseline_y + sloped_margin
  shapes.append(@frame(sloped_margin, baseline_y) + lines)
  shapes.append(@labels(at_end, sloped_margin, is_above: true))
  shapes.append(@labels(at_baseline, baseline_y, is_above: false))
  shapes.push("<text x='{@start}' y='6'>End of the board (upper line)</text>")
  shapes.push("<text x='{@start}' y='{height - 6}'>Baseline (lower line)</text>")
  @figure(height, shapes)
}

fn sloped_line(from: Point, to: Point) -> Html {
  "<line class='mark' x1='{from.x}' y1='{from.y_text()}' x2='{to.x}' y2='{to.y_text()}'/>"
}
