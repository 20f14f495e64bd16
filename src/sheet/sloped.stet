// Draws a sloped joint, as the tail board's face with its end above its baseline.
part of sheet

// Above a sloped strip's end and below its baseline, this has room for labels and the line's name.
const sloped_margin = 60

// What the strips show of a sloped joint. Its baseline is `depth` below its end.
data Face {
  depth: Thickness,
  pins: List<Pin>,
  labeled_at_end: List<Length>,
  labeled_at_baseline: List<Length>,
}

// A full pin or a half-pin. Only pins are drawn, since every line is a side of one.
data Pin { kind: Kind, left: Side, right: Side }

// A pin's side, from its x at the end to its x at the baseline.
data Side { at_end: Size, at_baseline: Size, depth: Thickness }

fn sloped_figures(joint: Layout, sloping: Sloping) -> List<Html> {
  face = Face {
    depth: sloping.thickness,
    pins: pins_of(joint, sloping),
    labeled_at_end: marks_with_sloped_labels(joint.end().marks),
    labeled_at_baseline: marks_with_sloped_labels(sloping.baseline.marks),
  }

  strips_of(joint.board.width).map(strip => strip.sloped(face))
}

fn pins_of(joint: Layout, sloping: Sloping) -> List<Pin> {
  depth = sloping.thickness
  at_baseline = pieces_of(sloping.baseline.marks, joint.board.width)
  var pins = List<Pin>()
  for at, top in pieces_of(joint.end().marks, joint.board.width) {
    if top.kind == :tail { continue }
    left = Side { at_end: top.from, at_baseline: at_baseline[at].from, depth }
    right = Side { at_end: top.to, at_baseline: at_baseline[at].to, depth }
    pins.push(Pin { kind: top.kind, left, right })
  }

  pins
}

fn Strip.sloped(self, face: Face) -> Html {
  baseline_y = sloped_margin + face.depth
  height = baseline_y + sloped_margin

  // A pin is widest at the baseline.
  pins = face.pins.filter(pin => pin.left.at_baseline < @end and pin.right.at_baseline > @start)
  var shapes = pins.map(pin => @shading(pin))
  shapes.append(@frame(sloped_margin, baseline_y))
  for pin in pins {
    shapes.append([pin.left, pin.right].filter_map(side => @line_of(side)))
  }

  shapes.append(@labels(face.labeled_at_end, sloped_margin, is_above: true))
  shapes.append(@labels(face.labeled_at_baseline, baseline_y, is_above: false))
  shapes.append(@names_of_lines(height))
  @figure(height, shapes)
}

fn Strip.shading(self, pin: Pin) -> Html {
  corners = (@outline(pin.left) + @outline(pin.right).reversed()).map(it => "{it.x},{it.y_text()}")
  "<polygon class='{pin.kind.class}' points='{corners.join(" ")}'/>"
}

// The part of a side that's on this strip, if any. An edge of the board is left to the frame.
fn Strip.line_of(self, side: Side) -> Html? {
  (from, to) = @span_of(side)
  if from == to { return none }

  (top, foot) = (side.point_at(from), side.point_at(to))
  some("<line class='mark' x1='{top.x}' y1='{top.y_text()}' x2='{foot.x}' y2='{foot.y_text()}'/>")
}

fn Strip.labels(self, marks: [Length], line_y: Int, is_above: Bool) -> List<Html> {
  marks.filter(mark => @start <= mark <= @end).map(mark => label(mark, line_y, is_above))
}

fn Strip.names_of_lines(self, height: Int) -> List<Html> {
  [
    "<text x='{@start}' y='6'>End of the board (upper line)</text>",
    "<text x='{@start}' y='{height - 6}'>Baseline (lower line)</text>",
  ]
}

// ## Where a side crosses a strip

// A line can cross a join between two sixty-fourths, so a point's y is in thousandths of one.
data Point { x: Int, y: Int }

const y_places = 3
const y_scale = 10.pow(y_places)

fn Point.y_text(self) -> Text { decimal.text(@y, y_places).without_trailing_zeros() }

fn Side.point_at(self, x: Int) -> Point {
  down = y_scale * @depth * (x - @at_end) / (@at_baseline - @at_end)
  Point { x, y: y_scale * sloped_margin + down }
}

// Returns the x where a side begins on this strip, and the x where it leaves off. They're the same
// if it's an edge of the board, or isn't on the strip.
fn Strip.span_of(self, side: Side) -> (Int, Int) {
  (side.at_end.clamp(@start, @end), side.at_baseline.clamp(@start, @end))
}

// Follows a side from the end to the baseline, and the join wherever the side is beyond it.
fn Strip.outline(self, side: Side) -> List<Point> {
  (from, to) = @span_of(side)
  var points: List<Point> = [Point { x: from, y: y_scale * sloped_margin }]
  if from != to { points.extend([side.point_at(from), side.point_at(to)]) }
  points.push(Point { x: to, y: y_scale * (sloped_margin + side.depth) })
  points.dedup()
  points
}
