import ./layout { Board, Slope }
import ./printout { Drawing, Paper }

fn sheet_of(board: Board) -> Text { page("Desk", "Drawer", layout.lay_out(board)).into_text() }

// Returns what's between `before` and `after`, each time that `before` appears.
fn between(text: Str, before: Str, after: Str) -> List<Text> {
  var found = List<Text>()
  for at, rest in text.split_text(before).list() {
    if at > 0 { found.push(rest.cut_text(after).0) }
  }

  found
}

fn rows_of(sheet: Str) -> List<Text> {
  between(sheet, "<tr><td>", "</td></tr>").map(row => row.replace("</td><td>", "|"))
}

test "the table has each piece's place and width" {
  sheet = sheet_of(Board { width: 200, tail_count: 2, ratio: 3, min_pin: 8 })
  expect rows_of(sheet) == [
    "Half-pin|0|13/64|13/64|13",
    "Tail|13/64|1 23/64|1 5/32|74",
    "Pin|1 23/64|1 49/64|13/32|26",
    "Tail|1 49/64|2 59/64|1 5/32|74",
    "Half-pin|2 59/64|3 1/8|13/64|13",
  ]
  expect between(sheet, "<rect class='", "' y=")
    == ["pin' x='0", "tail' x='13", "pin' x='87", "tail' x='113", "pin' x='187"]
}

test "the sheet warns when the ratio gave way, and only then" {
  expect not sheet_of(Board { width: 384, tail_count: 4, ratio: 3, min_pin: 8 })
    .contains("class='warning'")
  expect sheet_of(Board { width: 384, tail_count: 4, ratio: 15, min_pin: 16 })
    .contains("pins too small")
  expect sheet_of(Board { width: 64, tail_count: 2, ratio: 0.01, min_pin: 4 })
    .contains("tails too small")
}

test "names can't add markup" {
  joint = layout.lay_out(Board { width: 384, tail_count: 4, ratio: 3, min_pin: 8 })
  sheet = page("<script>", "</title><b>", joint).into_text()
  expect not sheet.contains("<script>") and not sheet.contains("<b>")
}

test "the line to check the print by is 6 in long, with a numbered tick at each inch" {
  sheet = sheet_of(Board { width: each(3, 384, 1024), tail_count: 1, ratio: 3, min_pin: 1 })
  expect between(sheet, "<figcaption>", "</figcaption>")[0].ends_with("this line is 6 in long.")

  drawings = printout.drawings_of(sheet)
  scale = drawings[0]
  [(from, to)] = scale.lines("") else panic("there should be one line")
  expect to.x - from.x == 6.0 and to.y == from.y

  ticks = scale.uprights("inch")
  expect ticks.map(x => x - from.x) == [0.0, 1.0, 2.0, 3.0, 4.0, 5.0, 6.0]
  expect scale.lines("inch").all(((top, _)) => top.y == from.y)

  numbers = scale.shapes.filter(shape => shape.name == "text")
  expect numbers.map(text => text.text_after) == ["0", "1", "2", "3", "4", "5", "6"]
  expect numbers.map(text => scale.point(text.get("x"), text.get("y")).x) == ticks

  // It only vouches for the strips if whatever shrinks them would shrink it as much.
  expect drawings.all(it => it.width == scale.width and it.units_per_inch == scale.units_per_inch)
}

// Measures the strips as someone would who printed them and laid them end to end.
fn check_full_size(board: Board) {
  joint = layout.lay_out(board) catch _ { return }
  strips = between(sheet_of(board), "<svg ", "</svg>")
  expect strips.size == 1 + board.width.ceil_div(7 * 64)

  var marked = List<Int>()
  for at, strip in strips[1..] {
    // 464 by 144 units in 7.25 by 2.25 inches is 64 to the inch.
    start = at * 7 * 64
    expect strip.starts_with("width=\"7.25in\" height=\"2.25in\" viewBox=\"{start - 8} 0 464 144\"")
    for x in between(strip, "<line class='mark' x1='", "'") {
      mark = x.to_int() else panic("not a number")
      expect start <= mark <= start + 7 * 64
      marked.push(mark)
    }
  }

  marked.dedup()  // A mark that falls on a join is on both strips.
  expect marked == joint.end().marks

  for at, strip in printout.drawings_of(sheet_of(board))[1..] {
    check_strip(joint, strip, at * 7 * 64)
  }
}

// Measures each line, shading and label from the strip's first line, which is `start` from the
// edge.
fn check_strip(joint: Layout, strip: printout.Drawing, start: Int) {
  end = min(start + 7 * 64, joint.board.width)
  [left, right] =
    (strip.uprights("edge") + strip.uprights("join")).sorted() else panic("a strip has two ends")
  expect (right - left) * 64.0 == F64(end - start)
  expect strip.uprights("mark").map(x => (x - left) * 64.0)
    == joint.end().marks.filter(mark => start <= mark <= end).map(mark => F64(mark - start))

  // Shading a tail as waste would ruin the board. A pin has an even number of marks before it.
  var reached = start
  for shape in strip.shapes.filter(shape => shape.name == "rect") {
    expect (strip.point(shape.get("x"), shape.get("y")).x - left) * 64.0 == F64(reached - start)
    marks_before = joint.end().marks.count(mark => mark <= reached)
    expect shape.get("class") == if marks_before % 2 == 0 { "pin" } else { "tail" }
    reached += shape.get("width").to_int() else panic("not a number")
    expect reached == min(joint.end().marks.get(marks_before) else end, end)
  }

  expect reached == end

  for label in strip.shapes.filter(shape => shape.name == "text") {
    (x, y) = between(label.get("transform"), "translate(", ")")[0].cut(' ')
    place = F64(start) + (strip.point(x, y else "").x - left) * 64.0
    expect joint.end().marks
      .any(mark => F64(mark) == place and inches.text(mark) == label.text_after)
  }
}

test "every mark is drawn at full size, however the board falls across the strips" {
  check_full_size(Board {
    width: each(3, 447, 448, 449, 896, 897, 1024),
    tail_count: each(1, 2, 7),
    ratio: 3,
    min_pin: 1,
  })
}

type Width = Int where 1 <= it <= 4000
type Few = Int where 1 <= it <= 40

test "every mark of any board is drawn at full size" (
  width: Width,
  tail_count: Few,
  ratio: layout.Ratio,
  min_pin: Few,
) {
  check_full_size(Board { width, tail_count, ratio, min_pin })
}

// Returns a square strip's labels from left to right, each with the side of the board that it's on.
fn labels_on(strip: Drawing) -> List<Text> {
  strip.shapes.filter(shape => shape.name == "text").map(label => {
    side = if label.get("text-anchor") == "start" { "above" } else { "below" }
    "{label.text_after} {side}"
  })
}

test "a square joint's mark has no label if it's too near the last mark on its side" {
  crowded = Board { width: 24, tail_count: 4, ratio: 2, min_pin: 2 }
  expect layout.lay_out(crowded).end().marks == [1, 5, 7, 11, 13, 17, 19, 23]
  strip = printout.drawings_of(sheet_of(crowded))[1]
  expect strip.uprights("mark").size == 8 and rows_of(sheet_of(crowded)).size == 9
  expect labels_on(strip) == ["1/64 above", "5/64 below"]

  roomy = Board { width: 32, tail_count: 4, ratio: 3, min_pin: 2 }
  expect layout.lay_out(roomy).end().marks == [1, 7, 9, 15, 17, 23, 25, 31]
  expect labels_on(printout.drawings_of(sheet_of(roomy))[1]) == [
    "1/64 above",
    "7/64 below",
    "9/64 above",
    "15/64 below",
    "17/64 above",
    "23/64 below",
    "25/64 above",
    "31/64 below",
  ]
}

test "a mark on a join is drawn and labeled on both strips" {
  sheet = sheet_of(Board { width: 1000, tail_count: 1, ratio: 3, min_pin: 8, half_pin: 448 })
  strips =
    printout.drawings_of(sheet)[1..].map(strip => (strip.uprights("mark").size, labels_on(strip)))
  expect strips == [(1, ["7 above"]), (2, ["7 above", "8 5/8 below"]), (0, [])]
  expect sheet.contains("Strip 3 of 3, from 14 to 15 5/8 in.")
}

test "every drawing prints whole and at full size, on Letter and on A4" {
  joint = layout.lay_out(Board {
    width: each(64, 448, 76_800),
    tail_count: 4,
    ratio: each(0.001, 3, 1000),
    min_pin: 2,
  })

  sheet = page("W".repeat(200), "W".repeat(200), joint).into_text()
  for paper in Paper.all { expect printout.check_prints_whole(sheet, paper) succeeds }
}

// The check above has seen that it's hidden on paper.
test "the button to sign out shows on screen" {
  sheet = sheet_of(Board { width: 384, tail_count: 4, ratio: 3, min_pin: 8 })
  expect between(sheet, "<button>", "</button>") == ["Sign out"]
  style_on_screen = between(sheet, "<style>", "@media print")[0]
  expect between(style_on_screen, ".sign-out \{", "}") == [" text-align: right; "]
}

fn check_edited_sheet(from: Str, to: Str, paper: Paper = :a4) {
  sheet = sheet_of(Board { width: 384, tail_count: 4, ratio: 3, min_pin: 8 })
  printout.check_prints_whole(sheet.replace(from, to), paper)
}

fn check_with_style(css: Str, paper: Paper = :a4) {
  check_edited_sheet("</style>", "{css}</style>", paper)
}

test "that check notices a change that would spoil the print" {
  expect check_with_style(`@page { margin: 0.6in; }`, :letter) succeeds
  expect check_with_style(`@page { margin: 0.6in; }`, :a4) fails :too_wide
  expect check_with_style(`@page { margin: 5in 0.4in; }`) fails :too_tall
  expect check_with_style(`@page { margin: 0; }`) fails :too_near_edge
  expect check_with_style(`body { margin: 0.4in; }`) fails :too_wide
  expect check_with_style(`body { max-width: 7in; }`) fails :too_wide
  expect check_with_style(`figure { margin: 0 0 0 10pt; }`) fails :too_wide
  expect check_with_style(`figure { break-inside: auto; }`) fails :is_missing(_)
  expect check_with_style(`svg line { stroke-width: 2; }`) fails :hard_to_read
  expect check_with_style(`svg { max-width: 100%; }`) fails :not_understood(_)
  expect check_with_style(`html { zoom: 0.9; }`) fails :not_understood(_)
  expect check_with_style(`@media screen { body { margin: 0; } }`) fails :not_understood(_)
  expect check_with_style(`.sign-out { display: block; }`) fails :is_missing(_)
  expect check_with_style(`th, td { padding: 0 1in 0 0; }`) fails :too_wide
  expect check_edited_sheet("class='sign-out'", "") fails :is_missing(_)
  expect check_edited_sheet("<svg ", "<svg style='width: 90%' ") fails :not_understood(_)
  expect check_edited_sheet("<figure>", "<figure><figure>") fails :not_understood(_)
}

// ## Sloped joints

const chest = Board { width: 640, tail_count: 4, ratio: 3, min_pin: 8, thickness: 96, slope: 6 }

test "a sloped sheet states its thickness, slope and run, and how to use it on the pin board" {
  sheet = sheet_of(Board { ..chest, slope: 6.5 })
  for words in ["thickness is 1 1/2 in", "slope asked for is 1 in 6.5,", "a run of 15/64 in"] {
    expect sheet.contains(words)
  }

  expect sheet.contains(
    "also the pin board's end grain, where the tails are the waste and the pins are narrow on the outside face"
  )
}

test "a sloped sheet's table has each piece at the end and at the baseline" {
  sheet = sheet_of(chest)
  expect between(sheet, "<th colspan='3'>", "<") == ["At the end (in)", "At the baseline (in)"]
  expect rows_of(sheet) == [
    "Half-pin|0|5/16|5/16|0|9/16|9/16",
    "Tail|5/16|2 3/16|1 7/8|9/16|1 15/16|1 3/8",
    "Pin|2 3/16|2 13/16|5/8|1 15/16|3 1/16|1 1/8",
    "Tail|2 13/16|4 11/16|1 7/8|3 1/16|4 7/16|1 3/8",
    "Pin|4 11/16|5 5/16|5/8|4 7/16|5 9/16|1 1/8",
    "Tail|5 5/16|7 3/16|1 7/8|5 9/16|6 15/16|1 3/8",
    "Pin|7 3/16|7 13/16|5/8|6 15/16|8 1/16|1 1/8",
    "Tail|7 13/16|9 11/16|1 7/8|8 1/16|9 7/16|1 3/8",
    "Half-pin|9 11/16|10|5/16|9 7/16|10|9/16",
  ]
}

// The wider of these boards fills the table with numbers as long as "1199 31/64".
test "a sloped sheet's table and drawings print whole, on Letter and on A4" {
  sheet = sheet_of(Board {
    width: each(448, 76_799),
    tail_count: 1,
    ratio: each(0.001, 3, 1000),
    min_pin: 2,
    thickness: each(1, 384),
    slope: each(2, 20),
  })

  for paper in Paper.all { expect printout.check_prints_whole(sheet, paper) succeeds }
}

// A place on the board, in sixty-fourths from its left edge and below its end.
data Place { x: F64, depth: F64 }

// A printed strip that's been laid on the board. `corner` is where the board's end begins on it.
data LaidStrip { drawing: Drawing, start: Int, end: Int, corner: printout.Point }

fn LaidStrip.place(self, point: printout.Point) -> Place {
  Place { x: F64(@start) + (point.x - @corner.x) * 64.0, depth: (point.y - @corner.y) * 64.0 }
}

fn LaidStrip.lines(self, class: Str) -> List<(Place, Place)> {
  @drawing.lines(class).map(((from, to)) => (@place(from), @place(to)))
}

fn place(x: Int, depth: Int) -> Place { Place { x: F64(x), depth: F64(depth) } }

// Lays the strips end to end, and expects them to cover the board from its end to its baseline.
fn laid_strips(board: Board) -> List<LaidStrip> {
  thickness = board.thickness else panic("it's square")
  var strips = List<LaidStrip>(), start = 0
  for drawing in printout.drawings_of(sheet_of(board))[1..] {
    end = min(start + 7 * 64, board.width)
    strip = LaidStrip { drawing, start, end, corner: drawing.lines("")[0].0 }
    expect strip.lines("")
      == [0, Int(thickness)].map(depth => (place(start, depth), place(end, depth)))
    expect (strip.lines("edge") + strip.lines("join")).map(((top, _)) => top.x).sorted_by(x => x)
      == [F64(start), F64(end)]
    strips.push(strip)
    start = end
  }

  expect start == board.width
  strips
}

test "a line that crosses a join is on both strips, each as far as the join" {
  [first, second] = laid_strips(chest) else panic("there should be two strips")
  expect first.end == 448 and first.lines("mark").size == 6 and second.lines("mark").size == 3
  expect second.lines("mark")[0] == (place(460, 0), place(448, 72))
  expect first.lines("mark")[5] == (place(448, 72), place(444, 96))
}

// A text, and the rectangle that it may cover.
data Writing { text: Text, is_label: Bool, from: Place, to: Place }

// Expects every text to be whole on the drawing, and clear of the others.
fn LaidStrip.writings(self, font_size: F64 = 7.0) -> List<Writing> {
  writings = @drawing.shapes.filter(shape => shape.name == "text").map(shape => {
    (text, half) = (copy shape.text_after, font_size / 2.0)
    length = font_size * printout.ems_of(text)
    is_label = shape.attributes.has("transform")
    (x, y) = if is_label {
      between(shape.get("transform"), "translate(", ") rotate(-90)")[0].cut_text(" ")
    } else {
      (shape.get("x"), some(shape.get("y")))
    }

    at = @place(@drawing.point(x, y else ""))
    (left, top, across, down) = match (is_label, shape.get("text-anchor")) {
      (true, "start") => (at.x - half, at.depth - length, font_size, length)
      (true, "end") => (at.x - half, at.depth, font_size, length)
      (false, "") => (at.x, at.depth - half, length, font_size)
      else => panic("not understood")
    }

    Writing {
      text,
      is_label,
      from: Place { x: left, depth: top },
      to: Place { x: left + across, depth: top + down },
    }
  })

  first = @place(printout.Point { x: 0.0, y: 0.0 })
  last = @place(printout.Point { x: @drawing.width, y: @drawing.height })
  for at, it in writings {
    expect first.x <= it.from.x and it.to.x <= last.x
    expect first.depth <= it.from.depth and it.to.depth <= last.depth
    expect writings[..at].all(other => it.is_before(other) or other.is_before(it))
  }

  writings
}

fn Writing.is_before(self, other: Writing) -> Bool {
  @to.x <= other.from.x or @to.depth <= other.from.depth
}

// Returns what's written above the end, and what's written below the baseline.
fn LaidStrip.rows(self, thickness: F64) -> (List<Writing>, List<Writing>) {
  writings = @writings()
  expect writings.all(it => it.to.depth < 0.0 or it.from.depth > thickness)
  (writings.filter(it => it.to.depth < 0.0), writings.filter(it => it.from.depth > thickness))
}

test "the end is named and labeled above, and the baseline below" {
  expect between(sheet_of(chest), "svg text \{ font-size: ", ";") == ["7px"]
  (above, below) = laid_strips(chest)[1].rows(96.0)
  expect above.map(it => it.text)
    == ["7 3/16", "7 13/16", "9 11/16", "End of the board (upper line)"]
  expect below.map(it => it.text) == ["8 1/16", "9 7/16", "Baseline (lower line)"]
}

test "a label with no room is left to the table" {
  board = Board { width: 50, tail_count: 2, ratio: 0.25, min_pin: 1, thickness: 8, slope: 8 }
  (above, below) = laid_strips(board)[0].rows(8.0)
  expect rows_of(sheet_of(board))[1] == "Tail|5/32|15/64|5/64|11/64|7/32|3/64"
  expect above.filter(it => it.is_label).map(it => it.text) == ["5/32", "35/64"]
  expect below.filter(it => it.is_label).map(it => it.text) == ["11/64", "9/16"]
}

// Expects each label to be at its own mark, and a mark to go without only if it's crowded by one.
fn check_labels(marks: [layout.Length], writings: [Writing]) {
  labeled = writings.filter(it => it.is_label).map(label => {
    mark = marks.first_where(mark => F64(mark) == (label.from.x + label.to.x) / 2.0)
      else panic("a label has no mark")
    expect label.text == inches.text(mark)
    Int(mark)
  })

  // These are from every strip, so this holds across the joins too.
  for mark in marks {
    expect labeled.any(other => (other - mark).abs() < 8)
    if labeled.has(mark) {
      expect labeled.all(other => other == mark or (other - mark).abs() >= 8)
    }
  }
}

test "the longest labels fit their strip, and the most crowded don't overlap" {
  board = Board { ..chest, width: 76_799, tail_count: 100, ratio: each(0.001, 1000), min_pin: 1 }
  check_sloped_labels(board)
  check_sloped_labels(Board { ..chest, width: 999, tail_count: 200, min_pin: 1, thickness: 1 })
}

fn check_sloped_labels(board: Board) {
  joint = layout.lay_out(board)
  rows = laid_strips(board).map(strip => strip.rows(F64(board.thickness else panic("it's square"))))
  check_labels(joint.end().marks, rows.flat_map(row => row.0))
  check_labels((joint.baseline else panic("it's square")).value.marks, rows.flat_map(row => row.1))
}

// Measures each line, the shading and the labels against the layout.
fn check_sloped_drawing(board: Board) {
  joint = layout.lay_out(board) catch _ { return }
  check_sloped_labels(board)
  baseline = (joint.baseline else panic("it's square")).value
  thickness = F64(board.thickness else panic("it's square"))
  sides = List.filled_by(
    joint.end().marks.size,
    at => (F64(joint.end().marks[at]), F64(baseline.marks[at])),
  )

  for strip in laid_strips(board) {
    (start, end) = (F64(strip.start), F64(strip.end))
    on_strip = sides.filter(((top, bottom)) => max(top, bottom) > start and min(top, bottom) < end)
    lines = strip.lines("mark")
    expect lines.size == on_strip.size
    for at, (top, bottom) in on_strip {
      for (drawn, mark) in [(lines[at].0, top), (lines[at].1, bottom)] {
        expect drawn.x == mark.clamp(start, end)
        expect (drawn.depth - thickness * (drawn.x - top) / (bottom - top)).abs() < 0.001
      }
    }

    // Shading a tail as waste would ruin the board. A pin has an even number of lines before it.
    pins = strip.drawing.polygons("pin")
    expect pins.all(corners => corners.all(corner => start <= strip.place(corner).x <= end))
    for share in [0.013, 0.487, 0.991] {
      crossings = sides.map(((top, bottom)) => top + (bottom - top) * share)
      for across in 0..strip.end - strip.start {
        x = F64(across) + 0.5
        point = printout.Point {
          x: strip.corner.x + x / 64.0,
          y: strip.corner.y + thickness * share / 64.0,
        }

        is_pin = crossings.count(crossing => crossing < start + x) % 2 == 0
        expect pins.any(corners => point.is_inside(corners)) == is_pin
      }
    }
  }
}

// The join at 448 passes over a line of each direction, from before its top to beyond its foot.
test "every sloped line and pin is drawn at full size, however it falls across a join" {
  (first_width, step) = each((590, 1), (1776, 2))
  width = first_width + step * each(0..20)
  check_sloped_drawing(Board {
    width,
    tail_count: 1,
    ratio: 1,
    min_pin: 1,
    thickness: 20,
    slope: 7,
  })
}

test "the thinnest and thickest boards are drawn at full size, even with a sliver of a last strip" {
  check_sloped_drawing(Board {
    width: each(447, 448, 449, 897),
    tail_count: each(1, 7),
    ratio: each(0.001, 1000),
    min_pin: 1,
    thickness: each(1, 384),
    slope: each(2, 20),
  })
}

test "every line and pin of any sloped board is drawn at full size" (
  width: Width,
  tail_count: Few,
  ratio: layout.Ratio,
  min_pin: Few,
  thickness: Thickness,
  slope: Slope,
) {
  check_sloped_drawing(Board { width, tail_count, ratio, min_pin, thickness, slope })
}

// ## Half-pins of a chosen width

test "the table lists chosen half-pins at their width" {
  sheet = sheet_of(Board { width: 256, tail_count: 3, ratio: 14, min_pin: 4, half_pin: 16 })
  expect rows_of(sheet) == [
    "Half-pin|0|1/4|1/4|16",
    "Tail|1/4|1 23/64|1 7/64|71",
    "Pin|1 23/64|1 7/16|5/64|5",
    "Tail|1 7/16|2 9/16|1 1/8|72",
    "Pin|2 9/16|2 41/64|5/64|5",
    "Tail|2 41/64|3 3/4|1 7/64|71",
    "Half-pin|3 3/4|4|1/4|16",
  ]
}

// The first join is at 448, and the run is 16.
test "chosen half-pins are drawn at full size, even if they end at a join or fill a strip" {
  half_pin = each(4, 432, 440, 448, 900)
  board = Board { ..chest, width: 2 * half_pin + 200, tail_count: each(1, 4), half_pin }
  expect layout.lay_out(board).end().half_pins == [half_pin, half_pin]
  check_sloped_drawing(board)
  check_full_size(Board { ..board, thickness: none, slope: none })
}
