import ./layout { Board }

fn sheet_of(board: Board) -> Text { page("Desk", "Drawer", layout.lay_out(board)).into_text() }

// Returns what's between `before` and `after`, each time that `before` appears.
fn between(text: Str, before: Str, after: Str) -> List<Text> {
  var found = List<Text>()
  for at, rest in text.split_text(before).list() {
    if at > 0 { found.push(rest.cut_text(after).0) }
  }

  found
}

test "the table has each piece's place and width" {
  sheet = sheet_of(Board { width: 200, tail_count: 2, ratio: 3, min_pin: 8 })
  expect between(sheet, "<tr><td>", "</td></tr>").map(row => row.replace("</td><td>", "|")) == [
    "Half-pin|0|13/64|13/64|13",
    "Tail|13/64|1 3/8|1 11/64|75",
    "Pin|1 3/8|1 49/64|25/64|25",
    "Tail|1 49/64|2 59/64|1 5/32|74",
    "Half-pin|2 59/64|3 1/8|13/64|13",
  ]
  expect between(sheet, "<rect class='", "' y=")
    == ["pin' x='0", "tail' x='13", "pin' x='88", "tail' x='113", "pin' x='187"]
}

test "the sheet warns when the ratio gave way, and only then" {
  expect not sheet_of(Board { width: 384, tail_count: 4, ratio: 3, min_pin: 8 })
    .contains("class='warning'")
  expect sheet_of(Board { width: 384, tail_count: 4, ratio: 15, min_pin: 16 })
    .contains("pins too small")
  expect sheet_of(Board { width: 64, tail_count: 2, ratio: 0.01, min_pin: 4 })
    .contains("tails too small")
}

test "names can't add markup" {
  joint = layout.lay_out(Board { width: 384, tail_count: 4, ratio: 3, min_pin: 8 })
  sheet = page("<script>", "</title><b>", joint).into_text()
  expect not sheet.contains("<script>") and not sheet.contains("<b>")
}

// Measures the strips as someone would who printed them and laid them end to end.
fn check_full_size(board: Board) {
  joint = layout.lay_out(board) catch _ { return }
  strips = between(sheet_of(board), "<svg ", "</svg>")
  expect strips.size == 1 + board.width.ceil_div(7 * 64)

  var marked = List<Int>()
  for at, strip in strips[1..] {
    // 464 by 144 units in 7.25 by 2.25 inches is 64 to the inch.
    start = at * 7 * 64
    expect strip.starts_with("width=\"7.25in\" height=\"2.25in\" viewBox=\"{start - 8} 0 464 144\"")
    for x in between(strip, "<line class='mark' x1='", "'") {
      mark = x.to_int() else panic("not a number")
      expect start <= mark <= start + 7 * 64
      marked.push(mark)
    }
  }

  marked.dedup()  // A mark that falls on a join is on both strips.
  expect marked == joint.marks
}

test "every mark is drawn at full size, however the board falls across the strips" {
  check_full_size(Board {
    width: each(3, 447, 448, 449, 896, 897, 1024),
    tail_count: each(1, 2, 7),
    ratio: 3,
    min_pin: 1,
  })
}

type Width = Int where 1 <= it <= 4000
type Few = Int where 1 <= it <= 40

test "every mark of any board is drawn at full size" (
  width: Width,
  tail_count: Few,
  ratio: layout.Ratio,
  min_pin: Few,
) {
  check_full_size(Board { width, tail_count, ratio, min_pin })
}
