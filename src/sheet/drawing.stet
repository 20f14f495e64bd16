// In each drawing one unit is a sixty-fourth of an inch, and x is the distance from the board's
// left edge, so a mark is drawn at its own number.
part of sheet

// A wide board is drawn in strips. With its padding, one fits upright on both Letter and A4, so a
// browser has no cause to shrink the page.
const strip_length = 7 * sixty_fourths_per_inch
const padding = 8

// Shows `strip_length` units from `start`, at full size.
fn drawing(start: Int, height: Int, shapes: [Html]) -> Html {
  width = strip_length + 2 * padding
  """
    <svg width="{css_inches(width)}" height="{css_inches(height)}" viewBox="{start - padding} 0 {width} {height}">{shapes}</svg>
    """
}

// A sixty-fourth is exactly 0.015625 in.
fn css_inches(sixty_fourths: Int) -> Text {
  "{decimal.text(sixty_fourths * 15_625, 6).without_trailing_zeros()}in"
}

fn upright_line(class: Str, x: Int, top: Int, bottom: Int) -> Html {
  "<line class='{class}' x1='{x}' y1='{top}' x2='{x}' y2='{bottom}'/>"
}

fn level_line(from: Int, to: Int, y: Int) -> Html {
  "<line x1='{from}' y1='{y}' x2='{to}' y2='{y}'/>"
}

fn scale_check() -> Html {
  var shapes: List<Html> = [level_line(0, 6 * sixty_fourths_per_inch, 1)]
  for inch in 0..=6 {
    x = inch * sixty_fourths_per_inch
    shapes.push(upright_line("inch", x, 1, 10))
    shapes.push("<text x='{x}' y='16' text-anchor='middle'>{inch}</text>")
  }

  """
    <figure>
    <figcaption>Print at 100%, and not "fit to page". Before you mark any wood, check that this line is 6 in long.</figcaption>
    {drawing(0, 24, shapes)}
    </figure>
    """
}

// The stretch of a board that one drawing shows.
data Strip { at: Size, start: Size, end: Size, board_width: Size }

fn strips_of(board_width: Size) -> List<Strip> {
  List.filled_by(board_width.ceil_div(strip_length), at => Strip {
    at,
    start: at * strip_length,
    end: min((at + 1) * strip_length, board_width),
    board_width,
  })
}

// Draws the board's two level lines, and the edge or the join at each end of the strip.
fn Strip.frame(self, top: Int, bottom: Int) -> List<Html> {
  [top, bottom].map(y => level_line(@start, @end, y)) + [@start, @end].map(x => {
    is_edge = x == 0 or x == @board_width
    upright_line(if is_edge { "edge" } else { "join" }, x, top - 16, bottom + 16)
  })
}

fn Strip.figure(self, height: Int, shapes: [Html]) -> Html {
  count = @board_width.ceil_div(strip_length)
  caption: Html = if count == 1 {
    "Lay the long line at the left on the board's left edge."
  } else {
    "Strip {@at + 1} of {count}, from {inches.text(@start)} to {inches.text(@end)} in. Join the strips at their dashed lines."
  }

  "<figure><figcaption>{caption}</figcaption>{drawing(@start, height, shapes)}</figure>"
}
