// The full-size marking sheet. This file has its words and its table, and the module's parts draw
// it:
// - sheet/drawing.stet has what square and sloped joints share, such as the strips.
// - sheet/square.stet and sheet/sloped.stet each draw one kind of joint on those strips.
// - sheet/labels.stet says which marks are labeled.
part sheet/drawing, sheet/square, sheet/sloped, sheet/labels

import decimal
import markup
import ./inches { sixty_fourths_per_inch }
import ./layout { Layout, Length, Sloping, Thickness }
import ./sign_in_and_out { sign_out_button }
import ./web_page

pub fn page(project: Str, name: Str, joint: Layout) -> Html {
  board = joint.board
  figures = if joint.sloping() is some(sloping) {
    sloped_figures(joint, sloping)
  } else {
    square_figures(joint)
  }

  content: Html = """
    {sign_out_button}
    <h1>{project}: {name}</h1>
    <p>A board of {inches.text(board.width)} in with {board.tail_count.with_noun("tail", "tails")}.
    The ratio asked for is {board.ratio.text().without_trailing_zeros()}:1, and the smallest pin {inches.text(board.min_pin)} in.
    Pins are shaded, and are the waste on the tail board. Marks are in inches from the left edge.</p>
    {slope_note(joint)}{warning(joint)}
    {scale_check()}
    {figures}
    {table_of(joint)}
    """
  web_page.of("{project}: {name}", content)
}

fn warning(joint: Layout) -> Html {
  match joint.fit {
    :as_asked => ""
    :pins_widened => "<p class='warning'>That ratio would make the pins too small. They have been widened, and the tails narrowed.</p>"
    :tails_widened => "<p class='warning'>That ratio would make the tails too small. They have been widened, and the pins narrowed.</p>"
  }
}

fn slope_note(joint: Layout) -> Html {
  sloping = joint.sloping() else return ""
  """
    <p>The pin board's thickness is {inches.text(sloping.thickness)} in, so the baseline is that far from the end.
    The slope asked for is 1 in {sloping.slope.text().without_trailing_zeros()}, which gives each side of a tail a run of {inches.text(sloping.run)} in.
    The drawing is the tail board's face. It is also the pin board's end grain, where the tails are the waste and the pins are narrow on the outside face.</p>
    """
}

// ## Pieces

table Kind | title: Str | class: Str {
  half_pin | "Half-pin" | "pin"
  tail     | "Tail"     | "tail"
  pin      | "Pin"      | "pin"
}

data Piece { kind: Kind, from: Size, to: Size }

fn pieces_of(marks: [Length], board_width: Size) -> List<Piece> {
  last = marks.size
  List.filled_by(last + 1, at => Piece {
    kind: if at == 0 or at == last { :half_pin } else if at % 2 == 1 { :tail } else { :pin },
    from: if at == 0 { 0 } else { marks[at - 1] },
    to: if at == last { board_width } else { marks[at] },
  })
}

fn Piece.width(self) -> Int { @to - @from }

// ## The table

const square_headings: Html = "<tr><th>Piece</th><th>From (in)</th><th>To (in)</th><th>Width (in)</th><th>Width (64ths)</th></tr>"

const sloped_headings: Html = """
  <tr><th></th><th colspan='3'>At the end (in)</th><th colspan='3'>At the baseline (in)</th></tr>
  <tr><th>Piece</th><th>From</th><th>To</th><th>Width</th><th>From</th><th>To</th><th>Width</th></tr>
  """

// Each row has a piece at the end. A square joint's goes on to its width in sixty-fourths, and a
// sloped joint's to the piece at the baseline. The page has no room for both.
fn table_of(joint: Layout) -> Html {
  width = joint.board.width
  at_baseline = joint.sloping().map(sloping => pieces_of(sloping.baseline.marks, width))
  var rows = List<Html>()
  for at, piece in pieces_of(joint.end().marks, width) {
    rows.push(
      if at_baseline is some(below) {
        "<tr><td>{piece.kind.title}</td>{piece.cells()}{below[at].cells()}</tr>"
      } else {
        "<tr><td>{piece.kind.title}</td>{piece.cells()}<td>{piece.width()}</td></tr>"
      }
    )
  }

  """
    <table>
    <thead>{if at_baseline is none { square_headings } else { sloped_headings }}</thead>
    <tbody>{rows}</tbody>
    </table>
    """
}

fn Piece.cells(self) -> Html {
  "<td>{inches.text(@from)}</td><td>{inches.text(@to)}</td><td>{inches.text(@width())}</td>"
}
