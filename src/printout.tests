// Helpers that measure a sheet as it would be printed. They only go by the page's text.

pub data Tag { name: Text, attributes: Map<Text, Text>, text_after: Text }

// Returns each tag in order. A closing tag's name begins with a slash.
pub fn tags_of(html: Str) -> List<Tag> {
  html.split('<').list()[1..].map(source => {
    (inside, text_after) = source.cut('>')
    (name, rest) = inside.trim_suffix("/").cut(' ')
    parts = (rest else "").replace("\"", "'").split('\'').map(part => copy part)
    var attributes = Map<Text, Text>()
    for at in 0..parts.size by 2 {
      key = parts[at].trim().trim_suffix("=")
      if not key.is_empty() { attributes[key] = parts.get(at + 1) else "" }
    }

    Tag { name, attributes, text_after: text_after else panic("a tag doesn't end") }
  })
}

pub fn Tag.get(self, attribute: Str) -> Str { @attributes.get(attribute) else "" }

fn number(text: Str) -> F64 { text.to_float() else panic("not a number: {text}") }

pub fn inches_of(length: Str) -> F64 {
  if length == "0" { return 0.0 }
  for (unit, per_inch) in [("in", 1.0), ("mm", 25.4), ("pt", 72.0), ("px", 96.0)] {
    if length.strip_suffix(unit) is some(count) { return number(count) / per_inch }
  }

  panic("not a fixed length: {length}")
}

// ## Drawings

// Its size is in inches, and `left` is the x of its left edge.
pub data Drawing { width: F64, height: F64, left: F64, units_per_inch: F64, shapes: List<Tag> }

pub fn drawings_of(sheet: Str) -> List<Drawing> {
  sheet.split_text("<svg ").list()[1..].map(source => {
    tags = tags_of("<svg {source.cut_text("</svg>").0}")
    (width, height) = (inches_of(tags[0].get("width")), inches_of(tags[0].get("height")))
    [left, top, across, down] = tags[0].get("viewBox").words().map(word => number(word))
      else panic("a viewBox has four numbers")

    // If its two scales differed, a browser would use the smaller for both.
    expect top == 0.0 and across / width == down / height
    Drawing { width, height, left, units_per_inch: across / width, shapes: copy tags[1..] }
  })
}

// A point, in inches from a drawing's top left corner.
pub data Point { x: F64, y: F64 }

// This also expects the point to be inside the drawing, since the rest is cut off.
pub fn Drawing.point(self, x: Str, y: Str) -> Point {
  point = Point { x: (number(x) - @left) / @units_per_inch, y: number(y) / @units_per_inch }
  expect 0.0 < point.x < @width and 0.0 < point.y < @height
  point
}

// Returns the two ends of each line that has this class.
pub fn Drawing.lines(self, class: Str) -> List<(Point, Point)> {
  @shapes
    .filter(shape => shape.name == "line" and shape.get("class") == class)
    .map(line => (@point(line.get("x1"), line.get("y1")), @point(line.get("x2"), line.get("y2"))))
}

// Returns how far each of those lines is from the drawing's left edge, and expects it to be square.
pub fn Drawing.uprights(self, class: Str) -> List<F64> {
  @lines(class).map(((top, bottom)) => {
    expect top.x == bottom.x and top.y < bottom.y
    top.x
  })
}

// Returns the corners of each polygon that has this class.
pub fn Drawing.polygons(self, class: Str) -> List<List<Point>> {
  @shapes.filter(shape => shape.name == "polygon" and shape.get("class") == class).map(polygon => {
    polygon.get("points").words().map(pair => {
      (x, y) = pair.cut(',')
      @point(x, y else "")
    })
  })
}

// A point is inside a polygon if an odd number of its sides pass to the left of it.
pub fn Point.is_inside(self, corners: [Point]) -> Bool {
  var is_inside = false
  for at, a in corners {
    b = corners[(at + 1) % corners.size]
    if (a.y < @y) != (b.y < @y) and a.x + (b.x - a.x) * (@y - a.y) / (b.y - a.y) < @x {
      is_inside = not is_inside
    }
  }

  is_inside
}

// ## The page
// This isn't a browser. It knows what the sheet's few elements and styles do, and refuses any
// other, so that whoever adds one has to decide here whether it can move or shrink a drawing.

pub type Misprint =
  | not_understood(Text)
  | is_missing(Text)
  | too_near_edge
  | too_wide
  | too_tall
  | hard_to_read

table known_attributes(element: Str) -> Str? {
  "!doctype" or "html" or "meta"    => "html lang charset"
  "title" or "style" or "h1" or "p" => "class"
  "figure" or "figcaption"          => ""
  "form"                            => "class method action"
  "button"                          => ""
  "table" or "thead" or "tbody" or "tr" or "td" => ""
  "th"                              => "colspan"
  "svg"                             => "width height viewBox"
  "line"                            => "class x1 y1 x2 y2"
  "rect"                            => "class x y width height"
  "polygon"                         => "class points"
  "text"                            => "x y transform text-anchor"
  else                              => none
}

table known_properties(selector: Str) -> Str {
  "@page"                   => "margin"
  "body"                    => "margin max-width overflow-wrap font color background"
  "figure"                  => "margin break-inside"
  "svg"                     => "display"
  "svg line"                => "stroke stroke-width"
  "svg text"                => "font-size dominant-baseline"
  "svg .pin" or "svg .tail" => "fill"
  "svg .join"               => "stroke-dasharray"
  "h1"                      => "margin font-size"
  ".warning"                => "border padding font-weight"
  ".sign-out"               => "text-align display"
  "table"                   => "border-collapse font-variant-numeric"
  "th, td"                  => "border-bottom padding text-align"
  "tr"                      => "break-inside"
  else                      => ""
}

// Each drawing has to be in a figure of its own, with nothing else around it.
fn check_elements(sheet: Str) {
  var open = List<Text>()
  for tag in tags_of(sheet) {
    if tag.name.starts_with("/") {
      _ = open.pop()
      continue
    }

    known = known_attributes(tag.name) else fail Misprint.not_understood(tag.name)
    for attribute, _ in tag.attributes {
      if not known.words().has(attribute) { fail Misprint.not_understood(attribute) }
    }

    if tag.name == "svg" and open != ["html", "figure"] {
      fail Misprint.not_understood(open.join(" "))
    }

    // That's the class that's kept off the paper.
    if tag.name == "form" and tag.get("class") != "sign-out" {
      fail Misprint.is_missing("sign-out")
    }

    if not "!doctype meta line rect polygon".words().has(tag.name) { open.push(tag.name) }
  }
}

// The value that each selector's property has in print, where the last one wins.
data Style { values: Map<(Text, Text), Text> = Map() }

fn style_of(sheet: Str) -> Style {
  var style = Style {}
  css = tags_of(sheet).filter(tag => tag.name == "style").map(tag => tag.text_after).join("")
  for rule in css.replace("@media print \{", "").split('}') {
    (selector, declarations) = rule.trim().cut('{')
    for declaration in (declarations else "").split(';') {
      if declaration.is_blank() { continue }
      (property, value) = declaration.trim().cut(':')
      if not known_properties(selector.trim()).words().has(property) or declaration.has('!') {
        fail Misprint.not_understood("{selector.trim()} {property}")
      }

      style.values[(selector.trim(), property)] = (value else "").trim()
    }
  }

  style
}

// A browser's defaults won't do: they'd indent a figure, and leave a line with no ink.
fn Style.get(self, selector: Str, property: Str) -> Str {
  @values.get((selector, property)) else fail Misprint.is_missing("{selector} {property}")
}

// Returns the top, right, bottom and left margins, in inches. An `auto` only takes spare room.
fn Style.margins(self, selector: Str) -> [F64; 4] {
  given = @get(selector, "margin").words().map(it => if it == "auto" { 0.0 } else { inches_of(it) })
  if given.any(margin => margin < 0.0) { fail Misprint.too_near_edge }
  right = given.get(1) else given[0]
  [given[0], right, given.get(2) else given[0], given.get(3) else right]
}

// A generous width for text in ems, from DejaVu Sans, which is about the widest that a system uses.
pub fn ems_of(text: Str, is_bold: Bool = false) -> F64 {
  narrow = text.bytes.count(byte => " /()-filt".has(byte))
  (0.4 * F64(narrow) + 0.66 * F64(text.size - narrow)) * if is_bold { 1.15 } else { 1.0 }
}

// How wide the table is if no cell wraps. A heading over several columns is left out, and may wrap.
fn table_width(sheet: Str, style: Style) -> F64 {
  em = inches_of(style.get("body", "font").cut('/').0)
  [_, right, _, left] = style.get("th, td", "padding").words().map(it => inches_of(it))
    else fail Misprint.not_understood("th, td padding")

  var columns = Map<Int, F64>(), column = 0
  for tag in tags_of(sheet) {
    if tag.name == "tr" { column = 0 }
    if not ["th", "td"].has(tag.name) or tag.attributes.has("colspan") { continue }
    edit widest = columns.get_or_insert(column, 0.0)
    widest = max(widest, left + em * ems_of(tag.text_after, is_bold: tag.name == "th") + right)
    column += 1
  }

  columns.values().sum()
}

pub table Paper | width: F64 | height: F64 {
  letter        | 8.5        | 11.0
  a4            | 8.267      | 11.692
}

// Most printers can't reach the last quarter inch.
const least_margin = 0.25
const caption_height = 1.0

// Fails unless the table and each drawing fit whole on upright paper, and the lines can be seen. A
// browser shrinks the whole print if any of it is too wide.
pub fn check_prints_whole(sheet: Str, paper: Paper) {
  check_elements(sheet)
  style = style_of(sheet)
  for (selector, property, value) in [
    ("body", "overflow-wrap", "anywhere"),  // Or a long name would widen the page.
    ("figure", "break-inside", "avoid"),
    ("svg", "display", "block"),
    ("svg line", "stroke", "#000"),
    ("svg .tail", "fill", "none"),
    ("svg .pin", "fill", "#ddd"),
    (".sign-out", "display", "none"),
  ] {
    if style.get(selector, property) != value { fail Misprint.is_missing("{selector} {property}") }
  }

  (page, body, figure) = (style.margins("@page"), style.margins("body"), style.margins("figure"))
  if page.any(margin => margin < least_margin) { fail Misprint.too_near_edge }
  _ = style.margins("h1")  // A negative one would widen the page.
  body_width = min(
    paper.width - page[1] - page[3] - body[1] - body[3],
    inches_of(style.get("body", "max-width")),
  )
  if table_width(sheet, style) > body_width { fail Misprint.too_wide }
  room_across = body_width - figure[1] - figure[3]
  room_down = paper.height - page[0] - page[2] - figure[0] - figure[2] - caption_height

  for drawing in drawings_of(sheet) {
    if drawing.width > room_across { fail Misprint.too_wide }
    if drawing.height > room_down { fail Misprint.too_tall }

    // Marks can be a sixty-fourth apart, and mustn't run together.
    line_width = number(style.get("svg line", "stroke-width")) / drawing.units_per_inch
    if not (1.0 / 300.0 <= line_width <= 1.0 / 128.0) { fail Misprint.hard_to_read }
  }
}
