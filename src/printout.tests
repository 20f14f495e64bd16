// Helpers that measure a sheet as it would be printed. They only go by the page's text.

pub data Tag { name: Text, attributes: Map<Text, Text>, text_after: Text }

// Returns each tag in order. A closing tag's name begins with a slash.
pub fn tags_of(html: Str) -> List<Tag> {
  html.split('<').list()[1..].map(source => {
    (inside, text_after) = source.cut('>')
    (name, rest) = inside.trim_suffix("/").cut(' ')
    parts = (rest else "").replace("\"", "'").split('\'').map(part => copy part)
    var attributes = Map<Text, Text>()
    for at in 0..parts.size by 2 {
      key = parts[at].trim().trim_suffix("=")
      if not key.is_empty() { attributes[key] = parts.get(at + 1) else "" }
    }

    Tag { name, attributes, text_after: text_after else panic("a tag doesn't end") }
  })
}

pub fn Tag.get(self, attribute: Str) -> Str { @attributes.get(attribute) else "" }

fn number(text: Str) -> F64 { text.to_float() else panic("not a number: {text}") }

pub fn inches_of(length: Str) -> F64 {
  if length == "0" { return 0.0 }
  for (unit, per_inch) in [("in", 1.0), ("mm", 25.4), ("pt", 72.0), ("px", 96.0)] {
    if length.strip_suffix(unit) is some(count) { return number(count) / per_inch }
  }

  panic("not a fixed length: {length}")
}

// ## Drawings

// Its size is in inches, and `left` is the x of its left edge.
pub data Drawing { width: F64, height: F64, left: F64, units_per_inch: F64, shapes: List<Tag> }

pub fn drawings_of(sheet: Str) -> List<Drawing> {
  sheet.split_text("<svg ").list()[1..].map(source => {
    tags = tags_of("<svg {source.cut_text("</svg>").0}")
    (width, height) = (inches_of(tags[0].get("width")), inches_of(tags[0].get("height")))
    [left, top, across, down] = tags[0].get("viewBox").words().map(word => number(word))
      else panic("a viewBox has four numbers")

    // If its two scales differed, a browser would use the smaller for both.
    expect top == 0.0 and across / width == down / height
    Drawing { width, height, left, units_per_inch: across / width, shapes: copy tags[1..] }
  })
}

// A point, in inches from a drawing's top left corner.
pub data Point { x: F64, y: F64 }

// This also expects the point to be inside the drawing, since the rest is cut off.
pub fn Drawing.point(self, x: Str, y: Str) -> Point {
  point = Point { x: (number(x) - @left) / @units_per_inch, y: number(y) / @units_per_inch }
  expect 0.0 < point.x < @width and 0.0 < point.y < @height
  point
}

// Returns the two ends of each line that has this class.
pub fn Drawing.lines(self, class: Str) -> List<(Point, Point)> {
  @shapes
    .filter(shape => shape.name == "line" and shape.get("class") == class)
    .map(line => (@point(line.get("x1"), line.get("y1")), @point(line.get("x2"), line.get("y2"))))
}

// Returns how far each of those lines is from the drawing's left edge, and expects it to be square.
pub fn Drawing.uprights(self, class: Str) -> List<F64> {
  @lines(class).map(((top, bottom)) => {
    expect top.x == bottom.x and top.y < bottom.y
    top.x
  })
}
