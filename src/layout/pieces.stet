// Turns a board's shares into its pieces' widths and marks.
part of layout

fn Board.end_from(self, shares: Shares) -> Pieces {
  proved require can_be_laid_out(self) and are_right_shares(self, shares)
  claim never panics
  claim is_right_end(self, result)

  tails = spread(shares.tails, @tail_count)
  pins = spread(shares.pins, @tail_count - 1)
  marks = marks_between(shares.half_pin, tails, pins)
  end = Pieces { half_pins: [shares.half_pin, shares.half_pin], tails, pins, marks }
  proof right_shares_make_a_right_end(self, shares, end)
  end
}

// Divides `total` into `count` widths that differ by at most one. The wider ones go in pairs at the
// two ends, and an odd one in the middle, so that the joint looks the same from either edge.
fn spread(total: Int, count: Int) -> List<Length> {
  require 0 <= count <= total <= max_length, count > 0 or total == 0
  claim result.size == count and result.sum() == total
  claim every width in result { total / count <= width <= total.ceil_div(count) }
  claim every width in result {
    every other in result { width - other <= 1 }
  }

  claim if count % 2 == 1 or total % 2 == 0 { is_symmetrical(result) }
  claim if count % 2 == 1 and total % count == 1 {
    every i, width in result {
      width == total / count + if 2 * i + 1 == count { 1 } else { 0 }
    }
  }

  if count == 0 { return [] }
  (narrow, extra) = (total / count, total % count)
  if extra == 0 { return List<Length>.filled(count, narrow) }

  end = List<Length>.filled(extra / 2, narrow + 1)
  middle = List<Length>.filled(extra % 2, narrow + 1)
  left = List<Length>.filled((count - extra) / 2, narrow)
  right = List<Length>.filled(count - extra - left.size, narrow)
  end + left + middle + right + end
}

fn marks_between(half_pin: Length, tails: [Length], pins: [Length]) -> List<Length> {
  require tails.size == pins.size + 1
  proved require half_pin + tails.sum() + pins.sum() <= max_length
  claim result.size == 2 * tails.size and result[0] == half_pin
  claim result[result.size - 1] == half_pin + tails.sum() + pins.sum()
  claim every i, tail in tails { result[2 * i + 1] - result[2 * i] == tail }
  claim every i, pin in pins { result[2 * i + 2] - result[2 * i + 1] == pin }

  var marks: List<Length> = [half_pin, half_pin + tails[0]]
  for at, pin in pins {
    invariant marks.size == 2 * at + 2 and marks[0] == half_pin
    invariant marks[2 * at + 1] == half_pin + tails[..at + 1].sum() + pins[..at].sum()

    tail_start = marks[2 * at + 1] + pin
    marks.extend([tail_start, tail_start + tails[at + 1]])
  }

  marks
}

// Each side of a tail gives one run to the pin beside it.
fn Board.baseline_below(self, end: Pieces) -> Pieces {
  proved require meets_rules(self, end) and marks_divide(@width, end)
  proved require reads_same_from_either_edge(@width, end)
  claim never panics
  claim follows_end(end, @run(), result) and can_be_cut(self, result)

  run = @run()
  Pieces {
    half_pins: end.half_pins.map(half => Length(half + run)),
    tails: end.tails.map(tail => Length(tail - 2 * run)),
    pins: end.pins.map(pin => Length(pin + 2 * run)),
    marks: List.filled_by(end.marks.size, at => {
      Length(end.marks[at] + if at % 2 == 0 { run } else { -run })
    }),
  }
}
