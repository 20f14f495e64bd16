fn board(width: Length, tail_count: TailCount, ratio: Ratio, min_pin: Length) -> Board {
  Board { width, tail_count, ratio, min_pin }
}

test "a board that divides evenly gets its exact ratio" {
  joint = lay_out(board(384, 4, 3, 8))
  expect joint.fit == :as_asked
  expect joint.end().half_pins == [12, 12]
  expect joint.end().tails == [72, 72, 72, 72]
  expect joint.end().pins == [24, 24, 24]
  expect joint.end().marks == [12, 84, 108, 180, 204, 276, 300, 372]
}

test "the sixty-fourths that are left over are shared out" {
  joint = lay_out(board(371, 5, 2.5, 8))
  expect joint.end().half_pins == [11, 11]
  expect joint.end().tails == [53, 53, 53, 53, 53]
  expect joint.end().pins == [21, 21, 21, 21]

  expect lay_out(board(372, 5, 2.5, 8)).end().tails == [53, 53, 54, 53, 53]
  expect lay_out(board(373, 5, 2.5, 8)).end().tails == [54, 53, 53, 53, 54]
  expect lay_out(board(380, 5, 2.5, 8)).end().pins == [22, 21, 21, 22]
}

test "an odd sixty-fourth goes to whichever of the tails and the pins has a middle piece" {
  joint = lay_out(board(382, 5, 2.5, 8))
  expect joint.fit == :as_asked and joint.end().half_pins == [11, 11]
  expect joint.end().tails == [55, 54, 54, 54, 55] and joint.end().pins == [22, 22, 22, 22]

  expect lay_out(board(385, 4, 3, 8)).end().tails == [72, 72, 72, 72]
  expect lay_out(board(385, 4, 3, 8)).end().pins == [24, 25, 24]

  // Here a wider pin would be more than a sixty-fourth off its exact 24.75.
  expect lay_out(board(198, 2, 3, 8)).end().tails == [75, 75]
  expect lay_out(board(198, 2, 3, 8)).end().pins == [24]
}

test "a widened piece is only more than the minimum in the middle, where symmetry needs it" {
  even = lay_out(board(384, 4, 6, 16))
  expect even.fit == :pins_widened and even.end().half_pins == [8, 8]
  expect even.end().tails == [80, 80, 80, 80] and even.end().pins == [16, 16, 16]

  odd = lay_out(board(385, 4, 6, 16))
  expect odd.fit == :pins_widened and odd.end().pins == [16, 17, 16]
  expect odd.end().marks == [8, 88, 104, 184, 201, 281, 297, 377]

  joint = lay_out(board(385, 3, 0.1, 16))
  expect joint.fit == :tails_widened
  expect joint.end().half_pins == [56, 56]
    and joint.end().tails == [16, 17, 16]
    and joint.end().pins == [112, 112]
}

test "pins that the ratio would make too small are widened to the minimum" {
  joint = lay_out(board(384, 4, 15, 16))
  expect joint.end().half_pins == [8, 8] and joint.end().pins == [16, 16, 16]
  expect joint.end().tails == [80, 80, 80, 80]
  expect joint.fit == :pins_widened

  // At this ratio a pin is exactly the minimum.
  expect lay_out(board(384, 4, 5, 16)).fit == :as_asked
}

test "tails that the ratio would make too small are widened to the minimum" {
  joint = lay_out(board(384, 3, 0.1, 16))
  expect joint.fit == :tails_widened
  expect joint.end().half_pins == [56, 56]
    and joint.end().tails == [16, 16, 16]
    and joint.end().pins == [112, 112]

  // At this ratio a tail is exactly the minimum.
  expect lay_out(board(384, 4, 0.2, 16)).fit == :as_asked
  expect lay_out(board(383, 4, 0.2, 16)).fit == :tails_widened
}

test "a sixty-fourth that the half-pins can't share goes to a pin, and not to a widened tail" {
  joint = lay_out(board(17, 2, 0.001, 4))
  expect joint.fit == :tails_widened
  expect joint.end().half_pins == [2, 2] and joint.end().tails == [4, 4] and joint.end().pins == [5]

  // With one tail, there's no pin to give it to.
  expect lay_out(board(64, 1, 0.001, 4)).end().tails == [4]
  expect lay_out(board(65, 1, 0.001, 4)).end().tails == [5]
}

test "the half-pins give up their share to widened tails" {
  joint = lay_out(board(7, 2, 0.001, 1))
  expect joint.end().half_pins == [1, 1] and joint.end().tails == [1, 1] and joint.end().pins == [3]
  joint_with_room = lay_out(board(11, 2, 0.001, 1))
  expect joint_with_room.end().half_pins == [2, 2] and joint_with_room.end().pins == [5]
}

test "half-pins beside widened pins are half the minimum, rounded up" {
  expect lay_out(board(384, 4, 15, 15)).end().half_pins == [8, 8]
  expect lay_out(board(121, 4, 3, 15)).end().half_pins == [8, 8]
  expect lay_out(board(120, 4, 3, 15)) fails TooNarrow { needed: 121 }
}

test "the minimum holds for a joint with one tail too" {
  joint = lay_out(board(64, 1, 31, 16))
  expect joint.fit == :pins_widened
  expect joint.end().half_pins == [8, 8]
    and joint.end().tails == [48]
    and joint.end().pins.is_empty()
  expect joint.end().marks == [8, 56]

  // Its pin is the two half-pins together, which here are exactly the minimum.
  expect lay_out(board(64, 1, 3, 16)).fit == :as_asked
  expect lay_out(board(31, 1, 3, 16)) fails TooNarrow { needed: 32 }
  expect lay_out(board(2, 1, 3, 1)) fails TooNarrow { needed: 3 }
}

test "a board is refused until it has room for every tail and pin" {
  expect lay_out(board(each(128, 255), 8, 3, 16)) fails TooNarrow { needed: 256 }
  joint = lay_out(board(256, 8, 3, 16))
  expect joint.fit == :pins_widened and joint.end().half_pins == [8, 8]
  expect joint.end().tails == List.filled(8, 16) and joint.end().pins == List.filled(7, 16)
}

test "an odd minimum needs a sixty-fourth more, for the half-pins" {
  expect lay_out(board(20, 2, 1, 5)) fails TooNarrow { needed: 21 }
  joint = lay_out(board(21, 2, 1, 5))
  expect joint.fit == :as_asked
  expect joint.end().half_pins == [3, 3] and joint.end().tails == [5, 5] and joint.end().pins == [5]
}

test "widths read the same from either edge, unless an odd one has no middle to go in" {
  (count, extra) = (each(1..=9), each(0..9))
  if extra >= count or (count % 2 == 0 and extra % 2 == 1) { return }
  widths = spread(20 * count + extra, count)
  expect widths == widths.reversed()

  // Apart from an odd one in the middle, the wider ones are at the ends.
  expect widths[..count / 2].reversed().is_sorted()
}

test "from the narrowest board up, each joint can be cut and reads the same from either edge" {
  for tail_count in 1..=8 {
    for min_pin in 1..=6 {
      smallest_pieces =
        List.filled(2 * tail_count - 1, min_pin) + List.filled(2, min_pin.ceil_div(2))
      for width in smallest_pieces.sum()..smallest_pieces.sum() + 60 {
        for ratio in [Ratio(0.001), 0.5, 0.9, 1, 1.1, 2.5, 1000] {
          joint = lay_out(board(width, tail_count, ratio, min_pin))
          expect joint.end().marks.map(mark => width - mark).reversed() == joint.end().marks
          expect (joint.end().tails + joint.end().pins).all(piece => piece >= min_pin)
          expect joint.end().half_pins.all(half => 2 * half >= min_pin)
        }
      }
    }
  }
}

// ## Sloped joints

fn Board.sloped(self, thickness: Thickness, slope: Slope) -> Board {
  Board { ..self, thickness, slope }
}

fn Layout.at_baseline(self) -> Pieces { (@baseline else panic("it's square")).value }

test "at the baseline, each side of a tail has moved inward by the run" {
  joint = lay_out(board(384, 4, 3, 8).sloped(48, 8))
  expect joint.fit == :as_asked and joint.run == 6
  expect joint.end().half_pins == [12, 12] and joint.end().tails == [72, 72, 72, 72]
  expect joint.end().pins == [24, 24, 24]
  expect joint.at_baseline() == Pieces {
    half_pins: [18, 18],
    tails: [60, 60, 60, 60],
    pins: [36, 36, 36],
    marks: [18, 78, 114, 174, 210, 270, 306, 366],
  }
}

test "the run is rounded to the nearest, with a half going up, and is at least 1" {
  for (thickness, slope, run) in [
    (Thickness(32), Slope(6), 5),
    (44, 8, 6),
    (44, 8.001, 5),
    (48, 7, 7),
    (48, 6.5, 7),
    (4, 20, 1),
    (1, 2, 1),
  ] {
    expect lay_out(board(384, 4, 3, 8).sloped(thickness, slope)).run == run
  }

  expect lay_out(board(387, 1, 3, 1).sloped(384, 2)).run == 192
}

test "a sloped board is refused until its tails have room to narrow" {
  expect lay_out(board(191, 4, 1, 16)).fit == :as_asked
  expect lay_out(board(191, 4, 1, 16).sloped(48, 6)) fails TooNarrow { needed: 192 }

  for (ratio, fit) in [(Ratio(1), Fit.tails_widened), (3, :pins_widened)] {
    joint = lay_out(board(192, 4, ratio, 16).sloped(48, 6))
    expect joint.fit == fit and joint.end().half_pins == [8, 8]
    expect joint.end().tails == [32, 32, 32, 32] and joint.end().pins == [16, 16, 16]

    baseline = joint.at_baseline()
    expect joint.run == 8 and baseline.half_pins == [16, 16]
    expect baseline.tails == [16, 16, 16, 16] and baseline.pins == [32, 32, 32]
  }
}

test "tails that the slope would make too narrow are widened to their least" {
  joint = lay_out(board(241, 3, 1, 16).sloped(64, 4))
  expect joint.fit == :tails_widened and joint.run == 16
  expect joint.end().half_pins == [16, 16]
    and joint.end().tails == [48, 49, 48]
    and joint.end().pins == [32, 32]
  expect joint.at_baseline() == Pieces {
    half_pins: [32, 32],
    tails: [16, 17, 16],
    pins: [64, 64],
    marks: [32, 48, 112, 129, 193, 209],
  }

  just_enough = lay_out(board(64, 1, 1, 16).sloped(48, 6))
  expect just_enough.fit == :as_asked and just_enough.end().marks == [16, 48]
  thicker = lay_out(board(64, 1, 1, 16).sloped(54, 6))
  expect thicker.fit == :tails_widened and thicker.end().marks == [15, 49]
  expect just_enough.at_baseline().marks == [24, 40] and thicker.at_baseline().marks == [24, 40]
}

test "a square joint's tail that was rounded below the least is rounded the other way" {
  expect lay_out(board(49, 1, 2.5, 5)).end().tails == [35]
  expect lay_out(board(49, 1, 2.5, 5).sloped(30, 2)).end().tails == [35]

  expect lay_out(board(45, 1, 2, 4)).end().tails == [29]
  joint = lay_out(board(45, 1, 2, 4).sloped(26, 2))
  expect joint.fit == :as_asked and joint.end().tails == [31] and joint.end().half_pins == [7, 7]
}

test "a sloped joint that's as asked has the square one's widths, if those tails are wide enough" {
  (tail_count, min_pin, run) = (each(1..=6), each(1..=4), each(1..=3))
  for width in 1..=160 {
    for ratio in [Ratio(0.5), 1, 1.1, 1.5, 2, 2.5, 3, 7] {
      square_board = board(width, tail_count, ratio, min_pin)
      joint = lay_out(square_board.sloped(8 * run, 8)) catch _ { continue }
      square = lay_out(square_board)
      if joint.fit == :as_asked and square.end().tails.all(tail => tail >= min_pin + 2 * run) {
        expect joint.end().marks == square.end().marks
      }
    }
  }
}

// ## Half-pins of a chosen width

fn Board.with_half_pin(self, half_pin: Length) -> Board { Board { ..self, half_pin } }

test "the tails and full pins share the wood between the chosen half-pins" {
  square = board(400, 4, 3, 8).with_half_pin(20)
  for joint in [lay_out(square), lay_out(square.sloped(48, 8))] {
    expect joint.fit == :as_asked and joint.end().half_pins == [20, 20]
    expect joint.end().tails == [72, 72, 72, 72] and joint.end().pins == [24, 24, 24]
    expect joint.end().marks == [20, 92, 116, 188, 212, 284, 308, 380]
  }

  baseline = lay_out(square.sloped(48, 8)).at_baseline()
  expect baseline.half_pins == [26, 26]
  expect baseline.tails == [60, 60, 60, 60] and baseline.pins == [36, 36, 36]
}

test "a chosen half-pin needn't be half of a full pin" {
  joint = lay_out(board(256, 3, 14, 4).with_half_pin(16))
  expect joint.fit == :as_asked and joint.end().half_pins == [16, 16]
  expect joint.end().tails == [71, 72, 71] and joint.end().pins == [5, 5]
  expect joint.end().marks == [16, 87, 92, 164, 169, 240]

  without = lay_out(board(256, 3, 14, 4))
  expect without.end().half_pins == [3, 3]
    and without.end().tails == [79, 80, 79]
    and without.end().pins == [6, 6]
}

test "widened pins leave the chosen half-pins alone" {
  joint = lay_out(board(201, 4, 8, 8).with_half_pin(16))
  expect joint.fit == :pins_widened and joint.end().half_pins == [16, 16]
  expect joint.end().tails == [36, 36, 36, 36] and joint.end().pins == [8, 9, 8]
}

test "widened tails leave the chosen half-pins alone" {
  joint = lay_out(board(241, 3, 1, 16).with_half_pin(24).sloped(64, 4))
  expect joint.fit == :tails_widened and joint.end().half_pins == [24, 24]
  expect joint.end().tails == [48, 49, 48] and joint.end().pins == [24, 24]

  baseline = joint.at_baseline()
  expect baseline.half_pins == [40, 40]
  expect baseline.tails == [16, 17, 16] and baseline.pins == [56, 56]
}

test "a board is refused until it has room between the chosen half-pins" {
  crowded = board(384, 4, 3, 16)
  joint = lay_out(crowded.with_half_pin(136))
  expect joint.fit == :pins_widened and joint.end().half_pins == [136, 136]
  expect joint.end().tails == [16, 16, 16, 16] and joint.end().pins == [16, 16, 16]

  expect lay_out(crowded.with_half_pin(137)) fails TooNarrow { needed: 386 }
  expect lay_out(crowded.with_half_pin(136).sloped(48, 8)) fails TooNarrow { needed: 432 }
  expect lay_out(crowded.with_half_pin(76_800)) fails TooNarrow { needed: 153_712 }
}

test "a single tail takes all the wood between the chosen half-pins, whatever the ratio" {
  single = board(64, 1, each(Ratio(0.001), 8, 1000), 16)
  joint = lay_out(single.with_half_pin(20))
  expect joint.fit == :as_asked and joint.end().tails == [24] and joint.end().marks == [20, 44]
  expect lay_out(single.with_half_pin(25)) fails TooNarrow { needed: 66 }
}

test "an odd sixty-fourth between chosen half-pins goes to the middle piece" {
  // The exact tail is 16.5, and the exact pin 33.
  joint = lay_out(board(86, 2, 0.5, 8).with_half_pin(10))
  expect joint.fit == :as_asked and joint.end().tails == [16, 16] and joint.end().pins == [34]
}

test "a chosen half-pin still has to be half of the minimum, rounded up, however wide the board" {
  chest = board(each(10, 384, 76_800), each(1, 4), 3, each(15, 16))
  for asked in [
    chest.with_half_pin(1),
    chest.with_half_pin(7),
    chest.with_half_pin(7).sloped(48, 8),
  ] {
    expect lay_out(asked) fails HalfPinTooSmall { least: 8 }
  }

  if chest.width > 10 {
    expect lay_out(chest.with_half_pin(8)).end().half_pins == [8, 8]
  }
}

// ## Rounding

test "where the rules allow more than one rounding, a board keeps the one that it has" {
  plain = lay_out(board(1024, 6, 2.5, 12))
  expect plain.fit == :as_asked and plain.end().half_pins == [24, 24]
  expect plain.end().tails == List.filled(6, 122) and plain.end().pins == [49, 49, 48, 49, 49]

  chosen = lay_out(board(600, 6, 3, 8).with_half_pin(17))
  expect chosen.fit == :as_asked and chosen.end().half_pins == [17, 17]
  expect chosen.end().tails == [74, 74, 73, 73, 74, 74]
    and chosen.end().pins == [25, 25, 24, 25, 25]

  joint = lay_out(board(705, 6, 4, 12).sloped(40, 7))
  expect joint.fit == :as_asked and joint.run == 6 and joint.end().half_pins == [12, 12]
  expect joint.end().tails == List.filled(6, 94) and joint.end().pins == [24, 23, 23, 23, 24]

  baseline = joint.at_baseline()
  expect baseline.half_pins == [18, 18]
  expect baseline.tails == List.filled(6, 82) and baseline.pins == [36, 35, 35, 35, 36]
}
