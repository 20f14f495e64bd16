fn board(width: Length, tail_count: TailCount, ratio: Ratio, min_pin: Length) -> Board {
  Board { width, tail_count, ratio, min_pin }
}

test "a board that divides evenly gets its exact ratio" {
  joint = lay_out(board(384, 4, 3, 8))
  expect joint.fit == :as_asked
  expect joint.half_pins == [12, 12]
  expect joint.tails == [72, 72, 72, 72]
  expect joint.pins == [24, 24, 24]
  expect joint.marks == [12, 84, 108, 180, 204, 276, 300, 372]
}

test "the sixty-fourths that are left over are shared out" {
  joint = lay_out(board(371, 5, 2.5, 8))
  expect joint.half_pins == [11, 11]
  expect joint.tails == [53, 53, 53, 53, 53]
  expect joint.pins == [21, 21, 21, 21]

  expect lay_out(board(372, 5, 2.5, 8)).tails == [53, 53, 54, 53, 53]
  expect lay_out(board(373, 5, 2.5, 8)).tails == [54, 53, 53, 53, 54]
  expect lay_out(board(380, 5, 2.5, 8)).pins == [22, 21, 21, 22]
  expect lay_out(board(382, 5, 2.5, 8)).pins == [22, 22, 21, 22]
}

test "pins that the ratio would make too small are widened to the minimum" {
  joint = lay_out(board(384, 4, 15, 16))
  expect joint.half_pins == [8, 8] and joint.pins == [16, 16, 16]
  expect joint.tails == [80, 80, 80, 80]
  expect joint.fit == :pins_widened

  // At this ratio a pin is exactly the minimum.
  expect lay_out(board(384, 4, 5, 16)).fit == :as_asked
}

test "tails that the ratio would make vanish get a sixty-fourth" {
  joint = lay_out(board(64, 2, 0.01, 4))
  expect joint.fit == :tails_widened
  expect joint.half_pins == [16, 16] and joint.tails == [1, 1] and joint.pins == [30]
}

test "a sixty-fourth that the half-pins can't share goes to a pin, and not to a widened tail" {
  joint = lay_out(board(9, 2, 0.001, 4))
  expect joint.fit == :tails_widened
  expect joint.half_pins == [1, 1] and joint.tails == [1, 1] and joint.pins == [5]

  // With one tail, there's no pin to give it to.
  expect lay_out(board(64, 1, 0.001, 4)).tails == [2]
  expect lay_out(board(65, 1, 0.001, 4)).tails == [1]
}

test "the half-pins give up their share to widened tails" {
  joint = lay_out(board(7, 2, 0.001, 1))
  expect joint.half_pins == [1, 1] and joint.tails == [1, 1] and joint.pins == [3]
  joint_with_room = lay_out(board(11, 2, 0.001, 1))
  expect joint_with_room.half_pins == [2, 2] and joint_with_room.pins == [5]
}

test "half-pins beside widened pins are half the minimum, or as wide as there's room for" {
  expect lay_out(board(384, 4, 15, 15)).half_pins == [8, 8]
  expect lay_out(board(68, 4, 3, 16)).half_pins == [8, 8]
  expect lay_out(board(67, 4, 3, 16)).half_pins == [7, 7]
}

test "a joint with one tail has no full pin, so any minimum will do" {
  joint = lay_out(board(64, 1, 3, 640))
  expect joint.half_pins == [8, 8] and joint.tails == [48] and joint.pins.is_empty()
  expect joint.marks == [8, 56]
}

test "a board is refused when it's one sixty-fourth too narrow" {
  expect lay_out(board(53, 4, 3, 16)) fails TooNarrow { needed: 54 }
  joint = lay_out(board(54, 4, 3, 16))
  expect joint.half_pins == [1, 1] and joint.tails == [1, 1, 1, 1] and joint.pins == [16, 16, 16]

  expect lay_out(board(2, 1, 3, 1)) fails TooNarrow { needed: 3 }
}

test "widths read the same from either edge, unless an odd one has no middle to go in" {
  (count, extra) = (each(1..=9), each(0..9))
  if extra >= count or (count % 2 == 0 and extra % 2 == 1) { return }
  widths = spread(20 * count + extra, count)
  expect widths == widths.reversed()
}
