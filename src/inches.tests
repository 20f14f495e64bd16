expect text(0) == "0" and text(64) == "1" and text(1) == "1/64" and text(32) == "1/2"
expect text(300) == "4 11/16" and text(76_799) == "1199 63/64"

test "every length up to the widest board reads back, and is in its lowest terms" {
  for length in 0..=76_800 {
    var total = 0
    for word in text(length).words() {
      (top, bottom) = word.cut('/')
      numerator = top.to_int() else panic("not a number")
      denominator = (bottom else "1").to_int() else panic("not a number")
      expect 64 % denominator == 0 and (bottom is none or numerator % 2 == 1)
      total += numerator * 64 / denominator
    }

    expect total == length
  }
}
