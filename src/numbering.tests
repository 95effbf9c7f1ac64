test "the three numbers of October 1980 each beat the last, unless they're plain" {
  scheme = each(Scheme.all)
  expect scheme.beats(40, 8) and scheme.beats(44, 40)
  expect scheme.beats(8, 44) == (scheme != :plain)
}

test "a restarted source loses to the whole circle only on the lollipop" {
  old_number = each(0..=63)
  expect Scheme.lollipop.beats(old_number, Scheme.lollipop.first())
  expect Scheme.circle.beats(old_number, Scheme.circle.first()) == (1 <= old_number <= 32)
}

test "a circle counts on from 63 to 0, where plain numbers run out" {
  expect Scheme.circle.after(63) == 0 and Scheme.lollipop.after(63) == 0
  expect Scheme.plain.after(63) is none and Scheme.plain.after(62) == 63
  expect Scheme.lollipop.after(-1) == 0
}

test flip {
  44, 2  => 40
  40, 5  => 8
  8, 5   => 40
  -64, 0 => -63
  -1, 5  => -33
}

test "a flip changes the number, and a second one mends it" (number: Number, bit: Bit) {
  expect flip(number, bit) != number and flip(flip(number, bit), bit) == number
}
