// The three ways of numbering updates, and what each of them takes to be newer.

pub type Scheme =
  | circle    // 0 to 63 and round to 0 again, as on the ARPANET
  | lollipop  // a straight run from -64 to -1, which leads onto the same circle
  | plain     // 0 to 63, and no further

// Only the lollipop has numbers below zero.
pub type Number = Int where -64 <= it <= 63
pub type Bit = Int where 0 <= it <= 5

pub const circle_size = 64

// The number that a source starts from when it remembers nothing.
pub fn Scheme.first(self) -> Number {
  if self is :lollipop { -64 } else { 0 }
}

// Returns none when the numbers have run out.
pub fn Scheme.after(self, number: Number) -> Number? {
  claim if result is some(next) { @beats(next, number) }
  claim (result is none) == (self is :plain and number == 63)

  if number < 63 { number + 1 } else if self is :plain { none } else { 0 }
}

pub fn Scheme.is_on_circle(self, number: Number) -> Bool { self is not :plain and number >= 0 }

// How many steps forward it takes to get from one number on the circle to another.
pub fn steps(from: Number, to: Number) -> Int {
  if to >= from { to - from } else { to - from + circle_size }
}

// Whether `challenger` looks newer than `holder`. On the circle, it does if it's less than half a
// lap ahead. Exactly opposite numbers are settled by size, as is any pair that isn't on the circle.
pub fn Scheme.beats(self, challenger: Number, holder: Number) -> Bool {
  // The ARPANET's comparison, as RFC 789 words it.
  claim if self is not :plain and challenger >= 0 and holder >= 0 {
    result
      == ((challenger > holder and challenger - holder <= 32)
        or (challenger < holder and holder - challenger > 32))
  }

  claim if self is :plain or challenger < 0 or holder < 0 { result == (challenger > holder) }

  ahead = steps(holder, challenger)
  if @is_on_circle(challenger) and @is_on_circle(holder) and ahead != circle_size / 2 {
    0 < ahead < circle_size / 2
  } else {
    challenger > holder
  }
}

// Flips one of the six bits that all schemes have. The lollipop's sign isn't among them.
pub fn flip(number: Number, bit: Bit) -> Number {
  claim ((result + 64) ^ (number + 64)) == 1 << bit

  if number < 0 { ((number + 64) ^ (1 << bit)) - 64 } else { number ^ (1 << bit) }
}

// Any two different numbers look fine together, which is why the fault went unseen.
pub proof fn one_of_two_wins(scheme: Scheme, a: Number, b: Number) {
  claim not scheme.beats(a, a)
  claim if a != b { scheme.beats(a, b) != scheme.beats(b, a) }
}

// A chain of numbers that each beat the last, and that closes, lies wholly on the circle.
pub proof fn only_the_circle_closes(scheme: Scheme, chain: [Number]) {
  require chain.size > 0
  require every i in 1..chain.size { scheme.beats(chain[i], chain[i - 1]) }
  require scheme.beats(chain[0], chain[chain.size - 1])

  claim scheme is not :plain and every number in chain { number >= 0 }
}
