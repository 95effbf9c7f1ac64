import ./network { Cause }
import ./numbering { Number }
import ./router { Update }

fn entry(number: Number, cause: Cause) -> Sent {
  Sent { update: Update { number, news: 0, issued_at: 0 }, tick: 0, cause }
}

fn circle_in(history: [Sent]) -> List<Int>? {
  circle = try latest_circle(Rules { scheme: :circle, lifetime: 160 }, history)
  circle.map(each => Int(each.update.number))
}

fn circle_among(numbers: [Number]) -> List<Int>? {
  circle_in(numbers.map(number => entry(number, :read_from(0, 0))))
}

test circle_among {
  []                            => none
  [44, 8, 40]                   => none
  [44, 8, 40, 44]               => [8, 40, 44]
  [44, 8, 40, 44, 8]            => [40, 44, 8]
  [44, 8, 40, 44, 45]           => [8, 40, 44]
  [0, 16, 32, 48, 0]            => [16, 32, 48, 0]
  [0, 16, 32, 48, 0, 30, 48, 0] => [30, 48, 0]
  [44, 40, 8, 44]               => none
}

test "a router's own flips aren't replacements" {
  history = [
    entry(44, :held_at_start),
    entry(8, :damaged),
    entry(40, :damaged),
    entry(44, :damaged),
  ]
  expect circle_in(history) is none
}
