fn trials_of(text: Str, limit: Tick) -> List<Trial> { run_all(script.parse(text), limit) }

test "a healthy flood drains, unless time runs out first" {
  text = "network line 6\nat 1 send"
  expect trials_of(text, 7)
    .all(trial => trial.verdict == :drained(7) and trial.up_to_date_since == 6)
  expect trials_of(text, 6).all(trial => trial.verdict == :out_of_time)
  expect trials_of(text, 5).all(trial => trial.up_to_date_since is none)
}

test "a lull before the last event doesn't count as drained" {
  expect trials_of("link a b\nat 1 send\nat 50 send", 60)
    .all(trial => trial.verdict == :drained(52))
}

test "a limit can't cut off an event" {
  expect trials_of("link a b\nat 50 reboot all", 49) fails LimitTooEarly { last_event: 50 }
  expect trials_of("link a b\nat 50 reboot all", 50).size == 3
}

test "a remedy counts wherever it's written, even in the run's last tick" {
  storm = "source a 44\nat 1 flip b 2 5\nat 1 flip b 5\nat 1 flip b 2"
  cured = "link a b\nat 50 reboot all\n{storm}"
  expect trials_of("link a b\n{storm}", 50)[0].verdict is :endless(_)
  expect trials_of(cured, 49) fails LimitTooEarly { last_event: 50 }
  expect trials_of(cured, 50)[0].verdict == :out_of_time
  expect trials_of(cured, 52)[0].verdict == :drained(52)
}

test "the spans cover every tick" {
  spans = trials_of("network star 4\nat 4 send", 11)[0].spans
  expect spans.map(span => (span.first, span.last, span.peak))
    == [(1, 2, 0), (3, 4, 3), (5, 6, 3), (7, 8, 1), (9, 10, 0), (11, 11, 0)]
}

expect default_limit(script.parse("link a b\nat 5 send")) == 300
expect default_limit(script.parse("link a b\nat 9800 send")) == 10_000
