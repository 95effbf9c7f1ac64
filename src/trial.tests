fn trials_of(text: Str, limit: Tick) -> List<Trial> { run_all(script.parse(text), limit) }

test "a healthy flood drains, unless time runs out first" {
  text = "network line 6\nat 1 send"
  expect trials_of(text, 7)
    .all(trial => trial.verdict == :drained(7) and trial.up_to_date_since == 6)
  expect trials_of(text, 6).all(trial => trial.verdict == :undecided)
  expect trials_of(text, 5).all(trial => trial.up_to_date_since is none)
}

test "a lull before the last event doesn't count as drained" {
  expect trials_of("link a b\nat 1 send\nat 50 send", 60)
    .all(trial => trial.verdict == :drained(52))
}

test "a limit can't cut off an event" {
  expect trials_of("link a b\nat 50 reboot all", 49) fails LimitTooEarly { last_event: 50 }
  expect trials_of("link a b\nat 50 reboot all", 50).size == 3
}

test "a remedy counts wherever it's written, even in the run's last tick" {
  storm = "source a 44\nat 1 flip b 2 5\nat 1 flip b 5\nat 1 flip b 2"
  cured = "link a b\nat 50 reboot all\n{storm}"
  expect trials_of("link a b\n{storm}", 50)[0].verdict is :endless(_)
  expect trials_of(cured, 49) fails LimitTooEarly { last_event: 50 }
  expect trials_of(cured, 50)[0].verdict == :undecided
  expect trials_of(cured, 52)[0].verdict == :drained(52)
}

// Under circle, in a run of 60 ticks.
fn peek_of(text: Str, tick: RunTick) -> Peek {
  run_all(script.parse(text), 60, tick)[0].peek else panic("it was asked for")
}

test "a peek counts from the latest event up to its tick" {
  text = "link a b\nat 10 send\nat 50 send"
  expect peek_of(text, 9) == Peek { tick: 9, verdict: :drained(1), waiting: 0 }
  expect peek_of(text, 10) == Peek { tick: 10, verdict: :undecided, waiting: 1 }
  expect peek_of(text, 49) == Peek { tick: 49, verdict: :drained(12), waiting: 0 }
  expect peek_of(text, 50) == Peek { tick: 50, verdict: :undecided, waiting: 1 }
  expect peek_of(text, 60) == Peek { tick: 60, verdict: :drained(52), waiting: 0 }
  expect peek_of(text, 61) fails PeekTooLate { last_tick: 60 }
}

test "a peek isn't endless while an event is still to come, even a harmless one" {
  storm = "link a b\nsource a 44\nat 1 flip b 2 5\nat 1 flip b 5\nat 1 flip b 2"
  expect peek_of(storm, 49).verdict is :endless(_)
  expect peek_of("{storm}\nat 50 reboot all", 49).verdict == :undecided
  expect peek_of("{storm}\nat 50 unpatch a", 49).verdict == :undecided
  expect peek_of("{storm}\nat 50 unpatch a", 50).verdict is :endless(_)
}

test "the spans cover every tick" {
  spans = trials_of("network star 4\nat 4 send", 11)[0].spans
  expect spans.map(span => (span.first, span.last, span.peak))
    == [(1, 2, 0), (3, 4, 3), (5, 6, 3), (7, 8, 1), (9, 10, 0), (11, 11, 0)]
}

expect default_limit(script.parse("link a b\nat 5 send")) == 300
expect default_limit(script.parse("link a b\nat 9800 send")) == 10_000
