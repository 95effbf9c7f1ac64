fn rules_for(scheme: Scheme) -> Rules { Rules { scheme, lifetime: 200 } }
fn numbered(number: Number) -> Update { Update { number, news: 1, issued_at: 0 } }

test "a relay takes what's newer, or anything if it holds nothing" {
  rules = rules_for(each(Scheme.all))
  expect rules.react(:relay, numbered(5), numbered(6), 1) == numbered(6)
  expect rules.react(:relay, numbered(5), numbered(each(4, 5)), 1) is none
  expect rules.react(:relay, none, numbered(4), 1) == numbered(4)
}

test "a restarted source overtakes its old update, unless it's on the circle" {
  scheme = each(Scheme.all)
  reaction = rules_for(scheme).react(:source(2), numbered(scheme.first()), numbered(20), 7)
  overtaking = Update { number: 21, news: 2, issued_at: 7 }
  expect reaction == if scheme is :circle { numbered(20) } else { overtaking }
}

test "a lollipop's source acts as a relay once it has reached the circle" {
  expect rules_for(:lollipop).react(:source(2), numbered(0), numbered(20), 7) == numbered(20)
}

test "only plain numbers are refreshed, and age out" {
  rules = rules_for(each(Scheme.all))
  ages = rules.scheme == :plain
  expect not rules.is_issue_due(numbered(5), 99) and rules.is_issue_due(numbered(5), 100) == ages
  expect not rules.has_expired(numbered(5), 199) and rules.has_expired(numbered(5), 200) == ages
  expect (rules.react(:relay, none, numbered(5), 200) is none) == ages
}

test "the last plain number is flushed, and the source starts again when the flush expires" {
  rules = rules_for(:plain)
  flush = Update { number: 63, news: 2, issued_at: 10, is_flush: true }
  expect rules.issue(numbered(63), 2, 10) == flush
  expect rules.react(:source(2), numbered(5), numbered(63), 10) == flush
  expect rules.react(:relay, numbered(63), flush, 11) == flush
  expect rules.react(:relay, flush, numbered(63), 11) is none
  expect rules.react(:source(3), numbered(0), flush, 11) == flush
  expect rules.issue(flush, 3, 59) is none
  expect not rules.has_expired(flush, 59) and rules.has_expired(flush, 60)
  expect rules.issue(none, 3, 60) == Update { number: 0, news: 3, issued_at: 60 }
}
