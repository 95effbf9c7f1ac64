// Reads the command's output as a visitor would, and checks each line against the model's runs.
import ./model { Model, Taking }

// A table's cells are two or more spaces apart.
fn cells_of(line: Str) -> List<Text> {
  line.split_text("  ").map(cell => Text(cell.trim())).filter(cell => not cell.is_empty())
}

// The output of `run` with `--watch`.
pub fn expect_true_of(output: Str, runs: [Model], watched: Model) {
  parts = output.split_text("\n\n").list()
  expect parts.size == 6
  expect_timeline(parts[0].lines(), watched)
  expect parts[1] == heading(watched) + remedies(watched)
  expect_chart(parts[2].lines(), runs)
  for index, run in runs { expect_outcome(parts[3 + index].lines(), run) }
}

fn label(taking: Taking) -> Text {
  mark = match taking.way {
    :read => ""
    :issued => "+"
    :damaged => "*"
  }

  "{mark}{if taking.message.is_flush { "x" } else { "" }}{taking.message.number}"
}

fn expect_timeline(lines: [Str], run: Model) {
  names = run.case.names()
  var rows: List<List<Text>> = [["tick"] + names.map(name => "{name}")]
  rows.push(["0"] + names.map(_ => "{run.case.start()}"))
  for takings in run.history.chunks_by(each => each.tick) {
    var row: List<Text> = ["{takings[0].tick}"]
    for router in 0..names.size {
      labels = takings.filter(each => each.router == router).map(each => label(each))
      row.push(if labels.is_empty() { "·" } else { labels.join(" ") })
    }

    rows.push(row)
  }

  expect lines[0].starts_with("The numbers that each router took under {run.scheme} (")
  expect lines[1..].map(line => cells_of(line)) == rows
}

fn heading(run: Model) -> Text {
  events = run.events.size.with_noun("event", "events")
  routers = run.copies.size.with_noun("router", "routers")
  links = run.links.size.with_noun("line", "lines")
  ticks = run.now.with_noun("tick", "ticks")
  "All three schemes face one script: {events} on {routers} and {links}, for {ticks}."
}

fn remedies(run: Model) -> Text {
  if run.cut_links.is_empty() and run.patched.is_empty() { return "" }
  links = run.cut_links.size.with_noun("line", "lines")
  routers = run.patched.size.with_noun("router", "routers")
  "\nIt ends with {links} cut and {routers} patched."
}

fn eighths_in(bar: Str) -> Int {
  bar.char_list().sum(cell => 1 + ("▏▎▍▌▋▊▉█".char_list().find(cell) else panic("not a bar")))
}

fn expect_chart(lines: [Str], runs: [Model]) {
  expect lines[0] == "Most updates waiting in queues"
  expect cells_of(lines[1]) == ["ticks"] + runs.map(run => run.scheme)

  highest = runs.flat_map(run => run.waiting).max() else panic("every run has a tick 0")
  limit = runs[0].now
  var first = 1
  for line in lines[2..] {
    cells = cells_of(line)
    last = min(first + (limit - 1) / 10, limit)
    expect cells.size == 4 and cells[0] == if first == last { "{first}" } else { "{first}-{last}" }
    for index, run in runs {
      peak = run.waiting[first..last + 1].max() else panic("a row has a tick")
      (number, bar) = cells[1 + index].cut(' ')
      expect number == peak.with_commas()

      // The highest bar has 112 eighths, and the others are in proportion, rounded up.
      eighths = eighths_in(bar else "")
      expect if peak == 0 {
        eighths == 0
      } else {
        (eighths - 1) * highest < 112 * peak <= eighths * highest
      }
    }

    first = last + 1
  }

  expect first == limit + 1
}

fn expect_outcome(lines: [Str], run: Model) {
  waiting = run.letters.size.with_noun("update", "updates")
  var expected: List<Text> = match run.ending() {
    :drained(tick) if run.letters.is_empty() => ["drained. The queues were empty at tick {tick}."]
    :drained(tick) => [
      "drained. The queues were empty at tick {tick}.",
      "The source's timer has sent more since, and the run ended with {waiting} waiting.",
    ]
    :overloaded(tick) => [
      "overloaded. The queues were last empty at tick {tick}, and ended with {waiting} waiting.",
      "That's no circle: the source sends again before the last flood is over. Try a longer lifetime.",
    ]
    :busy if lines[0].contains("ENDLESS") => storm_lines(lines, run)
    :busy => [
      "undecided. Time ran out with {waiting} waiting.",
      "That doesn't settle anything. Try a higher --ticks.",
    ]
  }

  if run.scheme == "plain" {
    if run.ending() is :busy {
      expected.push("If the source's refreshes keep the queues busy, try a longer lifetime.")
    }

    interval = run.case.life() / 2
    expected.push(
      "The source refreshes its update every {interval} ticks, so that it doesn't age out."
    )
  }

  if lines[0].contains("ENDLESS") and not remedies(run).is_empty() {
    readers = Set.of(run.letters.map(letter => letter.to))
    expected.push("Updates are waiting for {readers.size} of {run.copies.size} routers.")
  }

  expected.push(match run.up_to_date_since() {
    some(0) => "Every router has had the latest news since the start."
    some(tick) => "Every router has had the latest news since tick {tick}."
    none => "The latest news is missing at {run.missing[run.now]} of {run.copies.size} routers."
  })

  for (tick, router) in run.missed_flips {
    expected.push(
      "At tick {tick}, router {run.case.names()[router]} held no copy for the flip to damage."
    )
  }

  expected[0] = "{run.scheme}: {expected[0]}"
  expect lines.map(line => cells_of(line).join(" | ")) == expected
}

fn numbers_in(line: Str) -> List<Int> {
  line.words().filter_map(word => word.trim_suffix(",").to_int())
}

fn router_named(name: Int, run: Model) -> Int {
  run.case.names().find(name) else panic("no such router")
}

// The program chooses the router and the loop, and the model says what's true of them.
fn storm_lines(lines: [Str], run: Model) -> List<Text> {
  name = numbers_in(lines[0])[0]
  router = router_named(name, run)
  rows = circle_rows(router, run)
  ["ENDLESS, and proven so. Router {name} last went round this circle:"]
    + rows
    + lock_lines(lines[1 + rows.size], router, run)
}

// The latest run of updates that brought the router back to a number.
fn circle_rows(router: Int, run: Model) -> List<Text> {
  takings = run.history.filter(each => each.router == router)
  numbers = [run.case.start()] + takings.map(each => each.message.number)
  var start = numbers.size - 1
  while not numbers[start + 1..].has(numbers[start]) { start -= 1 }

  var rows = List<Text>()
  for index in start..takings.size {
    Taking { tick, message, way, .. } = takings[index]
    (number, beaten) = (message.number, numbers[index])
    ahead = (number - beaten + 64) % 64
    expect way == :read and 1 <= ahead <= 32
    bits = [32, 16, 8, 4, 2, 1].map(worth => "{number / worth % 2}").join("")
    rows.push(
      "tick {tick} | #{number} beats #{beaten} | {ahead} ahead | {bits}, {message.origin()}"
    )
    if number == numbers[start] { break }
  }

  rows
}

fn lock_lines(line: Str, router: Int, run: Model) -> List<Text> {
  match numbers_in(line) {
    [a, b, count] => {
      (one, other) = (router_named(a, run), router_named(b, run))
      expect run.can_trade(one, other) and (router == one or router == other) and count >= 1
      laps = count.with_noun("whole lap", "whole laps")
      [
        "The updates waiting between {a} and {b} run {laps} ahead of those two routers.",
        "Each one that they take is sent back again, so they can never catch up.",
      ]
    }
    [size, a, b, c, count] => {
      expect 3 <= size <= run.copies.size and count >= 1 and a != c
      expect [a, c].all(end => run.can_trade(router_named(end, run), router_named(b, run)))
      laps = count.with_noun("whole lap", "whole laps")
      [
        "The updates waiting on a loop of {size} routers, through {a}, {b} and {c}, run {laps} ahead of them.",
        "Each one that they take is passed on round the loop, so they can never catch up.",
      ]
    }
    else => panic("not a lock")
  }
}

// The lines that `--peek` adds, given the model's runs up to that tick.
pub fn expect_peek(lines: [Str], runs: [Model]) {
  var expected: List<Text> = ["At the end of tick {runs[0].now}:"]
  for run in runs {
    line = lines[expected.size]
    word = match run.ending() {
      :drained(_) => "drained"
      :overloaded(_) => "overloaded"
      :busy if line.contains("ENDLESS") and run.now >= run.case.last_event_tick() => "ENDLESS"
      :busy => "undecided"
    }

    waiting = run.letters.size.with_noun("update", "updates")
    expected.push("  {run.scheme}: {word}, with {waiting} waiting.")
    if run.ending() is :drained(lull) and not run.letters.is_empty() {
      expected.push(
        "    The queues were empty at tick {lull}, and the source's timer has sent more since."
      )

      // No event has come since the lull, so only the timer can have made the source issue.
      first_since = run.history.first_where(taking => taking.tick > lull)
      expect first_since?.way == :issued and first_since?.router == run.case.source()
    }
  }

  expect lines.map(line => Text(line)) == expected
}
