// Words the results for a visitor.
import unicode
import ./network { Lock, Network, Sent }
import ./numbering { Scheme }
import ./router { Rules }
import ./script { Script }
import ./storm { Storm }
import ./trial { Peek, Trial, Verdict }

const bar_cells = 14
const part_cells: List<Text> = ["", "▏", "▎", "▍", "▌", "▋", "▊", "▉"]

pub fn compare(script: Script, trials: [Trial]) -> Text {
  // The heading says that all three faced one script, and ENDLESS says that it's proven.
  proved require trials.size > 0 and trial.is_fair_comparison(trials, script, trials[0].network.now)
  claim result.ends_with(
    "\n{outcome(script, trials[0])}\n{outcome(script, trials[1])}\n{outcome(script, trials[2])}"
  )

  topology = script.topology
  ticks = trials[0].network.now.with_noun("tick", "ticks")
  routers = topology.names.size.with_noun("router", "routers")
  links = topology.links.size.with_noun("line", "lines")
  events = script.events.size.with_noun("event", "events")
  heading = "All three schemes face one script: {events} on {routers} and {links}, for {ticks}.\n"
  remedies = remedies_line(trials[0].network)
  ([heading + remedies, chart(trials)] + trials.map(each => outcome(script, each))).join("\n")
}

// What follows the comparison, which is nothing unless the runs were asked for a peek.
pub fn peeks(trials: [Trial]) -> Text {
  tick = trials[0].peek?.tick else return ""
  lines = trials.map(
    each => peek_lines(each.network.rules.scheme, each.peek else panic("all three runs peek alike"))
  )
  "\nAt the end of tick {tick}:\n{lines.join("")}"
}

fn peek_lines(scheme: Scheme, peek: Peek) -> Text {
  claim result.starts_with("  {scheme.name}: ENDLESS") == (peek.verdict is :endless(_))

  // The count comes last, unless it would seem to contradict the verdict.
  claim result.ends_with(
    if peek.verdict is :drained(lull) and peek.waiting > 0 {
      ", with {peek.waiting.with_noun("update", "updates")} waiting.\n    The queues were empty at tick {lull}, and the source's timer has sent more since.\n"
    } else {
      ", with {peek.waiting.with_noun("update", "updates")} waiting.\n"
    }
  )

  waiting = peek.waiting.with_noun("update", "updates")
  line = "  {scheme.name}: {word_for(peek.verdict)}, with {waiting} waiting.\n"
  if peek.verdict is :drained(lull) and peek.waiting > 0 {
    "{line}    The queues were empty at tick {lull}, and the source's timer has sent more since.\n"
  } else {
    line
  }
}

table word_for(verdict: Verdict) -> Str {
  :drained(_)    => "drained"
  :overloaded(_) => "overloaded"
  :endless(_)    => "ENDLESS"
  :undecided     => "undecided"
}

fn remedies_line(network: Network) -> Text {
  if not network.has_cut_or_patch() { return "" }
  links = network.cut_links().with_noun("line", "lines")
  routers = network.patched_routers().with_noun("router", "routers")
  "It ends with {links} cut and {routers} patched.\n"
}

// A column of bars for each scheme, all on one scale.
fn chart(trials: [Trial]) -> Text {
  highest = trials.flat_map(each => each.spans.map(span => span.peak)).max() else 0
  digits = highest.with_commas().size
  var rows: List<List<Text>> = [
    ["ticks"] + trials.map(each => Text(each.network.rules.scheme.name)),
  ]
  for index, span in trials[0].spans {
    var row: List<Text> = [
      if span.first == span.last { "{span.first}" } else { "{span.first}-{span.last}" },
    ]
    for each in trials {
      peak = each.spans[index].peak
      row.push("{peak.with_commas().pad_start(digits)} {bar(peak, highest)}".trim_end())
    }

    rows.push(row)
  }

  "Most updates waiting in queues\n" + unicode.format_table(rows, [:right])
}

// Rounds up, so that only an empty queue has no bar.
fn bar(value: Int, highest: Int) -> Text {
  if value == 0 { return "" }
  eighths = (value * bar_cells * 8).ceil_div(highest)
  "█".repeat(eighths / 8) + part_cells[eighths % 8]
}

// One scheme's paragraph.
fn outcome(script: Script, run: Trial) -> Text {
  claim result.starts_with("{run.network.rules.scheme.name}: ENDLESS")
    == (run.verdict is :endless(_))
  claim result.starts_with("{run.network.rules.scheme.name}: undecided")
    == (run.verdict is :undecided)

  (names, network) = (script.topology.names, run.network)
  lines = verdict_lines(run.verdict, names, network)
    + refresh_lines(network.rules)
    + [news_line(run)]
    + missed_flip_lines(names, network)
  "{network.rules.scheme.name}: {lines.join("\n  ")}\n"
}

// All that a report says because of its verdict.
fn verdict_lines(verdict: Verdict, names: [Text], network: Network) -> List<Text> {
  word = word_for(verdict)
  waiting = network.waiting().with_noun("update", "updates")
  var lines = List<Text>()
  match verdict {
    :drained(tick) => {
      lines.push("{word}. The queues were empty at tick {tick}.")
      if network.waiting() > 0 {
        lines.push(
          "The source's timer has sent more since, and the run ended with {waiting} waiting."
        )
      }
    }
    :overloaded(tick) => {
      lines.push(
        "{word}. The queues were last empty at tick {tick}, and ended with {waiting} waiting."
      )
      lines.push(
        "That's no circle: the source sends again before the last flood is over. Try a longer lifetime."
      )
    }
    :endless(found) => {
      lines.push("{word}, and proven so. Router {names[found.router]} last went round this circle:")
      lines += circle_lines(names, network, found.circle) + lock_lines(names, found.lock)
      if network.has_cut_or_patch() {
        lines.push(
          "Updates are waiting for {network.busy_routers()} of {network.routers.size} routers."
        )
      }
    }
    :undecided => {
      lines.push("{word}. Time ran out with {waiting} waiting.")
      advice = if network.now < trial.max_ticks { " Try a higher --ticks." } else { "" }
      lines.push("That doesn't settle anything.{advice}")
      if network.rules.scheme is :plain {
        lines.push("If the source's refreshes keep the queues busy, try a longer lifetime.")
      }
    }
  }

  lines
}

fn refresh_lines(rules: Rules) -> List<Text> {
  if rules.scheme is not :plain { return [] }
  interval = rules.refresh_interval()
  ["The source refreshes its update every {interval} ticks, so that it doesn't age out."]
}

fn missed_flip_lines(names: [Text], network: Network) -> List<Text> {
  network.missed_flips.map(
    ((tick, id)) => "At tick {tick}, router {names[id]} held no copy for the flip to damage."
  )
}

fn news_line(run: Trial) -> Text {
  routers = run.network.routers.size
  match run.up_to_date_since {
    some(0) => "Every router has had the latest news since the start."
    some(tick) => "Every router has had the latest news since tick {tick}."
    none =>
      "The latest news is missing at {routers - run.network.up_to_date()} of {routers} routers."
  }
}

// The row gives an entry's tick and number, and the number before it on the circle.
spec fn is_row_of(row: [Text], circle: [Sent], index: Int) -> Bool {
  entry = circle.get(index) else return false
  beaten = circle[if index == 0 { circle.size - 1 } else { index - 1 }]
  row.size >= 2
    and row[0] == "tick {entry.tick}"
    and row[1] == "#{entry.update.number} beats #{beaten.update.number}"
}

fn circle_rows(names: [Text], network: Network, circle: [Sent]) -> List<List<Text>> {
  claim result.size == circle.size and every i, row in result { is_row_of(row, circle, i) }

  var rows = List<List<Text>>(), replaced = circle[circle.size - 1].update
  for done, entry in circle {
    invariant replaced == circle[if done == 0 { circle.size - 1 } else { done - 1 }].update

    rows.push([
      "tick {entry.tick}",
      "#{entry.update.number} beats #{replaced.number}",
      "{numbering.steps(replaced.number, entry.update.number)} ahead",
      "{entry.update.number.to_radix(2, 6)}, {origin(names, network, entry)}",
    ])

    replaced = entry.update
  }

  rows
}

fn circle_lines(names: [Text], network: Network, circle: [Sent]) -> List<Text> {
  rows = circle_rows(names, network, circle)
  unicode.format_table(rows, [:left, :left, :right]).lines().map(row => "  {row}")
}

fn lock_lines(names: [Text], lock: Lock) -> List<Text> {
  (a, b) = (names[lock.routers[0]], names[lock.routers[1]])
  laps = lock.laps.with_noun("whole lap", "whole laps")
  if lock.routers.size == 2 {
    return [
      "The updates waiting between {a} and {b} run {laps} ahead of those two routers.",
      "Each one that they take is sent back again, so they can never catch up.",
    ]
  }

  place = "a loop of {lock.routers.size.with_commas()} routers, through {a}, {b} and {names[lock.routers[2]]}"
  [
    "The updates waiting on {place}, run {laps} ahead of them.",
    "Each one that they take is passed on round the loop, so they can never catch up.",
  ]
}

fn origin(names: [Text], network: Network, arrival: Sent) -> Text {
  (id, entry) = network.origin_of(arrival)
  match entry.cause {
    :held_at_start => "the original"
    :issued => "issued by {names[id]} at tick {entry.tick}"
    :damaged => "damaged in {names[id]} at tick {entry.tick}"
    :read_from(_, _) => panic("an update doesn't begin by being read")
  }
}
