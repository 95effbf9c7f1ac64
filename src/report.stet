// Words the results for a visitor.
import unicode
import ./script { Script }
import ./trial { Trial }

const bar_cells = 14
const part_cells: List<Text> = ["", "▏", "▎", "▍", "▌", "▋", "▊", "▉"]

// `trials` has a run of `script` for each scheme.
pub fn compare(script: Script, trials: [Trial]) -> Text {
  topology = script.topology
  ticks = trials[0].network.now.with_noun("tick", "ticks")
  routers = topology.names.size.with_noun("router", "routers")
  lines = topology.links.size.with_noun("line", "lines")
  events = script.events.size.with_noun("event", "events")
  heading = "All three schemes face one script: {events} on {routers} and {lines}, for {ticks}.\n"
  ([heading, chart(trials)] + trials.map(each => outcome(script, each))).join("\n")
}

// A column of bars for each scheme, all on one scale.
fn chart(trials: [Trial]) -> Text {
  highest = trials.flat_map(each => each.spans.map(span => span.peak)).max() else 0
  digits = highest.with_commas().size
  var rows: List<List<Text>> = [
    ["ticks"] + trials.map(each => Text(each.network.rules.scheme.name)),
  ]
  for index, span in trials[0].spans {
    var row: List<Text> = [
      if span.first == span.last { "{span.first}" } else { "{span.first}-{span.last}" },
    ]
    for each in trials {
      peak = each.spans[index].peak
      row.push("{peak.with_commas().pad_start(digits)} {bar(peak, highest)}".trim_end())
    }

    rows.push(row)
  }

  "Most updates waiting in queues\n" + unicode.format_table(rows, [:right])
}

// Rounds up, so that only an empty queue has no bar.
fn bar(value: Int, highest: Int) -> Text {
  if value == 0 { return "" }
  eighths = (value * bar_cells * 8).ceil_div(highest)
  "█".repeat(eighths / 8) + part_cells[eighths % 8]
}

fn outcome(script: Script, run: Trial) -> Text {
  network = run.network
  waiting = network.waiting().with_noun("update", "updates")
  var lines: List<Text> = match run.verdict {
    :drained(tick) => ["drained. The queues were empty at tick {tick}."]
    :out_of_time => [
      "undecided. Time ran out with {waiting} waiting.",
      "That proves nothing: a longer run might drain.",
    ]
  }

  if run.verdict is :drained(_) and network.waiting() > 0 {
    lines.push("The source's timer has sent more since, and the run ended with {waiting} waiting.")
  }

  lines.push(news_line(run))
  for (tick, id) in network.missed_flips {
    lines.push(
      "At tick {tick}, router {script.topology.names[id]} held no copy for the flip to damage."
    )
  }

  "{network.rules.scheme.name}: {lines.join("\n  ")}\n"
}

fn news_line(run: Trial) -> Text {
  routers = run.network.routers.size
  match run.up_to_date_since {
    some(0) => "Every router has had the latest news since the start."
    some(tick) => "Every router has had the latest news since tick {tick}."
    none =>
      "The latest news is missing at {routers - run.network.up_to_date()} of {routers} routers."
  }
}
