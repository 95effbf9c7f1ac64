// What --peek adds to a report, and that it changes nothing else.
import server/scenarios { CommandResult, run_command }
import /src/cases { Case, Pick, When }
import /src/main { refusal, with_tool }
import /src/model
import /src/numbering { Scheme }
import /src/screen

// What --peek adds after a blank line, having checked that it changes nothing else.
fn peeked(arguments: Str, tick: Int, input: Str = "") -> Text {
  usual = run_command(arguments, input: input)
  answered = run_command("{arguments} --peek {tick}", input: input)
  added = answered.stdout.strip_prefix("{usual.stdout}\n") else panic("the rest has changed")
  expect usual.exit_code == 0 and answered.exit_code == 0 and answered.stderr == ""
  added
}

test "a peek shows what was waiting before the patch came off, and once it had worked"
    with scenarios {
  with_tool(() => {
    input = run_command("show the-patch").stdout
    expect peeked("play the-patch", 89) == peeked("run -", 89, input)
    expect peeked("run -", 89, input) == """
      At the end of tick 89:
        circle: undecided, with 75 updates waiting.
        lollipop: undecided, with 75 updates waiting.
        plain: drained, with 0 updates waiting.

      """
    expect peeked("run -", 250, input) == """
      At the end of tick 250:
        circle: drained, with 0 updates waiting.
        lollipop: drained, with 0 updates waiting.
        plain: drained, with 0 updates waiting.

      """
  })
}

test "a peek at a storm is endless once that's proven" with scenarios {
  with_tool(() => {
    input = run_command("show 1980").stdout
    expect peeked("run - --ticks 30", 5, input) == """
      At the end of tick 5:
        circle: undecided, with 8 updates waiting.
        lollipop: undecided, with 8 updates waiting.
        plain: undecided, with 8 updates waiting.

      """
    expect peeked("run -", 100, input) == """
      At the end of tick 100:
        circle: ENDLESS, with 198 updates waiting.
        lollipop: ENDLESS, with 198 updates waiting.
        plain: drained, with 0 updates waiting.

      """
  })
}

test "a peek at a storm isn't endless if the script has more to come, which may cure it"
    with scenarios {
  with_tool(() => {
    endless = peeked("play 1980", 79)
    expect endless.count("ENDLESS") == 2
    for arguments in ["play the-patch", "play 1980 --also 'at 80 reboot all'"] {
      expect peeked(arguments, 79) == endless.replace("ENDLESS", "undecided")
    }
  })
}

test "a peek comes last, after a watched run" with scenarios {
  expected = """
    The numbers that each router took under circle (* damaged there, + issued there, x a flush)
    tick   1  2  3
       0   0  0  0
       2  +1  ·  ·
       3   ·  1  ·
       4   ·  ·  1
       9  +2  ·  ·
      10   ·  2  ·
      11   ·  ·  2

    All three schemes face one script: 2 events on 3 routers and 2 lines, for 12 ticks.

    Most updates waiting in queues
    ticks  circle            lollipop          plain
      1-2  1 ███████         1 ███████         1 ███████
      3-4  2 ██████████████  2 ██████████████  2 ██████████████
      5-6  0                 0                 0
      7-8  0                 0                 0
     9-10  2 ██████████████  2 ██████████████  2 ██████████████
    11-12  1 ███████         1 ███████         1 ███████

    circle: drained. The queues were empty at tick 12.
      Every router has had the latest news since tick 11.

    lollipop: drained. The queues were empty at tick 12.
      Every router has had the latest news since tick 11.

    plain: drained. The queues were empty at tick 12.
      The source refreshes its update every 80 ticks, so that it doesn't age out.
      Every router has had the latest news since tick 11.

    At the end of tick 2:
      circle: undecided, with 1 update waiting.
      lollipop: undecided, with 1 update waiting.
      plain: undecided, with 1 update waiting.

    """
  input = "network line 3\nat 2 send\nat 9 send\n"
  with_tool(() => {
    expect run_command("run - --ticks 12 --watch circle --peek 2", input: input)
      == CommandResult { stdout: expected }
  })
}

test "a peek at the last tick agrees with the report" with scenarios {
  expected = """
    All three schemes face one script: 0 events on 6 routers and 15 lines, for 40 ticks.

    Most updates waiting in queues
    ticks  circle  lollipop  plain
      1-4   0       0         5 █▌
      5-8   0       0        25 ███████▎
     9-12   0       0        25 ███████▎
    13-16   0       0        25 ███████▎
    17-20   0       0        30 ████████▋
    21-24   0       0        49 ██████████████
    25-28   0       0        30 ████████▋
    29-32   0       0        49 ██████████████
    33-36   0       0        42 ████████████
    37-40   0       0        23 ██████▋

    circle: drained. The queues were empty at tick 1.
      Every router has had the latest news since the start.

    lollipop: drained. The queues were empty at tick 1.
      Every router has had the latest news since the start.

    plain: overloaded. The queues were last empty at tick 3, and ended with 10 updates waiting.
      That's no circle: the source sends again before the last flood is over. Try a longer lifetime.
      The source refreshes its update every 4 ticks, so that it doesn't age out.
      The latest news is missing at 5 of 6 routers.

    At the end of tick 40:
      circle: drained, with 0 updates waiting.
      lollipop: drained, with 0 updates waiting.
      plain: overloaded, with 10 updates waiting.

    """
  with_tool(() => {
    expect run_command("run - --ticks 40 --peek 40", input: "network mesh 6\nlifetime 8\n")
      == CommandResult { stdout: expected }
  })
}

test "a peek's count has a comma, and its tick has none" with scenarios {
  with_tool(() => {
    expect peeked("play 1980 -t 1200", 1000)
      .starts_with("At the end of tick 1000:\n  circle: ENDLESS, with 2,395 updates waiting.\n")
  })
}

test "a peek that says drained with updates waiting says when the queues were empty"
    with scenarios {
  with_tool(() => {
    expect peeked("run -", 200, "network star 1000\nlifetime 300\n") == """
      At the end of tick 200:
        circle: drained, with 0 updates waiting.
        lollipop: drained, with 0 updates waiting.
        plain: drained, with 950 updates waiting.
          The queues were empty at tick 1, and the source's timer has sent more since.

      """
    expect peeked("run -", 1090, "network line 3\nat 1010 send\nat 1150 send\n") == """
      At the end of tick 1090:
        circle: drained, with 0 updates waiting.
        lollipop: drained, with 0 updates waiting.
        plain: drained, with 1 update waiting.
          The queues were empty at tick 1013, and the source's timer has sent more since.

      """
  })
}

test "a peek past the run's last tick is refused" with scenarios {
  with_tool(() => {
    expect run_command("play --help").stdout.contains("--peek N")
    expect run_command("play 1980 --peek {each(301, 10_000)}")
      == refusal("--peek is past the run's last tick, 300")
    expect run_command("play 1980 -t 1000 --peek 1001")
      == refusal("--peek is past the run's last tick, 1000")
    expect run_command("play the-patch -t 89 --peek 90")
      == refusal("--ticks would cut off the script's event at tick 280")
  })
}

test "a peek is true of the model, and changes nothing else" (
  calm: Case,
  when: When,
  pick: Pick,
  moment: When,
  watched: Scheme,
) with scenarios {
  with_tool(
    () => for case in [calm, calm.with_storm(when, pick)] {
      tick = min(moment.tick(), case.limit())
      added = peeked("run - -t {case.limit()} -w {watched.name}", tick, case.text())
      screen.expect_peek(added.lines(), model.run_until(case, tick))
    }
  )
}

// Few drawn peeks fall between the start of a refresh and its end, so these aim for one.
test "a peek during a refresh is true of the model" with scenarios {
  with_tool(() => {
    var explained = 0
    for case in cases.with_remedies(cases.spread(60)) {
      waiting = model.run_all(case)[Int(Scheme.plain)].waiting
      scripted = case.events().map(((when, _)) => when.tick())
      refreshes = List.filled_by<Int>(case.limit(), i => i + 1)
        .filter(tick => waiting[tick - 1] == 0 and waiting[tick] > 0 and not scripted.has(tick))
      for tick in refreshes.first_items(1) + refreshes.last_items(1) {
        added = peeked("run - -t {case.limit()}", tick, case.text())
        screen.expect_peek(added.lines(), model.run_until(case, tick))
        explained += added.count("The queues were empty")
      }
    }

    expect explained >= 50
  })
}
