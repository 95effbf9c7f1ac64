// What an undecided verdict tells a visitor to try, and whether that helps.
import server/scenarios { CommandResult, run_command }
import /src/cases { Case }
import /src/main { verdicts, with_tool }

test "plain numbers that refreshes keep busy are told to try a longer lifetime" with scenarios {
  with_tool(() => {
    output = run_command("play 1980 --also 'lifetime 8'").stdout
    expect output.contains("plain: undecided.") and output.count("longer lifetime") == 1
    expect output.contains("""
      That doesn't settle anything. Try a higher --ticks.
        If the source's refreshes keep the queues busy, try a longer lifetime.
        The source refreshes its update every 4 ticks
      """)
  })
}

test "only plain numbers are told to try a longer lifetime" with scenarios {
  expected = """
    All three schemes face one script: 1 event on 3 routers and 2 lines, for 1 tick.

    Most updates waiting in queues
    ticks  circle            lollipop          plain
        1  1 ██████████████  1 ██████████████  1 ██████████████

    circle: undecided. Time ran out with 1 update waiting.
      That doesn't settle anything. Try a higher --ticks.
      The latest news is missing at 2 of 3 routers.

    lollipop: undecided. Time ran out with 1 update waiting.
      That doesn't settle anything. Try a higher --ticks.
      The latest news is missing at 2 of 3 routers.

    plain: undecided. Time ran out with 1 update waiting.
      That doesn't settle anything. Try a higher --ticks.
      If the source's refreshes keep the queues busy, try a longer lifetime.
      The source refreshes its update every 80 ticks, so that it doesn't age out.
      The latest news is missing at 2 of 3 routers.

    """
  with_tool(() => {
    expect run_command("run - --ticks 1", input: "network line 3\nat 1 send\n")
      == CommandResult { stdout: expected }
  })
}

test "a run of 10,000 ticks isn't told to try more" with scenarios {
  expected = """
    All three schemes face one script: 1 event on 6 routers and 15 lines, for 10,000 ticks.

    Most updates waiting in queues
         ticks  circle     lollipop   plain
        1-1000  25 ██████  25 ██████  54 ████████████▉
     1001-2000   0          0         59 ██████████████
     2001-3000   0          0         54 ████████████▉
     3001-4000   0          0         54 ████████████▉
     4001-5000   0          0         54 ████████████▉
     5001-6000   0          0         54 ████████████▉
     6001-7000   0          0         54 ████████████▉
     7001-8000   0          0         54 ████████████▉
     8001-9000   0          0         54 ████████████▉
    9001-10000   0          0         54 ████████████▉

    circle: drained. The queues were empty at tick 11.
      Every router has had the latest news since tick 6.

    lollipop: drained. The queues were empty at tick 11.
      Every router has had the latest news since tick 6.

    plain: undecided. Time ran out with 35 updates waiting.
      That doesn't settle anything.
      If the source's refreshes keep the queues busy, try a longer lifetime.
      The source refreshes its update every 4 ticks, so that it doesn't age out.
      The latest news is missing at 5 of 6 routers.

    """
  with_tool(() => {
    expect run_command("run - --ticks 10000", input: "network mesh 6\nlifetime 8\nat 5 send\n")
      == CommandResult { stdout: expected }
  })
}

test "no scheme is told to try more than the 10,000 ticks that the program chose" with scenarios {
  input = "network line 210\nat 9800 send"
  with_tool(() => {
    expect run_command("run -", input: input).stdout.count("That doesn't settle anything.\n") == 3
    expect run_command("run - -t 9999", input: input).stdout.count(" Try a higher --ticks.\n") == 3
  })
}

// Does what each undecided verdict suggests, and nothing else.
fn expect_advice_to_help(case: Case) {
  for index, verdict in verdicts("run - -t {case.limit()}", case.text()) {
    if not verdict.contains("undecided") { continue }
    ticks = case.limit() + if verdict.contains("a higher --ticks") { 300 } else { 0 }
    lifetime = if verdict.contains("a longer lifetime") { 10_000 } else { case.life() }
    retried = verdicts("run - -t {ticks} -a 'lifetime {lifetime}'", case.text())
    expect not retried[index].contains("undecided")
  }
}

test "a visitor who follows the advice gets a verdict" (case: Case) with scenarios {
  with_tool(() => expect_advice_to_help(case))
}

test "following the advice leads to a verdict in an even spread of scripts" with scenarios {
  set_time_limit(120s)
  untreated = cases.spread(200)
  with_tool(
    () => for case in untreated + cases.with_remedies(untreated) { expect_advice_to_help(case) }
  )
}
