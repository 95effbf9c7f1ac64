// Which runs are called endless, and the circle and the loop that are shown for them.
import server/scenarios { CommandResult, run_command }
import /src/main { verdicts, with_tool }

const storm_script = "link a b\nsource a 44\nat 1 flip b 2 5\nat 1 flip b 5\nat 1 flip b 2\n"

test "an endless run shows its circle" with scenarios {
  with_tool(() => {
    expect run_command("run - -t 9", input: storm_script).stdout.contains("""
      circle: ENDLESS, and proven so. Router a last went round this circle:
          tick 7  #44 beats #40   4 ahead  101100, the original
          tick 8  #8 beats #44   28 ahead  001000, damaged in b at tick 1
          tick 9  #40 beats #8   32 ahead  101000, damaged in b at tick 1
        The updates waiting between a and b run 1 whole lap ahead of those two routers.
      """)
  })
}

test "three rounds of flips put a line three laps ahead" with scenarios {
  input = storm_script + "at 1 flip b 2 5\nat 1 flip b 5\nat 1 flip b 2\n".repeat(2)
  with_tool(() => {
    expect run_command("run -", input: input).stdout.count("between a and b run 3 whole laps") == 2
  })
}

// 8 spreads one way round from router 1, with 40 behind it, and then 44.
const chase_script =
  "network ring 12\nsource 1 44\nat 1 flip 1 2 5\nat 1 flip 2 2\nat 5 flip 3 0 0\n"

test "three numbers that chase each other round a ring are endless" with scenarios {
  with_tool(() => {
    expect run_command("run - -t 30", input: chase_script).stdout.contains("""
      circle: ENDLESS, and proven so. Router 1 last went round this circle:
          tick 19  #44 beats #40   4 ahead  101100, the original
          tick 25  #8 beats #44   28 ahead  001000, damaged in 1 at tick 1
          tick 26  #40 beats #8   32 ahead  101000, damaged in 2 at tick 1
        The updates waiting on a loop of 12 routers, through 1, 12 and 11, run 1 whole lap ahead of them.
        Each one that they take is passed on round the loop, so they can never catch up.
      """)
  })
}

test "a chase's whole report, in which the queues stay small" with scenarios {
  expected = """
    All three schemes face one script: 3 events on 12 routers and 12 lines, for 300 ticks.

    Most updates waiting in queues
      ticks  circle            lollipop          plain
       1-30  6 ██████████████  6 ██████████████  5 ███████████▊
      31-60  6 ██████████████  6 ██████████████  0
      61-90  6 ██████████████  6 ██████████████  5 ███████████▊
     91-120  6 ██████████████  6 ██████████████  4 █████████▍
    121-150  6 ██████████████  6 ██████████████  0
    151-180  6 ██████████████  6 ██████████████  5 ███████████▊
    181-210  6 ██████████████  6 ██████████████  0
    211-240  6 ██████████████  6 ██████████████  0
    241-270  6 ██████████████  6 ██████████████  5 ███████████▊
    271-300  6 ██████████████  6 ██████████████  0

    circle: ENDLESS, and proven so. Router 1 last went round this circle:
        tick 289  #8 beats #44   28 ahead  001000, damaged in 1 at tick 1
        tick 290  #40 beats #8   32 ahead  101000, damaged in 2 at tick 1
        tick 295  #44 beats #40   4 ahead  101100, the original
      The updates waiting on a loop of 12 routers, through 1, 12 and 11, run 1 whole lap ahead of them.
      Each one that they take is passed on round the loop, so they can never catch up.
      Every router has had the latest news since the start.

    lollipop: ENDLESS, and proven so. Router 1 last went round this circle:
        tick 289  #8 beats #44   28 ahead  001000, damaged in 1 at tick 1
        tick 290  #40 beats #8   32 ahead  101000, damaged in 2 at tick 1
        tick 295  #44 beats #40   4 ahead  101100, the original
      The updates waiting on a loop of 12 routers, through 1, 12 and 11, run 1 whole lap ahead of them.
      Each one that they take is passed on round the loop, so they can never catch up.
      Every router has had the latest news since the start.

    plain: drained. The queues were empty at tick 14.
      The source refreshes its update every 80 ticks, so that it doesn't age out.
      Every router has had the latest news since the start.

    """
  with_tool(() => {
    expect run_command("run -", input: chase_script) == CommandResult { stdout: expected }
  })
}

test "a chase is no longer endless once its ring is broken" with scenarios {
  input = chase_script + each("at 30 cut 6 7", "at 30 patch 6")
  with_tool(() => {
    expect verdicts("run - -t 30", input)[0].starts_with("circle: undecided")
    expect verdicts("run -", input)[0].starts_with("circle: drained")
  })
}

// The circle and the loop in the first scheme's verdict.
fn storm_in(input: Str) -> List<Text> {
  lines = verdicts("run - -t 30", input)[0].lines().map(line => Text(line))
  expect lines[0].starts_with("circle: ENDLESS")
  copy lines[..6]
}

test "a storm that has just been cured doesn't hide one on a later line, or round a ring"
    with scenarios {
  remedy = each("cut x y", "patch x", "patch y")
  cured = "link x y\nat 1 flip y 2 5\nat 1 flip y 5\nat 1 flip y 2\nat 30 {remedy}\n"
  with_tool(() => {
    expect storm_in(cured + storm_script) == storm_in(storm_script)
    expect storm_in(chase_script + cured) == storm_in(chase_script)
  })
}

test "a storm isn't blamed on an equal copy that never spread" with scenarios {
  bystander = each("-a 'at 1 flip MIT 2'", "-a 'link x y' -a 'at 1 flip x 2'")
  with_tool(() => {
    output = run_command("play 1980 {bystander}").stdout
    expect output.count("101000, damaged in HARV at tick 5") == 2
  })
}

// These flips take a 0 at router a to 20, to 42 and back to 0.
const late_storm = "at 250 flip a 2 4\nat 250 flip a 1 2 3 4 5\nat 250 flip a 1 3 5\n"

test "a new storm isn't blamed on a cured one, or on a lap of healthy updates" with scenarios {
  cured_storm = storm_script + "at 20 reboot all\n"
  healthy_lap = "link a b\n" + List.filled_by(64, i => "at {3 * i + 1} send\n").join("")
  input = each(cured_storm, healthy_lap) + late_storm
  with_tool(() => {
    expect run_command("run - -t 252", input: input).stdout.contains("circle: undecided")

    output = run_command("run - -t 253", input: input).stdout
    expect output.contains("circle: ENDLESS")
    for row in ["251  #20 beats #0", "252  #42 beats #20", "253  #0 beats #42"] {
      expect output.contains(row)
    }
  })
}

test "a run that only reaches its limit isn't called endless" with scenarios {
  with_tool(() => {
    output = run_command("run - -t 50", input: "network line 99\nat 1 send").stdout
    expect output.count(": undecided. Time ran out with 2 updates waiting.") == 3
    expect not output.lower_ascii().contains("endless")
  })
}

test "a refresh that's under way at the end isn't taken for a storm" with scenarios {
  with_tool(() => {
    expect run_command("run - -t 80", input: "link a b").stdout.ends_with("""
      plain: drained. The queues were empty at tick 1.
        The source's timer has sent more since, and the run ended with 1 update waiting.
        The source refreshes its update every 80 ticks, so that it doesn't age out.
        Every router has had the latest news since the start.

      """)
  })
}

test "refreshes that pile up are neither drained nor endless" with scenarios {
  with_tool(() => {
    expect run_command("run -", input: "network mesh 9\nlifetime 8").stdout
      .contains("plain: overloaded. The queues were last empty at tick 3, and ended with")
    expect run_command("run -", input: "network mesh 9\nlifetime 24").stdout
      .contains("plain: drained")
  })
}
