// The report as a whole, and --watch, in fixed examples and against the model.
import server/scenarios { CommandResult, run_command, write_file }
import /src/cases { Case, Pick, When }
import /src/main { reboot_script, with_tool }
import /src/model
import /src/numbering { Scheme }
import /src/screen

test "a whole report, from a file or standard input" with scenarios {
  expected = """
    All three schemes face one script: 1 event on 5 routers and 5 lines, for 8 ticks.

    Most updates waiting in queues
    ticks  circle            lollipop          plain
        1  0                 0                 0
        2  5 ██████████████  5 ██████████████  5 ██████████████
        3  2 █████▋          2 █████▋          2 █████▋
        4  0                 4 ███████████▎    4 ███████████▎
        5  0                 5 ██████████████  5 ██████████████
        6  0                 0                 0
        7  0                 0                 0
        8  0                 0                 0

    circle: drained. The queues were empty at tick 4.
      The latest news is missing at 5 of 5 routers.

    lollipop: drained. The queues were empty at tick 6.
      Every router has had the latest news since tick 5.

    plain: drained. The queues were empty at tick 6.
      The source refreshes its update every 80 ticks, so that it doesn't age out.
      Every router has had the latest news since tick 5.

    """
  with_tool(() => {
    expect run_command("run reboot.txt --ticks 8") == CommandResult { stdout: expected }
    expect run_command("run - -t 8", input: reboot_script) == CommandResult { stdout: expected }
  })
}

test "a flip that finds no copy is reported" with scenarios {
  with_tool(() => {
    output = run_command("run -", input: "link a b\nat 3 reboot b\nat 3 flip b 0").stdout
    expect output.count("At tick 3, router b held no copy for the flip to damage.") == 3
  })
}

test "watching shows each number that a router takes" with scenarios {
  input = "link a b\nsource a 31\nat 2 flip b 0\nat 2 flip b 0 5\nlifetime 20"
  with_tool(() => {
    expect run_command("run - -t 10 --watch plain", input: input).stdout.starts_with("""
      The numbers that each router took under plain (* damaged there, + issued there, x a flush)
      tick     a        b
         0    31       31
         2     ·  *30 *63
         4  +x63        ·
         5     ·      x63
         9    +0        ·
        10     ·        0

      All three schemes
      """)
  })
}

test "--also overrides a file that has two byte-order marks and no last ending" with scenarios {
  expected = """
    The numbers that each router took under circle (* damaged there, + issued there, x a flush)
    tick   a   b
       0  63  63
       3   ·  +0
       4   0   ·
       7   ·  +1
       8   1   ·

    All three schemes face one script: 2 events on 2 routers and 1 line, for 20 ticks.

    Most updates waiting in queues
    ticks  circle            lollipop          plain
      1-2  0                 0                 0
      3-4  1 ██████████████  1 ██████████████  1 ██████████████
      5-6  0                 0                 0
      7-8  1 ██████████████  1 ██████████████  0
     9-10  0                 0                 1 ██████████████
    11-12  0                 0                 0
    13-14  0                 0                 0
    15-16  0                 0                 0
    17-18  0                 0                 0
    19-20  0                 0                 0

    circle: drained. The queues were empty at tick 9.
      Every router has had the latest news since tick 8.

    lollipop: drained. The queues were empty at tick 9.
      Every router has had the latest news since tick 8.

    plain: drained. The queues were empty at tick 7.
      The source refreshes its update every 12 ticks, so that it doesn't age out.
      Every router has had the latest news since tick 10.

    """
  with_tool(() => {
    write_file(
      "mine.txt",
      "\u{feff}\u{feff}link a b\nsource a 5\nlifetime 400\nat +3 send\nat 007 send # no ending",
    )
    expect run_command("run mine.txt -a 'source b 63' -a 'lifetime 24' -t 20 -w circle")
      == CommandResult { stdout: expected }
  })
}

fn expect_true_output(case: Case, watched: Scheme) {
  ticks = if case.spare_ticks is none { "" } else { " --ticks {case.limit()}" }
  answered = run_command("run - --watch {watched.name}{ticks}", input: case.text())
  expect answered.exit_code == 0 and answered.stderr == ""
  runs = model.run_all(case)
  screen.expect_true_of(answered.stdout, runs, runs[Int(watched)])
}

test "all that a visitor reads is true of the model" (
  case: Case,
  when: When,
  pick: Pick,
  watched: Scheme,
) with scenarios {
  with_tool(() => {
    expect_true_output(case, watched)
    expect_true_output(case.with_storm(when, pick), watched)
  })
}

test "all that a visitor reads is true of the model, in an even spread of scripts" with scenarios {
  set_time_limit(120s)
  with_tool(
    () => for index, case in model.samples() { expect_true_output(case, Scheme.all[index % 3]) }
  )
}
