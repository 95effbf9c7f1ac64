// How numbers may be typed, in a script and after --ticks or --peek.
import server/scenarios { run_command }
import /src/main { refusal, with_tool }
import /src/trial { Limit, RunTick }

test "numbers can be typed as the program writes them" with scenarios {
  input = "network line 3\nlifetime 1,000\nat 1,200 send\n"
  with_tool(() => {
    expected = run_command("run - --ticks 10000 --peek 1200", input: input.replace(",", ""))
    expect expected.stdout.contains("for 10,000 ticks.") and expected.stdout.contains("tick 1200:")
    expect run_command("run - --ticks 10,000 --peek 1,200", input: input) == expected
    expect run_command(
      "run -",
      input: "network ring 1,000 # big\u{2029}at 9,800 send\u{c}at 98,00 send\n",
    ) == refusal("line 3 (at 98,00 send): a tick is a number from 1 to 9,800")
  })
}

test "--ticks and --peek mean the same with their commas" (ticks: Limit, peek: RunTick)
    with scenarios {
  with_tool(() => {
    expect run_command("run reboot.txt -t {ticks.with_commas()} --peek {peek.with_commas()}")
      == run_command("run reboot.txt -t {ticks} --peek {peek}")
  })
}

test "a --ticks or --peek that isn't a number from 1 to 10,000 is told the limits" with scenarios {
  (short, option) = each(("-t", "--ticks"), ("--peek", "--peek"))
  huge = "9".repeat(40)
  too_low: List<Text> = ["0", "-1", "-1,000", "-{huge}"]
  too_high: List<Text> = ["10001", "10,001", "{1 << 40}", "9".repeat(20), huge, huge.with_commas()]
  bad_commas: List<Text> = ["98,00", "0,005", "1,,000", "1,000,", ",100", "+1,000"]
  others: List<Text> = ["", "soon", "5.0", " 5"]
  expected = refusal("{option}: must be 1 to 10,000 (see --help)")
  with_tool(() => {
    expect run_command("play --help").stdout.contains("1 to 10,000")
    for word in too_low + too_high + bad_commas + others {
      expect run_command("play 1980 '{option}={word}'") == expected
      expect run_command("play 1980 {short} '{word}'") == expected
    }

    // By itself, this would look like another option.
    expect run_command("play 1980 {option}=-x") == expected
  })
}
