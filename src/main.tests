// These tests run the real main on a simulated machine.
import shlex
import server/scenarios { CommandResult, run_command, start_command, write_file }

pub const reboot_script = "network ring 5\nsource 1 20\nat 2 reboot 1\n"

pub fn with_tool(scene: fn()) {
  scenarios.run(main, autostart: false, files: [("reboot.txt", reboot_script)], scene)
}

pub fn refusal(message: Str) -> CommandResult {
  CommandResult { exit_code: 2, stderr: "floods: {message}\n" }
}

// The paragraphs that end a report, one for each scheme.
pub fn verdicts(arguments: Str, input: Str = "") -> List<Text> {
  answered = run_command(arguments, input: input)
  expect answered.exit_code == 0
  answered.stdout.split_text("\n\n").list().last_items(3).map(paragraph => Text(paragraph))
}

test "a comment ends at a lone carriage return" with scenarios {
  with_tool(() => {
    expect run_command("run -", input: "network ring 4 # a ring\rat 5 send\r").stdout
      .starts_with("All three schemes face one script: 1 event on 4 routers and 4 lines, for 300 ")
  })
}

test "a comment ends at each line ending that pasted text can have" with scenarios {
  pasted = "network ring 4 # a ring\u{2028}at 5 send # one\u{2029}at 25 send # two\u{85}"
    + "at 45 send # three\u{b}at 65 send # four\u{c}at 85 send\n"
  typed = "network ring 4\nat 5 send\nat 25 send\nat 45 send\nat 65 send\nat 85 send\n"
  with_tool(() => {
    expected = run_command("run -", input: typed)
    expect expected.stdout.starts_with("All three schemes face one script: 5 events on 4 routers")
    write_file("pasted.txt", pasted)
    expect run_command("run pasted.txt") == expected
    expect run_command("run -", input: pasted) == expected
    expect run_command("run - --also '{pasted}'") == expected
  })
}

table Ending          | characters: Str {
  lf                  | "\n"
  crlf                | "\r\n"
  cr                  | "\r"
  vertical_tab        | "\u{b}"
  form_feed           | "\u{c}"
  next_line           | "\u{85}"
  line_separator      | "\u{2028}"
  paragraph_separator | "\u{2029}"
}

table Line        | words: Str         | events: Int {
  empty           | ""                 | 0
  comment         | "# Zürich"         | 0
  event           | "at 1 send"        | 1
  commented_event | "at 1 send # news" | 1
}

fn text_of(lines: [(Line, Ending)]) -> Text {
  var text = ""
  for (line, ending) in lines {
    // Without a space between them, these two endings would be one CRLF.
    if text.ends_with("\r") and line is :empty and ending is :lf { text.add(" ") }
    text.add("{line.words}{ending.characters}")
  }

  text
}

test "every line is run and counted once, however it ends" (
  written: List<(Line, Ending)>,
  added: List<(Line, Ending)>,
) with scenarios {
  input = "link a b\n{text_of(written)}"
  events = (written + added).sum(((line, _)) => line.events).with_noun("event", "events")
  with_tool(() => {
    expect run_command("run - -t 1 -a '{text_of(added)}'", input: input).stdout
      .starts_with("All three schemes face one script: {events} on 2 routers")
    expect run_command("run - -a '{text_of(added)}oops'", input: input).stderr
      .starts_with("floods: line {written.size + added.size + 2} (oops): ")
  })
}

test "play escapes a comment's control codes, and prints each line ending as LF" with scenarios {
  also = "--also 'at 80 reboot all\r# \u{1b}[8m\tcafé \\ \u{8}\u{2028}at 90 send'"
  shown = "at 80 reboot all\n# \\x1b[8m\tcafé \\ \\x08\nat 90 send\n"
  with_tool(() => {
    story = run_command("show 1980").stdout
    reported = run_command("run - -a 'at 80 reboot all' -a 'at 90 send'", input: story).stdout
    expect run_command("play 1980 {also}") == CommandResult { stdout: "{story}{shown}\n{reported}" }
  })
}

// In an argument, U+10FE80 to U+10FEFF stand for bytes that aren't UTF-8.
table Mark         | typed: Str   | shown: Str {
  space            | " "          | " "
  tab              | "\t"         | "\t"
  backslash        | `\`          | `\`
  quote            | `"`          | `"`
  letter           | "é"          | "é"
  bell             | "\u{7}"      | `\x07`
  escape           | "\u{1b}[8m"  | `\x1b[8m`
  delete           | "\u{7f}"     | `\x7f`
  eight_bit_escape | "\u{9b}"     | `\xc2\x9b`
  right_to_left    | "\u{202e}"   | `\xe2\x80\xae`
  stray_byte       | "\u{10fe85}" | `\x{85}`
}

test "play shows each added line as an error message would" (added: List<(List<Mark>, Ending)>)
    with scenarios {
  with_tool(() => {
    var also = "", expected = run_command("show 1980").stdout
    for (marks, ending) in added {
      typed = "#{marks.map(mark => mark.typed).join("")}."
      shown = "#{marks.map(mark => mark.shown).join("")}."
      expect run_command("run - -a 'oops {typed}'").stderr.contains("(oops {shown})")
      also.add("{typed}{ending.characters}")
      expected.add("{shown}\n")
    }

    // The LF that follows an --also makes one CRLF with a CR at its end.
    if not also.ends_with("\r") { expected.add("\n") }
    expect run_command("play 1980 -t 5 -a '{also}'").stdout.starts_with("{expected}\nAll three")
  })
}

fn expect_no_control_codes(answered: CommandResult) {
  printed = answered.stdout + answered.stderr
  expect printed.char_list().all(c => c is '\t' | '\n' or not c.is_unsafe_to_print())
}

test "nothing that's typed anywhere is printed as a control code" (
  marks: List<Mark>,
  bytes: List<u8>,
) with scenarios {
  // No argument can hold a NUL, but a script can.
  typed = marks.map(mark => mark.typed).join("")
    + system.decode_file_name(bytes.filter(byte => byte != 0))
  word = shlex.quote(typed)
  with_tool(() => {
    for start in ["", "-", "--", "show ", "play ", "run "] {
      expect_no_control_codes(run_command("{start}{word}"))
    }

    for start in ["-a ", "-a '#'", "-w circle -a 'link a '", "-t ", "-w ", "--peek ", "--"] {
      expect_no_control_codes(run_command("play 1980 -t 5 {start}{word}"))
    }

    for start in ["", "link a ", "link a b #"] {
      input = concat([start, system.raw_name_bytes(typed), bytes])
      expect_no_control_codes(run_command("run - -t 5 -w circle", input: input))
    }
  })
}

test "numbers can be typed as the program writes them" with scenarios {
  input = "network line 3\nlifetime 1,000\nat 1,200 send\n"
  with_tool(() => {
    expected = run_command("run - --ticks 10000 --peek 1200", input: input.replace(",", ""))
    expect expected.stdout.contains("for 10,000 ticks.") and expected.stdout.contains("tick 1200:")
    expect run_command("run - --ticks 10,000 --peek 1,200", input: input) == expected
    expect run_command(
      "run -",
      input: "network ring 1,000 # big\u{2029}at 9,800 send\u{c}at 98,00 send\n",
    ) == refusal("line 3 (at 98,00 send): a tick is a number from 1 to 9,800")
  })
}

test "--ticks and --peek mean the same with their commas" (ticks: Limit, peek: Limit)
    with scenarios {
  with_tool(() => {
    expect run_command("run reboot.txt -t {ticks.with_commas()} --peek {peek.with_commas()}")
      == run_command("run reboot.txt -t {ticks} --peek {peek}")
  })
}

test "a --ticks or --peek that isn't a number from 1 to 10,000 is told the limits" with scenarios {
  (short, option) = each(("-t", "--ticks"), ("--peek", "--peek"))
  huge = "9".repeat(40)
  too_low: List<Text> = ["0", "-1", "-1,000", "-{huge}"]
  too_high: List<Text> = ["10001", "10,001", "{1 << 40}", "9".repeat(20), huge, huge.with_commas()]
  bad_commas: List<Text> = ["98,00", "0,005", "1,,000", "1,000,", ",100", "+1,000"]
  others: List<Text> = ["", "soon", "5.0", " 5"]
  expected = refusal("{option}: must be 1 to 10,000 (see --help)")
  with_tool(() => {
    expect run_command("play --help").stdout.contains("1 to 10,000")
    for word in too_low + too_high + bad_commas + others {
      expect run_command("play 1980 '{option}={word}'") == expected
      expect run_command("play 1980 {short} '{word}'") == expected
    }

    // By itself, this would look like another option.
    expect run_command("play 1980 {option}=-x") == expected
  })
}

test "a network beyond the limits is refused" with scenarios {
  with_tool(() => {
    expect run_command("run -", input: "network mesh 100000\n")
      == refusal("line 1 (network mesh 100000): a network has at most 1,000 routers")
    expect run_command("run -", input: "network mesh 101\n")
      == refusal("line 1 (network mesh 101): a network has at most 5,000 lines")
    expect run_command("run -", input: "network ring 1000\r\nlink 1 3\rlink 1 extra\n")
      == refusal("line 3 (link 1 extra): a network has at most 1,000 routers")
  })
}

test "a line of more than 4,000 bytes is refused, and isn't quoted" with scenarios {
  input = "{"network ring 4 #".pad_end(4000, 'x')}\r\nx{"é".repeat(2000)}\n"
  with_tool(() => {
    expect run_command("run -", input: input) == refusal("line 2: a line has at most 4,000 bytes")
  })
}

type NearLimit = Int where 3997 <= it <= 4004

// Each of these is as it would be in an argument.
table Filler         | typed: Str {
  space              | " "
  letter             | "é"
  ellipsis           | "…"
  stray_byte         | "\u{10feff}"
  start_of_separator | "\u{10fee2}\u{10fe80}"
}

test "a line's limit counts the bytes that were typed, however it ends and arrives" (
  size: NearLimit,
  filler: Filler,
  ending: Ending?,
) with scenarios {
  line = system.raw_name_bytes("at 1 send #" + filler.typed.repeat(4000))
  ended = concat([line[..size], ending?.characters else ""])
  input = concat(["link a b\n", ended])
  also = "--also {shlex.quote(system.decode_file_name(ended))}"
  with_tool(() => {
    write_file("long.txt", input)
    for (answered, number, events) in [
      (run_command("run long.txt -t 5"), 2, "1 event"),
      (run_command("run - -t 5", input: input), 2, "1 event"),
      (run_command("run - -t 5 {also}", input: "link a b"), 2, "1 event"),
      (run_command("play 1980 -t 5 {also}"), 12, "5 events"),
    ] {
      if size <= 4000 {
        expect answered.stdout.contains("face one script: {events} on")
      } else {
        expect answered == refusal("line {number}: a line has at most 4,000 bytes")
      }
    }
  })
}

test "a line that never ends is refused at once" with scenarios {
  with_tool(() => {
    tool = start_command("run -")
    tool.type_text(each("#".repeat(4001), "\u{feff}".repeat(1335)))
    expect tool.wait_for_exit(1s) == 2
    expect tool.stderr() == "floods: line 1: a line has at most 4,000 bytes\n"
  })
}

test "a full line may follow a byte-order mark, and its ending may come slowly" with scenarios {
  ending = each(Ending.all)
  with_tool(() => {
    tool = start_command("run - -t 1")
    tool.type_text("\u{feff}" + "link a b".pad_end(4000))
    for byte in ending.characters.bytes {
      tool.type_bytes([byte])
      expect tool.wait_for_exit(1s) is none
    }

    tool.type_text("at 1 send")
    tool.close_input()
    expect tool.wait_for_exit(1s) == 0 and tool.stdout().contains(": 1 event on 2 routers")
  })
}

test "a long line doesn't hide a mistake in an earlier one" with scenarios {
  text = "oops\n" + "#".repeat(4001)
  with_tool(() => {
    expect run_command("run -", input: text).stderr.starts_with("floods: line 1 (oops): ")
    expect run_command("play 1980 -a '{text}'").stderr.starts_with("floods: line 12 (oops): ")
  })
}

test "a name of more than 20 characters is refused" with scenarios {
  input = "link MIT Lincoln-Laboratory-1\nlink MIT Lincoln-Laboratory-12\n"
  with_tool(() => {
    expect run_command("run -", input: input) == refusal(
      "line 2 (link MIT Lincoln-Laboratory-12): a router's name has at most 20 characters"
    )
  })
}

test "events from --also count toward the limits" with scenarios {
  input = "link a b\n" + "at 1 send\n".repeat(999)
  with_tool(() => {
    expect run_command("run - -a 'at 2 send'", input: input).stdout.contains(": 1,000 events on")
    expect run_command("run - -a 'at 2 send' -a 'at 3 send'", input: input)
      == refusal("line 1002 (at 3 send): a script has at most 1,000 events")
    expect run_command("play 1980 --also 'at 9801 send'")
      == refusal("line 12 (at 9801 send): a tick is a number from 1 to 9,800")
  })
}

test "mistakes are refused" with scenarios {
  with_tool(() => {
    expect run_command("run x") == refusal("\"x\": no such file or folder")
    expect run_command("play x") == refusal("there's no exhibit called x. Try floods list")
    expect run_command("run -") == refusal("the script needs a network line or a link line")
    expect run_command("run -", input: "link a b\n at 0 send")
      == refusal("line 2 (at 0 send): a tick is a number from 1 to 9,800")
    expect run_command("run -", input: "link Zürich Bern") == refusal(
      "line 1 (link Zürich Bern): a router's name has only A to Z, digits, - and _, and isn't the word all"
    )
    expect run_command("run -", input: "network line 3\nat 5 cut 1 3\nlink 1 3\n") == refusal(
      "line 2 (at 5 cut 1 3): no network or link line above this one joins those routers"
    )
    expect run_command("run -", input: "link a b\nat 1 unplug a") == refusal(
      "line 2 (at 1 unplug a): after at TICK comes send, flip ROUTER BIT..., reboot ROUTER, reboot all, cut ROUTER ROUTER, restore ROUTER ROUTER, patch ROUTER, patch all, unpatch ROUTER or unpatch all"
    )
    expect run_command("run reboot.txt -t 1")
      == refusal("--ticks would cut off the script's event at tick 2")
    expect run_command("run reboot.txt -t 0").exit_code == 2
  })
}
