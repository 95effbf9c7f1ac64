// These tests run the real main on a simulated machine.
import shlex
import server/scenarios { CommandResult, run_command, start_command, write_file }
import ./command/line_endings { Ending }

pub const reboot_script = "network ring 5\nsource 1 20\nat 2 reboot 1\n"

pub fn with_tool(scene: fn()) {
  scenarios.run(main, autostart: false, files: [("reboot.txt", reboot_script)], scene)
}

pub fn refusal(message: Str) -> CommandResult {
  CommandResult { exit_code: 2, stderr: "floods: {message}\n" }
}

// The paragraphs that end a report, one for each scheme.
pub fn verdicts(arguments: Str, input: Str = "") -> List<Text> {
  answered = run_command(arguments, input: input)
  expect answered.exit_code == 0
  answered.stdout.split_text("\n\n").list().last_items(3).map(paragraph => Text(paragraph))
}

test "a network beyond the limits is refused" with scenarios {
  with_tool(() => {
    expect run_command("run -", input: "network mesh 100000\n")
      == refusal("line 1 (network mesh 100000): a network has at most 1,000 routers")
    expect run_command("run -", input: "network mesh 101\n")
      == refusal("line 1 (network mesh 101): a network has at most 5,000 lines")
    expect run_command("run -", input: "network ring 1000\r\nlink 1 3\rlink 1 extra\n")
      == refusal("line 3 (link 1 extra): a network has at most 1,000 routers")
  })
}

test "a line of more than 4,000 bytes is refused, and isn't quoted" with scenarios {
  input = "{"network ring 4 #".pad_end(4000, 'x')}\r\nx{"é".repeat(2000)}\n"
  with_tool(() => {
    expect run_command("run -", input: input) == refusal("line 2: a line has at most 4,000 bytes")
  })
}

type NearLimit = Int where 3997 <= it <= 4004

// Each of these is as it would be in an argument.
table Filler         | typed: Str {
  space              | " "
  letter             | "é"
  ellipsis           | "…"
  stray_byte         | "\u{10feff}"
  start_of_separator | "\u{10fee2}\u{10fe80}"
}

test "a line's limit counts the bytes that were typed, however it ends and arrives" (
  size: NearLimit,
  filler: Filler,
  ending: Ending?,
) with scenarios {
  line = system.raw_name_bytes("at 1 send #" + filler.typed.repeat(4000))
  ended = concat([line[..size], ending?.characters else ""])
  input = concat(["link a b\n", ended])
  also = "--also {shlex.quote(system.decode_file_name(ended))}"
  with_tool(() => {
    write_file("long.txt", input)
    for (answered, number, events) in [
      (run_command("run long.txt -t 5"), 2, "1 event"),
      (run_command("run - -t 5", input: input), 2, "1 event"),
      (run_command("run - -t 5 {also}", input: "link a b"), 2, "1 event"),
      (run_command("play 1980 -t 5 {also}"), 12, "5 events"),
    ] {
      if size <= 4000 {
        expect answered.stdout.contains("face one script: {events} on")
      } else {
        expect answered == refusal("line {number}: a line has at most 4,000 bytes")
      }
    }
  })
}

test "a line that never ends is refused at once" with scenarios {
  with_tool(() => {
    tool = start_command("run -")
    tool.type_text(each("#".repeat(4001), "\u{feff}".repeat(1335)))
    expect tool.wait_for_exit(1s) == 2
    expect tool.stderr() == "floods: line 1: a line has at most 4,000 bytes\n"
  })
}

test "a full line may follow a byte-order mark, and its ending may come slowly" with scenarios {
  ending = each(Ending.all)
  with_tool(() => {
    tool = start_command("run - -t 1")
    tool.type_text("\u{feff}" + "link a b".pad_end(4000))
    for byte in ending.characters.bytes {
      tool.type_bytes([byte])
      expect tool.wait_for_exit(1s) is none
    }

    tool.type_text("at 1 send")
    tool.close_input()
    expect tool.wait_for_exit(1s) == 0 and tool.stdout().contains(": 1 event on 2 routers")
  })
}

test "a long line doesn't hide a mistake in an earlier one" with scenarios {
  text = "oops\n" + "#".repeat(4001)
  with_tool(() => {
    expect run_command("run -", input: text).stderr.starts_with("floods: line 1 (oops): ")
    expect run_command("play 1980 -a '{text}'").stderr.starts_with("floods: line 12 (oops): ")
  })
}

test "a name of more than 20 characters is refused" with scenarios {
  input = "link MIT Lincoln-Laboratory-1\nlink MIT Lincoln-Laboratory-12\n"
  with_tool(() => {
    expect run_command("run -", input: input) == refusal(
      "line 2 (link MIT Lincoln-Laboratory-12): a router's name has at most 20 characters"
    )
  })
}

test "events from --also count toward the limits" with scenarios {
  input = "link a b\n" + "at 1 send\n".repeat(999)
  with_tool(() => {
    expect run_command("run - -a 'at 2 send'", input: input).stdout.contains(": 1,000 events on")
    expect run_command("run - -a 'at 2 send' -a 'at 3 send'", input: input)
      == refusal("line 1002 (at 3 send): a script has at most 1,000 events")
    expect run_command("play 1980 --also 'at 9801 send'")
      == refusal("line 12 (at 9801 send): a tick is a number from 1 to 9,800")
  })
}

test "mistakes are refused" with scenarios {
  with_tool(() => {
    expect run_command("run x") == refusal("\"x\": no such file or folder")
    expect run_command("play x") == refusal("there's no exhibit called x. Try floods list")
    expect run_command("run -") == refusal("the script needs a network line or a link line")
    expect run_command("run -", input: "link a b\n at 0 send")
      == refusal("line 2 (at 0 send): a tick is a number from 1 to 9,800")
    expect run_command("run -", input: "link Zürich Bern") == refusal(
      "line 1 (link Zürich Bern): a router's name has only A to Z, digits, - and _, and isn't the word all"
    )
    expect run_command("run -", input: "network line 3\nat 5 cut 1 3\nlink 1 3\n") == refusal(
      "line 2 (at 5 cut 1 3): no network or link line above this one joins those routers"
    )
    expect run_command("run -", input: "link a b\nat 1 unplug a") == refusal(
      "line 2 (at 1 unplug a): after at TICK comes send, flip ROUTER BIT..., reboot ROUTER, reboot all, cut ROUTER ROUTER, restore ROUTER ROUTER, patch ROUTER, patch all, unpatch ROUTER or unpatch all"
    )
    expect run_command("run reboot.txt -t 1")
      == refusal("--ticks would cut off the script's event at tick 2")
    expect run_command("run reboot.txt -t 0").exit_code == 2
  })
}
