// A script is accepted up to each limit, and refused beyond it.
import shlex
import system
import server/scenarios { run_command, start_command, write_file }
import /src/main { refusal, with_tool }
import ./line_endings { Ending }

test "a network beyond the limits is refused" with scenarios {
  with_tool(() => {
    expect run_command("run -", input: "network mesh 100000\n")
      == refusal("line 1 (network mesh 100000): a network has at most 1,000 routers")
    expect run_command("run -", input: "network mesh 101\n")
      == refusal("line 1 (network mesh 101): a network has at most 5,000 lines")
    expect run_command("run -", input: "network ring 1000\r\nlink 1 3\rlink 1 extra\n")
      == refusal("line 3 (link 1 extra): a network has at most 1,000 routers")
  })
}

test "events from --also count toward the limits" with scenarios {
  input = "link a b\n" + "at 1 send\n".repeat(999)
  with_tool(() => {
    expect run_command("run - -a 'at 2 send'", input: input).stdout.contains(": 1,000 events on")
    expect run_command("run - -a 'at 2 send' -a 'at 3 send'", input: input)
      == refusal("line 1002 (at 3 send): a script has at most 1,000 events")
    expect run_command("play 1980 --also 'at 9801 send'")
      == refusal("line 12 (at 9801 send): a tick is a number from 1 to 9,800")
  })
}

test "a name of more than 20 characters is refused" with scenarios {
  input = "link MIT Lincoln-Laboratory-1\nlink MIT Lincoln-Laboratory-12\n"
  with_tool(() => {
    expect run_command("run -", input: input) == refusal(
      "line 2 (link MIT Lincoln-Laboratory-12): a router's name has at most 20 characters"
    )
  })
}

test "a line of more than 4,000 bytes is refused, and isn't quoted" with scenarios {
  input = "{"network ring 4 #".pad_end(4000, 'x')}\r\nx{"é".repeat(2000)}\n"
  with_tool(() => {
    expect run_command("run -", input: input) == refusal("line 2: a line has at most 4,000 bytes")
  })
}

type NearLimit = Int where 3997 <= it <= 4004

// Each of these is as it would be in an argument.
table Filler         | typed: Str {
  space              | " "
  letter             | "é"
  ellipsis           | "…"
  stray_byte         | "\u{10feff}"
  start_of_separator | "\u{10fee2}\u{10fe80}"
}

test "a line's limit counts the bytes that were typed, however it ends and arrives" (
  size: NearLimit,
  filler: Filler,
  ending: Ending?,
) with scenarios {
  line = system.raw_name_bytes("at 1 send #" + filler.typed.repeat(4000))
  ended = concat([line[..size], ending?.characters else ""])
  input = concat(["link a b\n", ended])
  also = "--also {shlex.quote(system.decode_file_name(ended))}"
  with_tool(() => {
    write_file("long.txt", input)
    for (answered, number, events) in [
      (run_command("run long.txt -t 5"), 2, "1 event"),
      (run_command("run - -t 5", input: input), 2, "1 event"),
      (run_command("run - -t 5 {also}", input: "link a b"), 2, "1 event"),
      (run_command("play 1980 -t 5 {also}"), 12, "5 events"),
    ] {
      if size <= 4000 {
        expect answered.stdout.contains("face one script: {events} on")
      } else {
        expect answered == refusal("line {number}: a line has at most 4,000 bytes")
      }
    }
  })
}

test "a line that never ends is refused at once" with scenarios {
  with_tool(() => {
    tool = start_command("run -")
    tool.type_text(each("#".repeat(4001), "\u{feff}".repeat(1335)))
    expect tool.wait_for_exit(1s) == 2
    expect tool.stderr() == "floods: line 1: a line has at most 4,000 bytes\n"
  })
}

test "a full line may follow a byte-order mark, and its ending may come slowly" with scenarios {
  ending = each(Ending.all)
  with_tool(() => {
    tool = start_command("run - -t 1")
    tool.type_text("\u{feff}" + "link a b".pad_end(4000))
    for byte in ending.characters.bytes {
      tool.type_bytes([byte])
      expect tool.wait_for_exit(1s) is none
    }

    tool.type_text("at 1 send")
    tool.close_input()
    expect tool.wait_for_exit(1s) == 0 and tool.stdout().contains(": 1 event on 2 routers")
  })
}

test "a long line doesn't hide a mistake in an earlier one" with scenarios {
  text = "oops\n" + "#".repeat(4001)
  with_tool(() => {
    expect run_command("run -", input: text).stderr.starts_with("floods: line 1 (oops): ")
    expect run_command("play 1980 -a '{text}'").stderr.starts_with("floods: line 12 (oops): ")
  })
}
