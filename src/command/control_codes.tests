// Nothing that a visitor types can control the terminal.
import shlex
import system
import server/scenarios { CommandResult, run_command }
import /src/main { with_tool }
import ./line_endings { Ending }

test "play escapes a comment's control codes, and prints each line ending as LF" with scenarios {
  also = "--also 'at 80 reboot all\r# \u{1b}[8m\tcafé \\ \u{8}\u{2028}at 90 send'"
  shown = "at 80 reboot all\n# \\x1b[8m\tcafé \\ \\x08\nat 90 send\n"
  with_tool(() => {
    story = run_command("show 1980").stdout
    reported = run_command("run - -a 'at 80 reboot all' -a 'at 90 send'", input: story).stdout
    expect run_command("play 1980 {also}") == CommandResult { stdout: "{story}{shown}\n{reported}" }
  })
}

// In an argument, U+10FE80 to U+10FEFF stand for bytes that aren't UTF-8.
table Mark         | typed: Str   | shown: Str {
  space            | " "          | " "
  tab              | "\t"         | "\t"
  backslash        | `\`          | `\`
  quote            | `"`          | `"`
  letter           | "é"          | "é"
  bell             | "\u{7}"      | `\x07`
  escape           | "\u{1b}[8m"  | `\x1b[8m`
  delete           | "\u{7f}"     | `\x7f`
  eight_bit_escape | "\u{9b}"     | `\xc2\x9b`
  right_to_left    | "\u{202e}"   | `\xe2\x80\xae`
  stray_byte       | "\u{10fe85}" | `\x{85}`
}

test "play shows each added line as an error message would" (added: List<(List<Mark>, Ending)>)
    with scenarios {
  with_tool(() => {
    var also = "", expected = run_command("show 1980").stdout
    for (marks, ending) in added {
      typed = "#{marks.map(mark => mark.typed).join("")}."
      shown = "#{marks.map(mark => mark.shown).join("")}."
      expect run_command("run - -a 'oops {typed}'").stderr.contains("(oops {shown})")
      also.add("{typed}{ending.characters}")
      expected.add("{shown}\n")
    }

    // The LF that follows an --also makes one CRLF with a CR at its end.
    if not also.ends_with("\r") { expected.add("\n") }
    expect run_command("play 1980 -t 5 -a '{also}'").stdout.starts_with("{expected}\nAll three")
  })
}

fn expect_no_control_codes(answered: CommandResult) {
  printed = answered.stdout + answered.stderr
  expect printed.char_list().all(c => c is '\t' | '\n' or not c.is_unsafe_to_print())
}

test "nothing that's typed anywhere is printed as a control code" (
  marks: List<Mark>,
  bytes: List<u8>,
) with scenarios {
  // No argument can hold a NUL, but a script can.
  typed = marks.map(mark => mark.typed).join("")
    + system.decode_file_name(bytes.filter(byte => byte != 0))
  word = shlex.quote(typed)
  with_tool(() => {
    for start in ["", "-", "--", "show ", "play ", "run "] {
      expect_no_control_codes(run_command("{start}{word}"))
    }

    for start in ["-a ", "-a '#'", "-w circle -a 'link a '", "-t ", "-w ", "--peek ", "--"] {
      expect_no_control_codes(run_command("play 1980 -t 5 {start}{word}"))
    }

    for start in ["", "link a ", "link a b #"] {
      input = concat([start, system.raw_name_bytes(typed), bytes])
      expect_no_control_codes(run_command("run - -t 5 -w circle", input: input))
    }
  })
}
