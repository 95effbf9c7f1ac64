// How text is split into lines, whatever endings and byte-order marks it was pasted with.
import server/scenarios { run_command, write_file }
import /src/main { refusal, with_tool }

test "a comment ends at a lone carriage return" with scenarios {
  with_tool(() => {
    expect run_command("run -", input: "network ring 4 # a ring\rat 5 send\r").stdout
      .starts_with("All three schemes face one script: 1 event on 4 routers and 4 lines, for 300 ")
  })
}

test "a comment ends at each line ending that pasted text can have" with scenarios {
  pasted = "network ring 4 # a ring\u{2028}at 5 send # one\u{2029}at 25 send # two\u{85}"
    + "at 45 send # three\u{b}at 65 send # four\u{c}at 85 send\n"
  typed = "network ring 4\nat 5 send\nat 25 send\nat 45 send\nat 65 send\nat 85 send\n"
  with_tool(() => {
    expected = run_command("run -", input: typed)
    expect expected.stdout.starts_with("All three schemes face one script: 5 events on 4 routers")
    write_file("pasted.txt", pasted)
    expect run_command("run pasted.txt") == expected
    expect run_command("run -", input: pasted) == expected
    expect run_command("run - --also '{pasted}'") == expected
  })
}

pub table Ending      | characters: Str {
  lf                  | "\n"
  crlf                | "\r\n"
  cr                  | "\r"
  vertical_tab        | "\u{b}"
  form_feed           | "\u{c}"
  next_line           | "\u{85}"
  line_separator      | "\u{2028}"
  paragraph_separator | "\u{2029}"
}

table Line        | words: Str         | events: Int {
  empty           | ""                 | 0
  comment         | "# Zürich"         | 0
  event           | "at 1 send"        | 1
  commented_event | "at 1 send # news" | 1
}

fn text_of(lines: [(Line, Ending)]) -> Text {
  var text = ""
  for (line, ending) in lines {
    // Without a space between them, these two endings would be one CRLF.
    if text.ends_with("\r") and line is :empty and ending is :lf { text.add(" ") }
    text.add("{line.words}{ending.characters}")
  }

  text
}

test "every line is run and counted once, however it ends" (
  written: List<(Line, Ending)>,
  added: List<(Line, Ending)>,
) with scenarios {
  input = "link a b\n{text_of(written)}"
  events = (written + added).sum(((line, _)) => line.events).with_noun("event", "events")
  with_tool(() => {
    expect run_command("run - -t 1 -a '{text_of(added)}'", input: input).stdout
      .starts_with("All three schemes face one script: {events} on 2 routers")
    expect run_command("run - -a '{text_of(added)}oops'", input: input).stderr
      .starts_with("floods: line {written.size + added.size + 2} (oops): ")
  })
}

test "a byte-order mark may begin the first --also of run, and no other" with scenarios {
  also = "-a '\u{feff}at 1 send'"
  mistake = "(\u{feff}at 1 send): a line begins with network, link, source, lifetime or at"
  with_tool(() => {
    expect run_command("run - {also}", input: "link a b").stdout.contains(": 1 event on 2 routers")
    expect run_command("run - -a '' {also}", input: "link a b") == refusal("line 3 {mistake}")
    expect run_command("play 1980 {also}") == refusal("line 12 {mistake}")
  })
}
