fn texts(lines: [Line]) -> List<Text> {
  lines.map(line => if line is :whole(text) { text } else { panic("a short line was too long") })
}

fn texts_of(text: Str) -> List<Text> { texts(of_file(text)) }

test texts_of {
  ""                     => []
  "a"                    => ["a"]
  "a\nb\r\nc\rd\r"       => ["a", "b", "c", "d"]
  "a\r\r\nb"             => ["a", "", "b"]
  "a\n\rb"               => ["a", "", "b"]
  "a\r\n\nb"             => ["a", "", "b"]
  "\u{feff}"             => []
  "\u{feff}a\n\u{feff}b" => ["a", "\u{feff}b"]
}

test "arguments are split like a file that has an LF after each" {
  first = each("", "a", "a\nb\r\nc\rd\r", "a\r\r\nb", "a\n\rb", "a\r\n\nb", "\u{feff}", "\u{feff}a")
  second = "\u{feff}b"
  expect of_arguments([first, second], drops_marks: true) == of_file("{first}\n{second}\n")
}

test "a piece may end anywhere, even inside a CRLF or a character" {
  text = "\u{feff}# Zürich\r\n\r\r\na\n\rb"
  expect split_in_pieces(text, each(1..=text.size)) == ["# Zürich", "", "", "a", "", "b"]
}

// The endings, characters that have bytes in common with them, and those bytes by themselves.
table Scrap           | bytes: List<u8> {
  letter              | ['a']
  lf                  | [0x0a]
  vertical_tab        | [0x0b]
  form_feed           | [0x0c]
  cr                  | [0x0d]
  next_line           | [0xc2, 0x85]
  line_separator      | [0xe2, 0x80, 0xa8]
  paragraph_separator | [0xe2, 0x80, 0xa9]
  a_with_ring         | [0xc3, 0x85]
  e_with_acute        | [0xc3, 0xa9]
  ellipsis            | [0xe2, 0x80, 0xa6]
  hangzhou_eight      | [0xe3, 0x80, 0xa8]
  start_of_next_line  | [0xc2]
  end_of_next_line    | [0x85]
  start_of_separator  | [0xe2, 0x80]
  end_of_separator    | [0xa8]
  overlong_lf         | [0xc0, 0x8a]
}

// Decodes all of the text first, so it can't take part of a character for an ending.
fn model_lines(bytes: [u8]) -> List<Text> {
  var text = bytes.utf8_lossy()
  for ending in ["\r\n", "\r", "\u{b}", "\u{c}", "\u{85}", "\u{2028}", "\u{2029}"] {
    text = text.replace(ending, "\n")
  }

  text.lines().map(line => Text(line))
}

fn split_in_pieces(bytes: [u8], piece_size: Int) -> List<Text> {
  var splitter = Splitter(), found = List<Line>()
  for piece in bytes.chunks(piece_size) { found += splitter.add(piece) }
  texts(found + splitter.finish())
}

test "any bytes are split just where a reader sees a line end, however they arrive" (
  scraps: List<Scrap>,
) {
  bytes = scraps.flat_map(scrap => scrap.bytes)
  for piece_size in [1, 2, 3, 5, bytes.size + 1] {
    expect split_in_pieces(bytes, piece_size) == model_lines(bytes)
  }
}
