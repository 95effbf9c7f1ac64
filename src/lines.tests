test of {
  ""                     => []
  "a"                    => ["a"]
  "a\nb\r\nc\rd\r"       => ["a", "b", "c", "d"]
  "a\r\r\nb"             => ["a", "", "b"]
  "a\n\rb"               => ["a", "", "b"]
  "a\r\n\nb"             => ["a", "", "b"]
  "\u{feff}"             => []
  "\u{feff}a\n\u{feff}b" => ["a", "\u{feff}b"]
}

test "a piece may end anywhere, even inside a CRLF or a character" {
  text = "\u{feff}# Zürich\r\n\r\r\na\n\rb"
  var splitter = Splitter(), found = List<Text>()
  for piece in text.bytes.chunks(each(1..=text.size)) { found += splitter.add(piece) }
  expect found + splitter.finish() == ["# Zürich", "", "", "a", "", "b"]
}
