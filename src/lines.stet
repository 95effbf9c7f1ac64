// Splits text into lines as it arrives. LF, CRLF and a lone CR each end one line.

const byte_order_mark = "\u{feff}"

pub type Splitter {
  unfinished: List<u8> = [],
  is_first_line: Bool = true,
  is_after_cr: Bool = false,
}

pub fn Splitter.new() -> Splitter { Splitter {} }

// Returns the lines that end in this piece.
pub fn Splitter.add(edit self, piece: [u8]) -> List<Text> {
  var ended = List<Text>()
  for byte in piece {
    match byte {
      '\n' if @is_after_cr => {}
      '\n' | '\r' => {
        ended.push(@line())
        @unfinished.clear()
        @is_first_line = false
      }
      else => @unfinished.push(byte)
    }

    @is_after_cr = byte == '\r'
  }

  ended
}

// Returns the last line, if it had no ending.
pub fn Splitter.finish(take self) -> List<Text> {
  last = @line()
  if last.is_empty() { [] } else { [last] }
}

fn Splitter.line(self) -> Text {
  var bytes = @unfinished[..]
  while @is_first_line and bytes.strip_prefix(byte_order_mark) is some(rest) { bytes = rest }
  bytes.utf8_lossy()
}

pub fn of(text: Str) -> List<Text> {
  var splitter = Splitter()
  ended = splitter.add(text)
  ended + splitter.finish()
}
