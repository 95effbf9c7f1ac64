// Splits text into lines as it arrives. LF, CRLF, a lone CR, a vertical tab, a form feed, U+0085,
// U+2028 and U+2029 each end one line.

const byte_order_mark = "\u{feff}"

pub type Splitter {
  unfinished: List<u8> = [],
  is_first_line: Bool = true,
  is_after_cr: Bool = false,
}
  // The most that's kept between pieces is a byte-order mark, a full line and part of a character.
  claim @unfinished.size <= 3 + 4000 + 3

pub fn Splitter.new() -> Splitter { Splitter {} }

// Returns the lines that end in this piece.
pub fn Splitter.add(edit self, piece: [u8]) -> List<Text> {
  var ended = List<Text>()
  for byte in piece {
    match byte {
      '\n' if @is_after_cr => {}
      '\n' | '\r' | '\u{b}' | '\u{c}' => ended.push(@end_line())
      0x85 if @unfinished.ends_with([0xc2]) => ended.push(@end_line(1))               // U+0085
      0xa8 | 0xa9 if @unfinished.ends_with([0xe2, 0x80]) => ended.push(@end_line(2))  // U+2028/9
      else => @unfinished.push(byte)
    }

    @is_after_cr = byte == '\r'
  }

  ended
}

// Returns the last line, if it had no ending.
pub fn Splitter.finish(take self) -> List<Text> {
  last = @line()
  if last.is_empty() { [] } else { [last] }
}

// An ending is only known by its last byte, so its earlier ones have to come off the line.
fn Splitter.end_line(edit self, earlier_bytes: Size = 0) -> Text {
  @unfinished.truncate(@unfinished.size - earlier_bytes)
  line = @line()
  @unfinished.clear()
  @is_first_line = false
  line
}

fn Splitter.line(self) -> Text {
  var bytes = @unfinished[..]
  while @is_first_line and bytes.strip_prefix(byte_order_mark) is some(rest) { bytes = rest }
  bytes.utf8_lossy()
}

pub fn of(text: Str) -> List<Text> {
  var splitter = Splitter()
  ended = splitter.add(text)
  ended + splitter.finish()
}
