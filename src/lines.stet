// Splits text into lines as it arrives. LF, CRLF, a lone CR, a vertical tab, a form feed, U+0085,
// U+2028 and U+2029 each end one line.
import system

const max_bytes = 4000
const byte_order_mark = "\u{feff}"

pub type Line = whole(Text) | too_long

pub type Splitter {
  unfinished: List<u8> = [],
  is_first_line: Bool = true,
  is_after_cr: Bool = false,
  is_argument: Bool = false,
}
  // The most that's kept between pieces is a byte-order mark, a full line and part of a character.
  claim @unfinished.size <= 3 + 4000 + 3

pub fn Splitter.new() -> Splitter { Splitter {} }

// Returns the lines that end in this piece. One that's too long may never end, so it's returned
// at once, and the caller must stop there.
pub fn Splitter.add(edit self, piece: [u8]) -> List<Line> {
  var ended = List<Line>(), bytes = replace(edit @unfinished, [])
  for byte in piece {
    completes_crlf = @is_after_cr and byte == '\n'
    @is_after_cr = byte == '\r'
    if completes_crlf { continue }

    if line_ended_by(byte, bytes) is some(typed) {
      ended.push(@line(typed))
      bytes.clear()
      @is_first_line = false
    } else {
      bytes.push(byte)
    }
  }

  // Part of a character may yet turn out to be the line's ending.
  if @is_too_long(bytes.trim_partial_char()) { ended.push(:too_long) } else { @unfinished = bytes }
  ended
}

// Returns the last line, if it had no ending.
pub fn Splitter.finish(take self) -> List<Line> {
  last = @line(@unfinished)
  if last == :whole("") { [] } else { [last] }
}

// If this byte completes an ending, returns the earlier bytes that aren't part of that ending.
fn line_ended_by(byte: u8, earlier: [u8]) -> [u8]? {
  match byte {
    '\n' | '\r' | '\u{b}' | '\u{c}' => earlier
    0x85 => earlier.strip_suffix([0xc2])               // U+0085
    0xa8 | 0xa9 => earlier.strip_suffix([0xe2, 0x80])  // U+2028 and U+2029
    else => none
  }
}

// Only one byte-order mark is left out of the count, or a line of them could go on for ever.
fn Splitter.is_too_long(self, typed: [u8]) -> Bool {
  has_mark = @is_first_line and typed.starts_with(byte_order_mark)
  typed.size > max_bytes + if has_mark { byte_order_mark.size } else { 0 }
}

fn Splitter.line(self, typed: [u8]) -> Line {
  if @is_too_long(typed) { return :too_long }
  var bytes = typed
  while @is_first_line and bytes.strip_prefix(byte_order_mark) is some(rest) { bytes = rest }
  :whole(if @is_argument { system.decode_file_name(bytes) } else { bytes.utf8_lossy() })
}

// In text from the command line, a byte that isn't UTF-8 is escaped as four. It counts as one.
pub fn of(text: Str) -> List<Line> {
  var splitter = Splitter { is_argument: true }
  ended = splitter.add(system.raw_name_bytes(text))
  ended + splitter.finish()
}
