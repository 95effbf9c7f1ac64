// Splits text into lines as it arrives. LF, CRLF, a lone CR, a vertical tab, a form feed, U+0085,
// U+2028 and U+2029 each end one line.
import system

const max_bytes = 4000
const byte_order_mark = "\u{feff}"

pub type Line = whole(Text) | too_long

// Where text came from decides how a byte that isn't UTF-8 is shown.
type Origin =
  | file      // as U+FFFD
  | argument  // by its value, as in any other message about the command line

pub type Splitter {
  origin: Origin = :file,
  drops_marks: Bool = true,  // byte-order marks, from the start of the first line only
  unfinished: List<u8> = [],
  is_after_cr: Bool = false,
}
  // The most that's kept between pieces is a byte-order mark, a full line and part of a character.
  // README.md's bound is spelled out, so that raising `max_bytes` by mistake breaks the proof.
  claim @unfinished.size <= 3 + 4000 + 3

pub fn Splitter.new() -> Splitter { Splitter {} }

// Returns the lines that end in this piece. One that's too long may never end, so it's returned
// at once, and the caller must stop there.
pub fn Splitter.add(edit self, piece: [u8]) -> List<Line> {
  var ended = List<Line>(), bytes = replace(edit @unfinished, [])
  for byte in piece {
    completes_crlf = @is_after_cr and byte == '\n'
    @is_after_cr = byte == '\r'
    if completes_crlf { continue }

    if line_ended_by(byte, bytes) is some(typed) {
      ended.push(@line(typed))
      bytes.clear()
      @drops_marks = false
    } else {
      bytes.push(byte)
    }
  }

  // Part of a character may yet turn out to be the line's ending.
  if @is_too_long(bytes.trim_partial_char()) { ended.push(:too_long) } else { @unfinished = bytes }
  ended
}

// Returns the last line, if it had no ending.
pub fn Splitter.finish(take self) -> List<Line> {
  last = @line(@unfinished)
  if last == :whole("") { [] } else { [last] }
}

// If this byte completes an ending, returns the earlier bytes that aren't part of that ending.
fn line_ended_by(byte: u8, earlier: [u8]) -> [u8]? {
  match byte {
    '\n' | '\r' | '\u{b}' | '\u{c}' => earlier
    0x85 => earlier.strip_suffix([0xc2])               // U+0085
    0xa8 | 0xa9 => earlier.strip_suffix([0xe2, 0x80])  // U+2028 and U+2029
    else => none
  }
}

// `line` drops any number of byte-order marks, but only one is left out of the count, or a line of
// them could go on for ever.
fn Splitter.is_too_long(self, typed: [u8]) -> Bool {
  has_mark = @drops_marks and typed.starts_with(byte_order_mark)
  typed.size > max_bytes + if has_mark { byte_order_mark.size } else { 0 }
}

fn Splitter.line(self, typed: [u8]) -> Line {
  if @is_too_long(typed) { return :too_long }

  // An editor may add a mark to a file that already has one. Marks are invisible, so if any were
  // left, a line that looks right would be refused.
  var bytes = typed
  while @drops_marks and bytes.strip_prefix(byte_order_mark) is some(rest) { bytes = rest }
  :whole(match @origin {
    :file => bytes.utf8_lossy()
    :argument => system.decode_file_name(bytes)
  })
}

pub fn of_file(contents: [u8]) -> List<Line> { Splitter().split_all(contents) }

// Each argument is followed by LF. In an argument, a byte that isn't UTF-8 is escaped as four. It
// has to count as one, so that's undone first.
pub fn of_arguments(arguments: [Text], drops_marks: Bool) -> List<Line> {
  text = arguments.map(argument => "{argument}\n").join("")
  Splitter { origin: :argument, drops_marks }.split_all(system.raw_name_bytes(text))
}

fn Splitter.split_all(take self, bytes: [u8]) -> List<Line> {
  ended = @add(bytes)
  ended + @finish()
}
