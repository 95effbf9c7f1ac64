// Reads the numbers that a visitor types. They may have commas as the program writes them, as in
// 9,800.

pub fn parse(word: Str) -> Int { without_commas(word).parse_int() }

pub fn parse_between(word: Str, low: Int, high: Int) -> Int? {
  number = parse(word) catch _ { return none }
  if low <= number <= high { number } else { none }
}

// Takes out commas that part a number's thousands. A word with any other comma is left as it is, so
// that it won't be read as a number.
fn without_commas(word: Str) -> Text {
  digits = word.replace(",", "")
  if word.get(0) is some('1'..='9') and digits.with_commas() == word { digits } else { word }
}
