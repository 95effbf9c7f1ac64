// Lets a visitor type a number as the program writes it, as in 9,800.

// Takes out commas that part a number's thousands. A word with any other comma is left as it is, so
// that it won't be read as a number.
pub fn strip(word: Str) -> Text {
  digits = word.replace(",", "")
  if word.get(0) is some('1'..='9') and digits.with_commas() == word { digits } else { word }
}
