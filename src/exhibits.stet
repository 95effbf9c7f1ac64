// The scripts that come with the program. Each begins with a comment that tells its story, and the
// first line of that is its title.
import unicode

const files = embed "../exhibits/"

fn name_of(file_name: Str) -> Str { file_name.trim_suffix(".txt") }

pub fn find(name: Str) -> Text? {
  (_, contents) = try files.first_where(((file_name, _)) => name_of(file_name) == name)
  contents.utf8_lossy()
}

pub fn list() -> Text {
  rows = files.map(((file_name, contents)) => {
    (title, _) = contents.cut('\n')
    row: List<Text> = [name_of(file_name), title.utf8_lossy().trim_prefix("# ")]
    row
  })

  unicode.format_table(rows, [])
}
