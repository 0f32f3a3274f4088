// Reads the text that players are shown.

pub fn without_columns(text: Str) -> Text {
  text.lines().map(line => line.words().list().join(" ")).join("\n")
}

// The rows of one section of a screen, without their column spacing.
pub fn rows_under(title: Str, screen: Str) -> List<Text> {
  var rows = List<Text>(), is_inside = false
  for line in screen.lines() {
    if not line.starts_with(" ") {
      is_inside = line == title
    } else if is_inside {
      rows.push(without_columns(line))
    }
  }

  rows
}
