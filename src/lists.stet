// What the host list and the list of pairs have in common.

pub data Entry { line: Size, text: Text }
pub data InvalidLine { line: Size, reason: Text }

// Returns the lines that aren't blank, and aren't comments that start with #.
pub fn entries(source: Str) -> List<Entry> {
  var found = List<Entry>()
  lines = source.trim_prefix("\u{feff}").replace("\r\n", "\n").replace("\r", "\n")
  for at, line in lines.lines() {
    text = line.trim()
    if not text.is_empty() and not text.starts_with("#") {
      found.push(Entry { line: at + 1, text })
    }
  }

  found
}
