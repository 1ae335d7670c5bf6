// Picks the path and the target out of each line of a listing.

// A `bare` path is a file, unless another line shows that it's a folder or a link.
pub type Shape = folder | bare | link(target: Text)
pub type Line = item(path: Text, shape: Shape) | filler

// Gives one answer for each line.
pub fn read_lines(lines: [Str]) -> List<Line> { lines.map(plain_line) }

fn plain_line(line: Str) -> Line {
  text = line.trim()
  if text.is_empty() or text.starts_with("#") { :filler } else { item(text) }
}

fn item(text: Str) -> Line {
  if text.strip_suffix(" ->") is some(path) { return :item(path, :link("")) }
  if text.cut_text(" -> ") is (path, some(target)) {
    return :item(path.trim(), :link(target.trim()))
  }

  :item(text, if text.ends_with("/") { :folder } else { :bare })
}
