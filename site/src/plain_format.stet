// Reads a listing that has a path on each line, with an arrow for a link.
import ./formats { Line }

pub fn read(lines: [Str]) -> List<Line> {
  answers = lines.map(plain_line)
  if not is_short_ls(lines) { return answers }
  answers.map(line => if line is :filler { Line.filler } else { Line.unreadable(:names_only) })
}

// A comment is passed over, and so is a shell's prompt that was copied with the listing.
pub fn plain_line(line: Str) -> Line {
  text = line.trim()
  if text.is_empty() or text.starts_with("#") or is_prompt(text) { :filler } else { item(text) }
}

pub fn is_prompt(text: Str) -> Bool { text.starts_with("$ ") }

// People who write a listing by hand don't always draw the arrow as the tools do.
const arrows: List<Text> = [" -> ", "->", "→"]

pub fn item(text: Str) -> Line {
  for arrow in arrows {
    if text.cut_text(arrow) is (path, some(target)) {
      return :item(path.trim(), :link(target.trim()))
    }
  }

  :item(text, if text.ends_with("/") { :folder } else { :bare })
}

// A name can end in a colon too, so a heading has to start a paragraph of nothing but bare names.
fn is_short_ls(lines: [Str]) -> Bool {
  for index, line in lines {
    if not line.trim().ends_with(":") or plain_line(line) is not :item(_, :bare) { continue }
    if index > 0 and plain_line(lines[index - 1]) is not :filler { continue }
    below = lines[index + 1..]
    size = below.find_where(other => plain_line(other) is :filler) else below.size
    if size > 0 and below[..size].all(has_bare_names) { return true }
  }

  false
}

// With -F, a folder's name has a slash after it, and in a terminal a line has several names.
fn has_bare_names(line: Str) -> Bool {
  plain_line(line) is not :item(_, :link(_))
    and line.words().list().all(word => not word.trim_suffix("/").has('/'))
}
