// Reads the output of `ls -lR`, `find -ls`, `tar -tv`, `dpkg -c` or `rpm -qlv`.
import ./formats { Line, Shape }
import ./long_rows { has_mode, long_line, unquote }
import ./plain_format { is_prompt, plain_line }

pub fn read(lines: [Str]) -> List<Line> {
  rows = lines.map(long_line)
  is_marked = rows.any(row => row is some(it) and it.shows_marking())
    and not rows.any(row => row is some(it) and it.is_from_find())

  // A line whose column of blocks is too wide for the `ls` above it is from `find -ls`.
  var answers = List<Line>(), folder = "", room_for_blocks = 0, archived = Map<Text, Shape>()
  for index, line in lines {
    (text, next_line) = (line.trim(), lines.get(index + 1) else "")
    if rows[index] is some(row) and row.item(is_marked, archived) is :item(path, shape) {
      if row.blocks_width > room_for_blocks { folder = "" }
      if row.blocks_width == 0 { room_for_blocks = 0 }
      if row.is_from_tar { archived[path] = shape }
      is_whole = row.is_from_tar or path.has('/')
      whole_path = if is_whole { path } else { "{folder}/{path}" }
      answers.push(if path == ".." { :filler } else { :item(whole_path, shape) })
    } else if has_mode(text) {
      answers.push(:unreadable(:odd_date))
    } else if heading(text, next_line) is some(path) {
      folder = path
      room_for_blocks = widest_blocks(next_line)
      answers.push(:item(folder, :folder))
    } else {
      if is_prompt(text) { folder = "" }
      answers.push(
        if plain_line(text) is :filler or is_total(text) { :filler } else { :unreadable(:stray) }
      )
    }
  }

  answers
}

// A heading can look like a comment, but `ls` follows it with a total.
fn heading(text: Str, next_line: Str) -> Text? {
  if plain_line(text) is :filler and not is_total(next_line.trim()) { return none }
  unquote(try text.strip_suffix(":"))
}

fn is_total(text: Str) -> Bool { text.starts_with("total ") }

// `find -ls` pads its blocks to six characters. `ls -lis` only does if its total is as wide.
fn widest_blocks(total_line: Str) -> Int { max(5, total_line.words().list().last()?.size else 0) }
