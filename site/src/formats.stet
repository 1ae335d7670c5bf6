// Picks the path and the target out of each line of a listing, whichever tool wrote it.
import ./quoting { read_quoted, unescape }

// A `bare` path is a file, unless another line shows that it's a folder or a link.
pub type Shape = folder | bare | link(target: Text)
pub type Line = item(path: Text, shape: Shape) | filler | unreadable(Fault)

pub table Fault | message: Str                                        | needs_other_ls: Bool {
  stray         | "This isn't in the same format as the other lines." | false
  odd_date      | "Its date is in a style that can't be read."        | true
  names_only    | "Plain ls -R shows no targets, so a long listing is needed." | true
}

// Gives one answer for each line.
pub fn read_lines(lines: [Str]) -> List<Line> {
  if is_drawn_tree(lines) { return read_drawn_tree(lines) }
  if lines.any(has_mode) { return read_long_listing(lines) }
  read = lines.map(plain_line)
  if not is_short_ls(lines) { return read }
  read.map(line => if line is :filler { Line.filler } else { Line.unreadable(:names_only) })
}

// A name can end in a colon too, so a heading has to start a paragraph of nothing but bare names.
fn is_short_ls(lines: [Str]) -> Bool {
  for index, line in lines {
    if not line.trim().ends_with(":") or plain_line(line) is not :item(_, :bare) { continue }
    if index > 0 and plain_line(lines[index - 1]) is not :filler { continue }
    below = lines[index + 1..]
    size = below.find_where(other => plain_line(other) is :filler) else below.size
    if size > 0 and below[..size].all(has_bare_names) { return true }
  }

  false
}

// With -F, a folder's name has a slash after it, and in a terminal a line has several names.
fn has_bare_names(line: Str) -> Bool {
  plain_line(line) is not :item(_, :link(_))
    and line.words().list().all(word => not word.trim_suffix("/").has('/'))
}

fn is_drawn_tree(lines: [Str]) -> Bool { lines.any(line => branch(line) is not none) }

// Without -F, `tree` draws an empty folder just as it draws a file.
pub fn is_unmarked_tree(lines: [Str]) -> Bool {
  is_drawn_tree(lines) and not lines.any(draws_marked_folder)
}

// A comment is passed over, and so is a shell's prompt that was copied with the listing.
fn plain_line(line: Str) -> Line {
  text = line.trim()
  if text.is_empty() or text.starts_with("#") or is_prompt(text) { :filler } else { item(text) }
}

fn is_prompt(text: Str) -> Bool { text.starts_with("$ ") }

// People who write a listing by hand don't always draw the arrow as the tools do.
const arrows: List<Text> = [" -> ", "->", "→"]

fn item(text: Str) -> Line {
  for arrow in arrows {
    if text.cut_text(arrow) is (path, some(target)) {
      return :item(path.trim(), :link(target.trim()))
    }
  }

  :item(text, if text.ends_with("/") { :folder } else { :bare })
}

// With -F, `ls` and `tree` put one of these after a folder, an executable, a pipe or a socket.
const marks = "/*|="

// A mark always follows something, so a lone `/` is the root.
pub fn without_mark(text: Str) -> Str {
  if text.size > 1 and marks.has(text[text.size - 1]) { text[..text.size - 1] } else { text }
}

// The output of `tree`, where each level is four characters further in than its folder.
fn read_drawn_tree(lines: [Str]) -> List<Line> {
  is_marked = lines.any(draws_marked_folder)
  var read = List<Line>(), above = List<Text>()
  for line in lines {
    (depth, text) = branch(line) else (0, line)
    answer = if depth > 0 {
      if is_marked { without_marks(item(text)) } else { item(text) }
    } else if is_tally(text) {
      Line.filler
    } else if has_mode(text) {
      Line.unreadable(:stray)
    } else {
      plain_line(text)
    }

    if answer is :item(name, shape) {
      above.truncate(depth)
      while above.size < depth { above.push("") }
      above.push(name)
      read.push(:item(above.join("/"), shape))
    } else {
      read.push(answer)
    }
  }

  read
}

fn draws_marked_folder(line: Str) -> Bool {
  branch(line) is some((_, text)) and item(text) is :item(_, :folder)
}

fn without_marks(line: Line) -> Line {
  match line {
    :item(name, :link(target)) => :item(without_mark(name), :link(without_mark(target)))
    :item(name, shape) => :item(without_mark(name), shape)
    else => line
  }
}

const branch_marks: List<Text> = ["├── ", "└── ", "|-- ", "`-- "]

// Returns the depth of a line that `tree` drew, and what comes after the drawing.
fn branch(line: Str) -> (Int, Str)? {
  for mark in branch_marks {
    if line.cut_text(mark) is (indent, some(text)) and is_indent(indent) {
      return (indent.char_count() / 4 + 1, text.trim())
    }
  }

  none
}

fn is_indent(text: Str) -> Bool {
  text.char_list().all(c => c is '│' | '|' | ' ' | '\t' | '\u{a0}')
}

// `tree` ends with a line such as "3 directories, 5 files".
fn is_tally(line: Str) -> Bool {
  [count, noun, ..] = line.words().list() else return false
  is_number(count) and noun.starts_with("director")
}

// The output of `ls -lR`, `find -ls`, `tar -tv`, `dpkg -c` or `rpm -qlv`.
fn read_long_listing(lines: [Str]) -> List<Line> {
  rows = lines.map(long_line)
  is_marked = rows.any(row => row is some(it) and it.shows_marking())
    and not rows.any(row => row is some(it) and it.is_from_find())

  // A line whose column of blocks is too wide for the `ls` above it is from `find -ls`.
  var read = List<Line>(), folder = "", room_for_blocks = 0, archived = Map<Text, Shape>()
  for index, line in lines {
    (text, next_line) = (line.trim(), lines.get(index + 1) else "")
    if rows[index] is some(row) and row.item(is_marked, archived) is :item(path, shape) {
      if row.blocks_width > room_for_blocks { folder = "" }
      if row.blocks_width == 0 { room_for_blocks = 0 }
      if row.is_from_tar { archived[path] = shape }
      is_whole = row.is_from_tar or path.has('/')
      whole_path = if is_whole { path } else { "{folder}/{path}" }
      read.push(if path == ".." { :filler } else { :item(whole_path, shape) })
    } else if has_mode(text) {
      read.push(:unreadable(:odd_date))
    } else if heading(text, next_line) is some(path) {
      folder = path
      room_for_blocks = widest_blocks(next_line)
      read.push(:item(folder, :folder))
    } else {
      if is_prompt(text) { folder = "" }
      read.push(
        if plain_line(text) is :filler or is_total(text) { :filler } else { :unreadable(:stray) }
      )
    }
  }

  read
}

// A heading can look like a comment, but `ls` follows it with a total.
fn heading(text: Str, next_line: Str) -> Text? {
  if plain_line(text) is :filler and not is_total(next_line.trim()) { return none }
  unquote(try text.strip_suffix(":"))
}

fn is_total(text: Str) -> Bool { text.starts_with("total ") }

// `find -ls` pads its blocks to six characters. `ls -lis` only does if its total is as wide.
fn widest_blocks(total_line: Str) -> Int { max(5, total_line.words().list().last()?.size else 0) }

// A line of a long listing. Its text is all that comes after the date. `blocks_width` is 0 unless
// it starts with an inode and a count of blocks.
type Row { blocks_width: Int, mode: Str, is_from_tar: Bool, text: Str }

// Whether a line is from a long listing, even if the rest of it can't be read.
fn has_mode(line: Str) -> Bool { find_mode(line.words().list()) is not none }

// A row of dashes is only a mode if some number comes after it.
fn find_mode(words: [Str]) -> Size? {
  if (try words.first()).starts_with("#") { return none }
  mode_at = try words.find_where(is_mode)
  if words[mode_at..].any(word => word[0].is_digit()) { mode_at } else { none }
}

fn long_line(line: Str) -> Row? {
  words = line.words().list()
  mode_at = try find_mode(words)
  text = after_words(line, mode_at + try date_end(words[mode_at..]))
  if text.is_empty() { return none }

  // `tar` has an owner or a 0 where the others count hard links.
  has_link_count = words[mode_at + 1].parse_digits(10) is some(count) and count > 0

  // The blocks have a space on each side.
  after_inode = line.trim_start()[words[0].size..]
  blocks_width = if mode_at == 2 { after_inode.cut_text(words[mode_at]).0.size - 2 } else { 0 }
  Row { blocks_width, mode: words[mode_at], is_from_tar: not has_link_count, text }
}

// `tar` puts a slash after a folder too.
fn Row.shows_marking(self) -> Bool {
  not @is_from_tar
    and @text.size > 1
    and @fitting_mark() is "/" | "*"
    and @text.ends_with(@fitting_mark())
}

// `find -ls` has the same columns as `ls -lis`, but gives whole paths.
fn Row.is_from_find(self) -> Bool {
  @blocks_width > 0 and @text.cut_text(" -> ").0.trim_suffix("/").has('/')
}

fn Row.fitting_mark(self) -> Str {
  match @mode[0] {
    'd' => "/"
    'p' => "|"
    's' => "="
    '-' if @mode.bytes.any(c => c is 'x' | 's' | 't') => "*"
    else => ""
  }
}

// A mark stands outside any quotes, so it comes off first.
fn Row.item(self, is_marked: Bool, archived: Map<Text, Shape>) -> Line {
  text = if is_marked { @text.trim_suffix(@fitting_mark()) } else { @text }
  match @mode[0] {
    'd' => :item(@decode(text), :folder)
    'l' => {
      (path, target) = @cut_at_arrow()
      :item(@decode(path), :link(@decode(if is_marked { without_mark(target) } else { target })))
    }
    'h' => {
      // A hard link is whatever its original is, which may be a symbolic link.
      (path, original) = text.cut_text(" link to ")
      :item(@decode(path), archived.get(@decode(original else "")) else :bare)
    }
    else => :item(@decode(text), :bare)
  }
}

// An arrow inside quotes is part of the name.
fn Row.cut_at_arrow(self) -> (Str, Str) {
  if read_quoted(@text) is some((_, rest)) and rest.strip_prefix(" -> ") is some(target) {
    return (@text.trim_suffix(rest), target)
  }

  (path, after_arrow) = @text.cut_text(" -> ")
  (path, after_arrow else "")
}

// `tar` never quotes. Nor does `find`, but a row that looks like its may be from `ls -lis`.
fn Row.decode(self, text: Str) -> Text {
  if @is_from_tar { unescape(text) } else { unquote(text, has_letters: @is_from_find()) }
}

// `ls` quotes an awkward name in a terminal. Elsewhere it prints a name such as `dir\new` as it is.
fn unquote(text: Str, has_letters: Bool = false) -> Text {
  if read_quoted(text) is some((name, "")) { name } else { unescape(text, has_letters) }
}

fn is_mode(word: Str) -> Bool {
  10 <= word.size <= 11
    and "-dlhcbps".has(word[0])
    and word.bytes[1..10].all(c => "-rwxsStT".has(c))
}

// Counts the words from the mode to the end of the date, which is a time of day or a year. A size
// can look like a year, but always comes before the seventh word. Returns none for a date that
// seems to end earlier or later than that.
fn date_end(words: [Str]) -> Int? {
  for index, word in words {
    if index >= 6 and word.size == 4 and is_number(word) {
      return if has_ended_date(words[..index]) { none } else { index + 1 }
    }

    if word.cut(':') is (hour, some(rest)) and is_number(hour) {
      if has_ended_date(words[..index]) and not words[index - 1][0].is_digit() { return none }
      if words[index + 1..] is [day, _, _, ..] and is_day(day) and not has_day(words[..index]) {
        return none
      }

      has_zone = rest.has('.') and words.get(index + 1) is some(zone) and is_zone(zone)
      return index + if has_zone { 2 } else { 1 }
    }
  }

  none
}

// Whether the last number so far is like 2020, 2020-03-01 or 13.58. What follows is then a name.
fn has_ended_date(words: [Str]) -> Bool {
  number = words.last_where(word => word[0].is_digit()) else return false
  is_dotted_time = number.size == 5 and number[2] == '.' and is_number(number[3..])
  is_dotted_time or number.size >= 4 and number.bytes[..4].all(c => c.is_digit())
}

// Whether the columns so far go on past the size to a day. In Vietnamese the time comes first.
fn has_day(words: [Str]) -> Bool {
  columns = words[min(2, words.size)..]
  size_at = columns.find_where(word => word[0].is_digit()) else return false
  date = columns[size_at + 1..]
  date.any(word => not is_number(word))
    and date.any(word => is_day(word) or word[0].is_digit() and not is_number(word))
}

fn is_day(word: Str) -> Bool { word.parse_digits(10) is some(1..=31) }

fn is_zone(word: Str) -> Bool {
  word.size == 5 and word[0] is '+' | '-' and is_number(word[1..])
}

fn is_number(word: Str) -> Bool { word.parse_digits(10) is not none }

fn after_words(line: Str, count: Int) -> Str {
  var rest = line.trim_start()
  for word in line.words().list()[..count] { rest = rest[word.size..].trim_start() }
  without_padding(rest)
}

// A terminal may pad a line with spaces, but one that `find` has escaped is part of the name.
fn without_padding(text: Str) -> Str {
  trimmed = text.trim_end()
  is_escaped = trimmed.replace(`\\`, "").ends_with(`\`) and text.get(trimmed.size) == ' '
  if is_escaped { text[..trimmed.size + 1] } else { trimmed }
}
