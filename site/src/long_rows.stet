// Reads one line of a long listing, going by that line alone.
import ./formats { Shape, without_mark }
import ./long_dates { date_end }
import ./quoting { read_quoted, unescape }

pub type Width = Int where it > 0

// Its text is all that comes after the date. Only `find -ls` and `ls -lis` have a column of blocks,
// between the inode and the mode.
pub data Row { blocks_width: Width?, mode: Str, is_from_tar: Bool, text: Str }

pub fn read(line: Str) -> Row? {
  words = line.words().list()
  mode_at = try find_mode(words)
  text = after_words(line, mode_at + try date_end(words[mode_at..]))
  if text.is_empty() { return none }

  // `tar` has an owner or a 0 where the others count hard links.
  has_link_count = words[mode_at + 1].parse_digits(10) is some(count) and count > 0
  Row {
    blocks_width: blocks_width(line, words[..mode_at], words[mode_at]),
    mode: words[mode_at],
    is_from_tar: not has_link_count,
    text,
  }
}

// The width counts the padding, but not the space on each side of the column.
fn blocks_width(line: Str, before_mode: [Str], mode: Str) -> Width? {
  [inode, _] = before_mode else return none
  Width.of(line.trim_start()[inode.size..].cut_text(mode).0.size - 2)
}

// Whether a line is from a long listing, even if the rest of it can't be read.
pub fn has_mode(line: Str) -> Bool { find_mode(line.words().list()) is not none }

// A row of dashes is only a mode if some number comes after it.
fn find_mode(words: [Str]) -> Size? {
  if (try words.first()).starts_with("#") { return none }
  mode_at = try words.find_where(is_mode)
  if words[mode_at..].any(word => word[0].is_digit()) { mode_at } else { none }
}

fn is_mode(word: Str) -> Bool {
  10 <= word.size <= 11
    and "-dlhcbps".has(word[0])
    and word.bytes[1..10].all(c => "-rwxsStT".has(c))
}

fn after_words(line: Str, count: Int) -> Str {
  var rest = line.trim_start()
  for word in line.words().list()[..count] { rest = rest[word.size..].trim_start() }
  without_padding(rest)
}

// A terminal may pad a line with spaces, but one that `find` has escaped is part of the name.
fn without_padding(text: Str) -> Str {
  trimmed = text.trim_end()
  is_escaped = trimmed.replace(`\\`, "").ends_with(`\`) and text.get(trimmed.size) == ' '
  if is_escaped { text[..trimmed.size + 1] } else { trimmed }
}

// `tar` puts a slash after a folder too.
pub fn Row.shows_marking(self) -> Bool {
  not @is_from_tar
    and @text.size > 1
    and @fitting_mark() is "/" | "*"
    and @text.ends_with(@fitting_mark())
}

// `find -ls` has the same columns as `ls -lis`, but gives whole paths. This misses a path that
// has no slash, which `Heading.is_ended_by` looks out for.
pub fn Row.has_path_from_find(self) -> Bool {
  @blocks_width is not none and @text.cut_text(" -> ").0.trim_suffix("/").has('/')
}

fn Row.fitting_mark(self) -> Str {
  match @mode[0] {
    'd' => "/"
    'p' => "|"
    's' => "="
    '-' if @mode.bytes.any(c => c is 'x' | 's' | 't') => "*"
    else => ""
  }
}

// The path, and what it is. A mark stands outside any quotes, so it comes off first.
pub fn Row.entry(self, is_marked: Bool, archived: Map<Text, Shape>) -> (Text, Shape) {
  text = if is_marked { @text.trim_suffix(@fitting_mark()) } else { @text }
  match @mode[0] {
    'd' => (@decode(text), :folder)
    'l' => {
      (path, target) = @cut_at_arrow()
      (@decode(path), :link(@decode(if is_marked { without_mark(target) } else { target })))
    }
    'h' => {
      // A hard link is whatever its original is, which may be a symbolic link.
      (path, original) = text.cut_text(" link to ")
      (@decode(path), archived.get(@decode(original else "")) else :bare)
    }
    else => (@decode(text), :bare)
  }
}

// An arrow inside quotes is part of the name.
fn Row.cut_at_arrow(self) -> (Str, Str) {
  if read_quoted(@text) is some((_, rest)) and rest.strip_prefix(" -> ") is some(target) {
    return (@text.trim_suffix(rest), target)
  }

  (path, after_arrow) = @text.cut_text(" -> ")
  (path, after_arrow else "")
}

// `tar` never quotes. Nor does `find`, but a row that looks like its may be from `ls -lis`.
fn Row.decode(self, text: Str) -> Text {
  if @is_from_tar { unescape(text) } else { unquote(text, has_letters: @has_path_from_find()) }
}

// `ls` quotes an awkward name in a terminal. Elsewhere it prints a name such as `dir\new` as it is.
pub fn unquote(text: Str, has_letters: Bool = false) -> Text {
  if read_quoted(text) is some((name, "")) { name } else { unescape(text, has_letters) }
}
