// Reads a name that a tool has put in quotes, or written with backslashes.

// `ls` quotes a name as a shell would read it, which can take several parts: 'caf'$'\303\251'.
// Returns the name that starts the text, and what comes after it.
pub fn read_quoted(text: Str) -> (Text, Str)? {
  var name = "", rest = text
  while quoted_part(rest) is some((part, size)) {
    name += part
    rest = rest[size..]
  }

  if name.is_empty() { none } else { (name, rest) }
}

// Returns what a part stands for, and the part's size.
fn quoted_part(text: Str) -> (Text, Int)? {
  if text.starts_with(`\'`) { return ("'", 2) }
  if between(text, "$'", '\'') is some(escaped) { return (unescape(escaped), escaped.size + 3) }
  plain = between(text, "'", '\'') else try between(text, `"`, '"')
  (plain, plain.size + 2)
}

fn between(text: Str, opening: Str, closing: Ascii) -> Str? {
  (inside, some(_)) = (try text.strip_prefix(opening)).cut(closing) else return none
  inside
}

// Without `has_letters`, `\n` and its like are left as they stand.
pub fn unescape(text: Str, has_letters: Bool = true) -> Text {
  var bytes = List<u8>(), at = 0
  while at < text.size {
    (byte, size) = escape(text.bytes[at..], has_letters) else (text[at], 1)
    bytes.push(byte)
    at += size
  }

  bytes.utf8_lossy()
}

// Returns the byte that an escape stands for, and the escape's size.
fn escape(bytes: [u8], has_letters: Bool) -> (u8, Int)? {
  ['\\', next, ..] = bytes else return none
  if next is ' ' | '\\' | '"' { return (next, 2) }

  // These letters stand for the bytes from 7 to 13.
  if has_letters and "abtnvfr".find(next) is some(index) { return (u8(7 + index), 2) }
  if bytes.size < 4 { return none }
  (try u8.of(try bytes[1..4].parse_digits(8)), 4)
}

expect read_quoted(`'it'\''s'$'\t' -> x`) == ("it's\t", " -> x")
expect read_quoted(each("plain", "'open", "''")) is none
expect unescape(`a\ b\x2d\n\303\251`) == "a b\\x2d\né"
expect unescape(`dir\new`, has_letters: false) == `dir\new`
