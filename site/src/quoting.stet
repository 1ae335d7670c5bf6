// Reads a name that a tool has put in quotes, or written with backslashes or a terminal's codes.

// `ls` quotes a name as a shell would read it, which can take several parts: 'caf'$'\303\251'.
// Returns the name that starts the text, and what comes after it.
pub fn read_quoted(text: Str) -> (Text, Str)? {
  var name = "", rest = text
  while quoted_part(rest) is some((part, size)) {
    name += part
    rest = rest[size..]
  }

  if name.is_empty() { none } else { (name, rest) }
}

// Returns what a part stands for, and the part's size.
fn quoted_part(text: Str) -> (Text, Int)? {
  if text.starts_with(`\'`) { return ("'", 2) }
  if between(text, "$'", '\'') is some(escaped) { return (unescape(escaped), escaped.size + 3) }
  plain = between(text, "'", '\'') else try between(text, `"`, '"')
  (plain, plain.size + 2)
}

fn between(text: Str, opening: Str, closing: Ascii) -> Str? {
  (inside, some(_)) = (try text.strip_prefix(opening)).cut(closing) else return none
  inside
}

// Without `has_letters`, `\n` and its like are left as they stand.
pub fn unescape(text: Str, has_letters: Bool = true) -> Text {
  var bytes = List<u8>(), at = 0
  while at < text.size {
    (byte, size) = escape(text.bytes[at..], has_letters) else (text[at], 1)
    bytes.push(byte)
    at += size
  }

  bytes.utf8_lossy()
}

// Returns the byte that an escape stands for, and the escape's size.
fn escape(bytes: [u8], has_letters: Bool) -> (u8, Int)? {
  ['\\', next, ..] = bytes else return none
  if next is ' ' | '\\' | '"' { return (next, 2) }

  // These letters stand for the bytes from 7 to 13.
  if has_letters and "abtnvfr".find(next) is some(index) { return (u8(7 + index), 2) }
  if bytes.size < 4 { return none }
  (try u8.of(try bytes[1..4].parse_digits(8)), 4)
}

// Takes out the codes that `--color` and `--hyperlink` put round a name.
pub fn without_codes(text: Str) -> Text {
  var plain = ""
  for index, part in text.split('\u{1b}').list() {
    plain += if index == 0 { part } else { after_code(part) else "\u{1b}{part}" }
  }

  plain
}

const code_numbers = ascii_set("0123456789;")

// What's left of the text after an escape character, if it starts with the rest of a code.
fn after_code(text: Str) -> Str? {
  if text.starts_with("]8;") { return text.cut('\u{7}').1 else "" }
  if text.starts_with(`\`) { return text[1..] }
  if not text.starts_with("[") { return none }
  end = text.bytes.skip(1, code_numbers)
  if text.get(end) is some('m' | 'K') { text[end + 1..] } else { none }
}

expect without_codes("\u{1b}]8;;file:///a\u{1b}\\a\u{1b}]8;;\u{1b}\\ \u{1b}[b\u{1b}")
  == "a \u{1b}[b\u{1b}"

expect read_quoted(`'it'\''s'$'\t' -> x`) == ("it's\t", " -> x")
expect read_quoted(each("plain", "'open", "''")) is none
expect unescape(`a\ b\x2d\n\303\251`) == "a b\\x2d\né"
expect unescape(`dir\new`, has_letters: false) == `dir\new`
