// A route is a path as somebody wrote it, before anything has been looked up.

pub type Piece = root | here | up | name(Text)

pub type Route { pub readonly text: Text, pub readonly pieces: List<Piece> }
  // So what's proved of the pieces is true of the text, which is what a user copies.
  claim @pieces == pieces_of(@text)

// How Linux splits a path.
pub spec fn pieces_of(text: [u8]) -> [Piece] {
  claim every piece in result {
    if piece is :name(name) { is_name(name) }
  }

  start: [Piece] = if text.starts_with("/") { [:root] } else { [] }
  pieces = start + text.parts('/').flat_map(meaning)
  if text.ends_with("/") and pieces.last() is some(:name(_)) { pieces + [:here] } else { pieces }
}

// What stands between two slashes. Any part of a real text passes the last test.
pub spec fn meaning(part: [u8]) -> [Piece] {
  if part == "" { return [] }
  if part == "." { return [:here] }
  if part == ".." { return [:up] }
  if is_utf8(part) and part.size <= Size.max_items() { [:name(part)] } else { [] }
}

// What an entry can be called: a path reads it as one name, and as nothing else.
pub fn is_name(text: Str) -> Bool {
  text != "" and text != "." and text != ".." and not text.has('/')
}

// Nothing is simplified, since `a/..` isn't the same as `.` when `a` is a link.
pub fn Route.new(text: Str) -> Route {
  claim result.text == text

  var pieces = List<Piece>()
  if text.starts_with("/") { pieces.push(:root) }
  spec start = pieces
  for part in text.split('/') {
    invariant pieces + _rest.remaining().flat_map(meaning)
      == start + text.parts('/').flat_map(meaning)

    if not part.is_empty() { pieces.push(read_piece(part)) }
  }

  // A slash at the end asks for a folder, just as a dot after it would.
  if text.ends_with("/") and pieces.last() is some(:name(_)) { pieces.push(:here) }
  Route { text, pieces }
}

pub fn Route.is_absolute(self) -> Bool {
  claim result == @text.starts_with("/")

  @pieces.first() is some(:root)
}

fn read_piece(part: Str) -> Piece {
  claim part.is_empty() or meaning(part) == [result]

  match part {
    "." => :here
    ".." => :up
    else => :name(part)
  }
}

pub fn Piece.spelling(self) -> Text {
  match self {
    :root => "/"
    :here => "."
    :up => ".."
    :name(name) => name
  }
}

// Words that are joined by slashes are read back one by one.
pub proof fn reads_back(words: [Text]) {
  require every word in words { not word.is_empty() and not word.has('/') }
  claim pieces_of(words.join("/")) == words.flat_map(word => meaning(word))
  claim pieces_of("/" + words.join("/")) == [Piece.root] + words.flat_map(word => meaning(word))
  claim words.join("/").is_empty() == words.is_empty() and not words.join("/").starts_with("/")

  splits_back(words)
  parts_join("", '/', words.join("/"))
}

proof fn splits_back(words: [Text]) {
  require every word in words { not word.is_empty() and not word.has('/') }

  spec text = words.join("/")
  claim text.parts('/').flat_map(meaning) == words.flat_map(word => meaning(word))
  claim text.is_empty() == words.is_empty()
  claim not text.starts_with("/") and not text.ends_with("/")

  if words.size > 1 {
    splits_back(words[1..])
    prove text == words[0] + "/" + words[1..].join("/")
    parts_join(words[0], '/', words[1..].join("/"))
  } else {
    parts_one(text, '/')
  }
}

expect Route("/usr//lib").pieces == [:root, :name("usr"), :name("lib")]
expect Route("./a/../...").pieces == [:here, :name("a"), :up, :name("...")]
expect Route("lib/").pieces == [:name("lib"), :here]
expect Route("/").pieces == [:root]
expect Route("/a").is_absolute() and not Route("a/b").is_absolute()
