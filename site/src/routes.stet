// A route is a path as somebody wrote it, before anything has been looked up.

pub type Piece = root | here | up | name(Text)

pub type Route { pub readonly text: Text, pub readonly pieces: List<Piece> }

// Nothing is simplified, since `a/..` isn't the same as `.` when `a` is a link.
pub fn Route.new(text: Str) -> Route {
  var pieces = List<Piece>()
  if text.starts_with("/") { pieces.push(:root) }
  for part in text.split('/') {
    if not part.is_empty() { pieces.push(read_piece(part)) }
  }

  // A slash at the end asks for a folder, just as a dot after it would.
  if text.ends_with("/") and pieces.last() is some(:name(_)) { pieces.push(:here) }
  Route { text, pieces }
}

pub fn Route.is_absolute(self) -> Bool { @pieces.first() is some(:root) }

fn read_piece(part: Str) -> Piece {
  match part {
    "." => :here
    ".." => :up
    else => :name(part)
  }
}

pub fn Piece.spelling(self) -> Text {
  match self {
    :root => "/"
    :here => "."
    :up => ".."
    :name(name) => name
  }
}

expect Route("/usr//lib").pieces == [:root, :name("usr"), :name("lib")]
expect Route("./a/../...").pieces == [:here, :name("a"), :up, :name("...")]
expect Route("lib/").pieces == [:name("lib"), :here]
expect Route("/").pieces == [:root]
expect Route("/a").is_absolute() and not Route("a/b").is_absolute()
