// The listings that come with the page, each with some things to try on it.

pub data PathIdea { key label: Text, path: Text }
pub data MoveIdea { key label: Text, from: Text, to: Text, is_merge: Bool = false }
pub data Example { key title: Text, listing: Text, paths: List<PathIdea>, moves: List<MoveIdea> }

const desktop_listing: Str = embed "examples/desktop.txt"
const tangles_listing: Str = embed "examples/tangles.txt"

pub const desktop = Example {
  title: "A desktop system",
  listing: desktop_listing,
  paths: [
    PathIdea { label: "A browser's launcher", path: "/bin/aurora" },
    PathIdea { label: "One link, crossed twice", path: "/usr/bin/X11/X11/vim" },
    PathIdea { label: "A loop", path: "/usr/lib/libGL.so" },
    PathIdea { label: "A dead end", path: "/etc/resolv.conf" },
  ],
  moves: [
    MoveIdea { label: "Bring the browser into /usr", from: "/opt/aurora", to: "/usr/lib" },
    MoveIdea {
      label: "Rename a library",
      from: "/usr/lib/libz.so.1.3",
      to: "/usr/lib/libz.so.1.3.1",
    },
    MoveIdea { label: "Promote /var/run", from: "/var/run", to: "/run" },
    MoveIdea {
      label: "Merge the alternatives into /bin",
      from: "/etc/alternatives",
      to: "/bin",
      is_merge: true,
    },
  ],
}

const tangles = Example {
  title: "Tangles and traps",
  listing: tangles_listing,
  paths: [
    PathIdea { label: "Which note is it?", path: "/hall/box/label" },
    PathIdea { label: "Up isn't back", path: "/hall/box/.." },
    PathIdea { label: "Twice, but no loop", path: "/mirrors/twice" },
    PathIdea { label: "Into the maze", path: "/maze/entrance" },
    PathIdea { label: "One slash too many", path: "/hall/not-a-folder" },
  ],
  moves: [
    MoveIdea { label: "Carry the box downstairs", from: "/attic/box", to: "/cellar" },
    MoveIdea { label: "Take a mirror away", from: "/mirrors/again", to: "/hall" },
  ],
}

pub const all: List<Example> = [desktop, tangles]
