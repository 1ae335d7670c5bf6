// Finds what a path names, where it's given as text.
import ./file_tree { Id, Tree }
import ./linux
import ./resolver
import ./routes { Route, pieces_of }

// A link at the very end is the entry itself, and isn't followed.
pub fn entry_named(tree: Tree, path: Str) -> Id? {
  claim result == linux.entry_at(tree, pieces_of(path))

  resolver.locate(tree, Route(path).pieces).destination()
}

// Spaces round a typed path are dropped, unless they really are part of a name.
pub fn without_stray_spaces(tree: Tree, typed: Str) -> Text {
  if entry_named(tree, typed) is none { typed.trim() } else { typed }
}
