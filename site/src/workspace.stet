// What the page knows: the listing, and the path that's being followed in it.
import ./examples
import ./file_tree { Id }
import ./listing
import ./resolver
import ./routes { Route }
import ./survey { Survey }

pub table Mode | label: Str {
  follow       | "Follow a path"
  move         | "Try a move"
}

pub var mode = Mode.follow
pub var path = examples.desktop.paths[0].path

pub live tree = listing.read(examples.desktop.listing).tree
pub live example: examples.Example? = examples.desktop
pub live links = Survey(@tree)
pub live route = Route(tidy(@path))
pub live trail = resolver.resolve(@tree, @route.pieces)
pub live centered = resolver.locate(@tree, @route.pieces).destination()
pub live visitors = if @centered is some(entry) { @links.visitors(@tree, entry) } else { [] }

pub fn show(chosen: Mode) { @mode = chosen }
pub fn follow(text: Str) { @path = text }
pub fn center(id: Id) { follow(@tree.path(id)) }
pub fn entry_at(text: Str) -> Id? { resolver.locate(@tree, Route(text).pieces).destination() }

// Spaces round a path are dropped, unless they really are part of a name.
pub fn tidy(text: Str) -> Text {
  if entry_at(text) is none { text.trim() } else { text }
}
