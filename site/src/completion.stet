// Completes a half-typed path, as a shell would.
import ./file_tree { Tree }
import ./resolver
import ./routes { Route }

const max_offered = 50

// The part that's already typed is kept as it is, even if it goes through links.
pub fn complete(tree: Tree, typed: Str) -> List<Text> {
  start = typed.find_last('/').map(slash => slash + 1) else 0
  (head, partial) = (typed[..start], typed[start..])
  :arrives(folder) = resolver.resolve(tree, Route(head).pieces).outcome else return []

  var offered = List<Text>()
  for entry in tree.entries[1..] {
    if entry.heir is not none { continue }
    if entry.folder != folder or not entry.name.starts_with(partial) { continue }
    path = head + entry.name + if entry.kind is :folder { "/" } else { "" }
    if entry.name != partial { offered.push(path) }
  }

  offered.sort()
  offered.truncate(max_offered)
  offered
}
