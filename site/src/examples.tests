import ./listing
import ./merges
import ./moves
import ./resolver
import ./routes { Route }

test "every example reads cleanly, and each of its ideas can be tried" {
  for example in all {
    reading = listing.read(example.listing)
    expect reading.problems == []
    for idea in example.paths {
      expect resolver.locate(reading.tree, Route(idea.path).pieces) is :arrives(_)
    }

    for idea in example.moves {
      if idea.is_merge {
        _ = merges.read(reading.tree, idea.from, idea.to)
      } else {
        _ = moves.read(reading.tree, idea.from, idea.to)
      }
    }
  }
}
