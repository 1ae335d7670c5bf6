// The warning for a link that climbs out, by taking `..` at the top of the listing. What a move
// does to such a link is only known if that top is the real root.
part of preview

// Whether what the move does to this link depends on the listing's top being the real root.
pub fn Preview.warns_of_climbing(self, link: Id) -> Bool {
  require @before.is_link(link)
  claim result == @is_touched_climber(link)

  @warns_of_climbing_with(@repaired, link)
    or not @skipped.is_empty() and @warns_of_climbing_with(@ticked(), link)
}

fn Preview.warns_of_climbing_with(self, after: Tree, link: Id) -> Bool {
  require @before.is_link(link)
  claim result == @is_touched_climber_with(after, link)

  heir = @moved.successor(link)
  climbs_after = after.is_link(heir) and resolve_link(after, heir).climbs_out()
  (climbs_after or resolve_link(@before, link).climbs_out())
    and (@is_touched(@before, link) or @is_touched(@moved, link) or @is_touched(after, link))
}

// A trail starts at its own link, so this holds for a link that's moved.
fn Preview.is_touched(self, tree: Tree, link: Id) -> Bool {
  require tree.is_link(link)
  claim result == @meets_moved(tree, link)

  resolve_link(tree, link).steps.any(step => @carries(step.at))
}

fn Preview.carries(self, id: Id) -> Bool {
  claim result == @is_moved(id)

  @before.has(id) and @before.holds(@change.source(), id) or @is_dropped(id)
}

// The rest is the definition that the functions above are proved to meet.

pub spec fn Preview.is_touched_climber(self, link: Id) -> Bool {
  @is_touched_climber_with(@repaired, link) or @is_touched_climber_with(@ticked(), link)
}

// The move touches this link, which climbs out before the move, or after it and the repairs in
// `after`. Once a link is dropped, its name goes by the trail of its heir.
pub spec fn Preview.is_touched_climber_with(self, after: Tree, link: Id) -> Bool {
  (@meets_moved(@before, link) or @meets_moved(@moved, link) or @meets_moved(after, link))
    and (climbs_out(@before, link) or climbs_out(after, @moved.successor(link)))
}

// The link is moved, or its trail in this tree comes to something that is.
pub spec fn Preview.meets_moved(self, tree: Tree, link: Id) -> Bool {
  @is_moved(link) or any step in trail_of(tree, link) { @is_moved(step.at) }
}

// It's the source, or is in the source, or is a dropped link.
pub spec fn Preview.is_moved(self, id: Id) -> Bool {
  source = @change.source()
  @before.has(source) and @before.has(id) and @before.holds(source, id) or @is_dropped(id)
}
