// Which repairs are offered and which are made, what each needs, and which links are left astray.
part of preview

// Whether the link's card has a box.
pub fn Preview.offers_repair(self, link: Id) -> Bool {
  claim result == @is_offered_repair(link)

  @moved.is_link(link) and @repaired.target(link) != @moved.target(link)
}

pub spec fn Preview.is_offered_repair(self, link: Id) -> Bool {
  @moved.is_link(link) and not is_kept(@moved, @repaired, link)
}

// The target that a ticked repair will give its link.
pub fn Preview.new_target(self, link: Id) -> Text? {
  claim (result is not none) == (@is_offered_repair(link) and not @skipped.has(link))
  claim if result is some(text) {
    text == @ticked().target(link).text and not @strays_in(@ticked(), link)
  }

  if @offers_repair(link) and not @skipped.has(link) { @ticked().target(link).text } else { none }
}

pub fn Preview.repairs_offered(self) -> List<Id> {
  claim every link: Id { result.has(link) == @is_offered_repair(link) }

  links = @moved.links().filter(link => @offers_repair(link))
  links.sorted_by(link => @moved.path(link))
}

pub fn Preview.repairs_made(self, with_repairs: Bool) -> List<Id> {
  // They're just the links whose targets the move changes.
  claim every link: Id {
    result.has(link) == (@moved.is_link(link) and not is_kept(@moved, @after(with_repairs), link))
  }

  if not with_repairs { return [] }
  @repairs_offered().filter(link => @ticked().target(link) != @moved.target(link))
}

pub fn Preview.links_left_astray(self, with_repairs: Bool) -> List<Id> {
  claim every link: Id { result.has(link) == @strays_in(@after(with_repairs), link) }

  @before.links().filter(link => @is_left_astray(link, with_repairs))
}

pub fn Preview.is_left_astray(self, link: Id, with_repairs: Bool) -> Bool {
  claim result == @strays_in(@after(with_repairs), link)

  if with_repairs and @skipped.is_empty() { return false }
  repairs.is_astray(@before, @after(with_repairs), link)
}

// The link worked and isn't dropped, but in this tree it doesn't reach what it did.
pub spec fn Preview.strays_in(self, tree: Tree, link: Id) -> Bool {
  goal_of(@before, @moved, link) is some(goal) and leads_to(tree, link) != goal
}

// The other links whose repairs this one's card names. A ticked repair reaches its file, so it
// needs no skipped one, even if it passes that link.
pub fn Preview.repairs_named(self, link: Id) -> List<Id> {
  require @ticked().is_link(link)

  others = @relies_on(link)
  if @offers_repair(link) { others.filter(other => not @skipped.has(other)) } else { others }
}

// The other links with boxes that this one goes through, once the ticked repairs are made.
pub fn Preview.relies_on(self, link: Id) -> List<Id> {
  require @ticked().is_link(link)
  claim every other: Id {
    result.has(other) == (other != link and @follows_repair(trail_of(@ticked(), link), other))
  }

  // They're all that it needs: once those and its own are made, no other repair matters to it.
  claim every tree: Tree {
    if leads_to(@ticked(), link) is not none and @has_ticked_targets(tree, [link] + result) {
      leads_to(tree, link) == leads_to(@ticked(), link)
    }
  }

  steps = resolve_link(@ticked(), link).steps
  var others = List<Id>()
  for index, step in steps {
    invariant every other: Id {
      others.has(other) == (other != link and @follows_repair(steps[..index], other))
    }

    if step.action is not :follow or step.at == link or others.has(step.at) { continue }
    if @offers_repair(step.at) { others.push(step.at) }
  }

  prove every tree: Tree {
    if leads_to(@ticked(), link) is not none and @has_ticked_targets(tree, [link] + others) {
      leads_to(tree, link) == leads_to(@ticked(), link)
    }
  } by {
    prove linux_steps.gets_through(@ticked(), steps)
    prove every step in steps {
      step.at == link or others.has(step.at) or not @is_offered_repair(step.at)
    }

    prove every step in steps { is_kept(@ticked(), tree, step.at) }
    linux_steps.needs_only_its_steps(@ticked(), tree, link)
  }

  others
}

pub spec fn Preview.follows_repair(self, steps: [Step], link: Id) -> Bool {
  @is_offered_repair(link) and any step in steps { step.action is :follow and step.at == link }
}

// `tree` is the moved tree, with the ticked repairs to these links, and perhaps some of the others.
pub spec fn Preview.has_ticked_targets(self, tree: Tree, links: [Id]) -> Bool {
  every id in 0..@moved.entries.size {
    is_kept(@ticked(), tree, id) or is_kept(@moved, tree, id) and not links.has(id)
  }
}
