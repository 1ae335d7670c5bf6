// The trail of every link in a tree, worked out once for all the views that ask about them.
import ./file_tree { Id, Tree }
import ./linux { leads_to }
import ./linux_steps { is_kept, trail_of }
import ./resolver { Outcome, Step, Trail }

pub table Health | label: Str | tone: Literal {
  works          | "works"    | "success"
  broken         | "broken"   | "danger"
  loops          | "loops"    | "warning"
}

// Linux gives the same error for a chain that's too long as for a loop, but it isn't one.
pub fn health_of(outcome: Outcome) -> Health {
  match outcome {
    :arrives(_) => :works
    :missing(_, _) | :not_a_folder(_) | :too_many_links => :broken
    :loops(_) => :loops
  }
}

pub type Survey { pub readonly trails: Map<Id, Trail> }

pub fn Survey.new(tree: Tree) -> Survey {
  claim result.is_of(tree)

  links = tree.links()
  var trails = Map<Id, Trail>()
  for index, link in links {
    invariant every id: Id { trails.has(id) == links[..index].has(id) }

    trails[link] = resolver.resolve_link(tree, link)
  }

  Survey { trails }
}

pub spec fn Survey.is_of(self, tree: Tree) -> Bool {
  every id: Id { @trails.has(id) == tree.is_link(id) }
    and every link, trail in @trails { trail.is_of(tree, link) }
}

// Returns none for anything that isn't a link.
pub fn Survey.health(self, id: Id) -> Health? { health_of((try @trails.get(id)).outcome) }

// Anything that isn't a link leads to itself.
pub fn Survey.destination(self, id: Id) -> Id? {
  if @trails.get(id) is some(trail) { trail.outcome.destination() } else { id }
}

pub fn Survey.count(self, health: Health) -> Int {
  @trails.count((_, trail) => health_of(trail.outcome) == health)
}

pub fn Survey.climber_count(self) -> Int { @trails.count((_, trail) => trail.climbs_out()) }

pub fn Survey.unlisted_count(self) -> Int {
  @trails.count((_, trail) => trail.outcome is :missing(_, _))
}

pub fn Survey.longest_chain(self) -> Id? { @trails.keys().max_by(link => @trails[link].links_met) }

pub table Visit | label: Str {
  ends          | "Ends here"
  passes        | "Passes through"
  starts        | "Starts here"
}

// `via` is the next link on the way, unless this one's own target gets to the entry.
pub data Visitor { link: Id, visit: Visit, via: Id? }

// Every other link whose trail touches this entry, whether or not it gets to its end.
pub fn Survey.visitors(self, tree: Tree, entry: Id) -> List<Visitor> {
  claim if @is_of(tree) {
    every link: Id { lists(result, link) == comes_by(tree, link, entry) }
  }

  claim if @is_of(tree) {
    every visitor in result {
      (visitor.visit == :ends) == (leads_to(tree, visitor.link) == entry)
    }
  }

  var found = List<Visitor>()
  for link, trail in @trails {
    invariant if @is_of(tree) {
      every id: Id {
        lists(found, id) == (not _rest.has(id) and comes_by(tree, id, entry))
      }
    }

    invariant if @is_of(tree) {
      every visitor in found {
        (visitor.visit == :ends) == (leads_to(tree, visitor.link) == entry)
      }
    }

    if link != entry and visit_by(tree, link, trail, entry) is some(visitor) { found.push(visitor) }
  }

  found.sorted_by(visitor => (Int(visitor.visit), tree.path(visitor.link)))
}

pub spec fn lists(visitors: [Visitor], link: Id) -> Bool {
  any visitor in visitors { visitor.link == link }
}

// The link's trail comes to the entry, or its target is read from there.
pub spec fn comes_by(tree: Tree, link: Id, entry: Id) -> Bool {
  if link == entry or not tree.is_link(link) { return false }
  if tree.entries[link].folder == entry and not tree.target(link).is_absolute() { return true }
  any step in trail_of(tree, link) {
    step.at == entry and (tree.is_link(entry) or step.action is not :stop(_))
  }
}

// However an entry is moved, renamed or retargeted, no working link is harmed that doesn't come by.
pub proof fn harms_only_visitors(tree: Tree, changed: Tree, entry: Id, link: Id) {
  require every id in 0..tree.entries.size { id == entry or is_kept(tree, changed, id) }
  require link != entry and leads_to(tree, link) is not none
  require resolver.resolve_link(tree, link) returns _
  claim comes_by(tree, link, entry) or leads_to(changed, link) == leads_to(tree, link)

  if not comes_by(tree, link, entry) {
    prove resolver.resolve_link(tree, link).is_of(tree, link)
    linux_steps.needs_only_its_steps(tree, changed, link)
  }
}

fn visit_by(tree: Tree, link: Id, trail: Trail, entry: Id) -> Visitor? {
  claim if trail.is_of(tree, link) and link != entry {
    (result is not none) == comes_by(tree, link, entry)
  }

  claim if trail.is_of(tree, link) and result is some(visitor) {
    visitor.link == link and (visitor.visit == :ends) == (leads_to(tree, link) == entry)
  }

  if trail.steps.first_where(step => touches(tree, step, entry)) is some(first) {
    visit: Visit = if trail.outcome == :arrives(entry) { :ends } else { :passes }
    return Visitor { link, visit, via: first.open.get(1) }
  }

  if tree.parent(link) != entry or tree.target(link).is_absolute() { return none }
  Visitor { link, visit: :starts, via: none }
}

// A trail that stops for want of a name is still in the folder where it already was.
fn touches(tree: Tree, step: Step, entry: Id) -> Bool {
  step.at == entry and (step.action is not :stop(_) or tree.is_link(entry))
}
