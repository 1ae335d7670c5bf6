// The trail of every link in a tree, worked out once for all the views that ask about them.
import ./file_tree { Id, Tree }
import ./resolver { Outcome, Step, Trail }

pub table Health | label: Str | tone: Literal {
  works          | "works"    | "success"
  broken         | "broken"   | "danger"
  loops          | "loops"    | "warning"
}

// Linux gives the same error for a chain that's too long as for a loop, but it isn't one.
pub fn health_of(outcome: Outcome) -> Health {
  match outcome {
    :arrives(_) => :works
    :missing(_, _) | :not_a_folder(_) | :too_many_links => :broken
    :loops(_) => :loops
  }
}

pub type Survey { pub readonly trails: Map<Id, Trail> }

pub fn Survey.new(tree: Tree) -> Survey {
  Survey { trails: Map.of(tree.links(), link => (link, resolver.resolve_link(tree, link))) }
}

// Returns none for anything that isn't a link.
pub fn Survey.health(self, id: Id) -> Health? { health_of((try @trails.get(id)).outcome) }

// Anything that isn't a link leads to itself.
pub fn Survey.destination(self, id: Id) -> Id? {
  if @trails.get(id) is some(trail) { trail.outcome.destination() } else { id }
}

pub fn Survey.count(self, health: Health) -> Int {
  @trails.count((_, trail) => health_of(trail.outcome) == health)
}

pub fn Survey.longest_chain(self) -> Id? { @trails.keys().max_by(link => @trails[link].links_met) }

pub table Visit | label: Str {
  ends          | "Ends here"
  passes        | "Passes through"
  starts        | "Starts here"
}

// `via` is the next link on the way, unless this one's own target gets to the entry.
pub data Visitor { link: Id, visit: Visit, via: Id? }

// Every other link whose trail touches this entry, whether or not it gets to its end.
pub fn Survey.visitors(self, tree: Tree, entry: Id) -> List<Visitor> {
  var found = List<Visitor>()
  for link, trail in @trails {
    if link != entry and visit_by(tree, link, trail, entry) is some(visitor) { found.push(visitor) }
  }

  found.sorted_by(visitor => (Int(visitor.visit), tree.path(visitor.link)))
}

fn visit_by(tree: Tree, link: Id, trail: Trail, entry: Id) -> Visitor? {
  if trail.steps.first_where(step => touches(tree, step, entry)) is some(first) {
    visit: Visit = if trail.outcome == :arrives(entry) { :ends } else { :passes }
    return Visitor { link, visit, via: first.open.get(1) }
  }

  if tree.parent(link) != entry or tree.target(link).is_absolute() { return none }
  Visitor { link, visit: :starts, via: none }
}

// A trail that stops for want of a name is still in the folder where it already was.
fn touches(tree: Tree, step: Step, entry: Id) -> Bool {
  step.at == entry and (step.action is not :stop(_) or tree.is_link(entry))
}
