// The trail of every link in a tree, worked out once for all the views that ask about them.
import ./file_tree { Id, Tree }
import ./resolver { Outcome, Trail }

pub table Health | label: Str | tone: Literal {
  works          | "works"    | "success"
  broken         | "broken"   | "danger"
  loops          | "loops"    | "warning"
}

// Linux gives the same error for a chain that's too long as for a loop, but it isn't one.
pub fn health_of(outcome: Outcome) -> Health {
  match outcome {
    :arrives(_) => :works
    :missing(_, _) | :not_a_folder(_) | :too_many_links => :broken
    :loops(_) => :loops
  }
}

pub type Survey { pub readonly trails: Map<Id, Trail> }

pub fn Survey.new(tree: Tree) -> Survey {
  Survey { trails: Map.of(tree.links(), link => (link, resolver.resolve_link(tree, link))) }
}

// Returns none for anything that isn't a link.
pub fn Survey.health(self, id: Id) -> Health? { health_of((try @trails.get(id)).outcome) }

pub fn Survey.count(self, health: Health) -> Int {
  @trails.count((_, trail) => health_of(trail.outcome) == health)
}
