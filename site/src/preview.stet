// What a move would do to each link.
import ./file_tree { Id, Tree }
import ./linux { leads_to }
import ./linux_steps { climbs_out, is_kept, trail_of }
import ./merges { Merge }
import ./moves { Move }
import ./progress
import ./repairs { find_goal, goal_of }
import ./resolver { Step, destination, resolve_link }
import ./routes { Piece, Route }

pub table Fate | label: Str        | tone: Literal {
  breaks       | "Breaks"          | "danger"
  redirected   | "Lands elsewhere" | "warning"
  may_break    | "May break"       | "warning"
  revived      | "Starts working"  | "primary"
  unharmed     | "Unharmed"        | "success"
}

pub type Change = move(Move) | merge(Merge)

pub fn Change.source(self) -> Id {
  match self {
    :move(move) => move.entry
    :merge(merge) => merge.source
  }
}

pub spec fn Change.fits(self, tree: Tree) -> Bool {
  match self {
    :move(move) => move.fits(tree)
    :merge(merge) => merge.fits(tree)
  }
}

pub spec fn Change.gives(self, before: Tree, leaves_link: Bool, moved: Tree) -> Bool {
  match self {
    :move(move) => move.gives(before, leaves_link, moved)
    :merge(merge) => merge.gives(before, leaves_link, moved)
  }
}

// `moved` has none of the repairs, `repaired` has them all, and `ticked()` has the ticked ones,
// which go round the skipped. A large tree is slow to copy, so that last one is only stored if
// something is skipped.
pub type Preview {
  pub readonly change: Change,
  pub readonly leaves_link: Bool,
  pub readonly skipped: List<Id>,
  pub readonly before: Tree,
  pub readonly moved: Tree,
  pub readonly repaired: Tree,
  pub readonly stored_ticked: Tree?,
}
  claim @change.fits(@before) and @change.gives(@before, @leaves_link, @moved)
  claim repairs.keeps_kinds(@before, @moved)
  // With the repairs, every link that led somewhere before the move leads to that very entry, or to
  // the folder that it was merged into, unless a merge drops the link.
  claim every link in 0..@before.entries.size {
    if leads_to(@before, link) is some(end) and @moved.has(link) {
      leads_to(@repaired, link) == @moved.successor(end)
    }
  }
  claim repairs.differ_only_in_targets(@moved, @repaired)
  claim repairs.are_modest(@before, @moved, @repaired)
  claim if @stored_ticked is some(tree) {
    is_ticked_tree(@before, @moved, @repaired, @skipped, tree)
  }
  claim (@stored_ticked is none) == @skipped.is_empty()
  // Whatever is skipped, each repair that's made reaches the entry that its link did.
  claim if @stored_ticked is some(tree) { repairs.new_targets_arrive(@before, tree) }

pub fn Preview.new(before: Tree, change: Change, leaves_link: Bool, skipped: [Id] = []) -> Preview {
  proved require change.fits(before)
  claim identical(result.before, before)
    and identical(result.change, change)
    and result.leaves_link == leaves_link
    and result.skipped == skipped
  claim result.moved.entries.size >= before.entries.size
  claim every id, entry in before.entries { result.moved.entries[id].kind == entry.kind }
  claim never panics except ["deep recursion"]
  claim terminates

  // Only a merge removes anything, so after any other move each entry is its own successor.
  claim if change is :move(_) {
    every id in 0..before.entries.size { result.moved.entries[id].heir == before.entries[id].heir }
  }

  moved = match change {
    :move(move) => move.apply(before, leaves_link)
    :merge(merge) => merge.apply(before, leaves_link)
  }

  repaired = repairs.repair(before, moved)
  stored_ticked = if skipped.is_empty() {
    none
  } else {
    some(ticked_tree(before, moved, repaired, skipped))
  }

  Preview { change, leaves_link, skipped, before, moved, repaired, stored_ticked }
}

fn ticked_tree(before: Tree, moved: Tree, repaired: Tree, skipped: [Id]) -> Tree {
  proved require repairs.keeps_kinds(before, moved)
  proved require repairs.differ_only_in_targets(moved, repaired)
    and repairs.are_modest(before, moved, repaired)
  claim is_ticked_tree(before, moved, repaired, skipped, result)
  claim never panics except ["deep recursion"]

  var tree = repaired
  for index, link in skipped {
    invariant tree.entries.size == moved.entries.size and every id, entry in tree.entries {
      entry == if skipped[..index].has(id) { moved.entries[id] } else { repaired.entries[id] }
    }

    if moved.is_link(link) { tree.retarget(link, moved.target(link)) }
  }

  ticked_links = Set.of(moved.links().filter(link => tree.target(link) != moved.target(link)))
  prove every id, entry in moved.entries {
    ticked_links.has(id) == (not skipped.has(id) and repaired.entries[id] != entry)
  }

  ticked = repairs.repair_only(before, tree, ticked_links)
  prove every link in ticked_links {
    goal_of(before, moved, link) is some(goal) and goal_of(before, ticked, link) == goal
  }

  ticked
}

// Each link whose repair is ticked reaches what it did, and stays relative or absolute. All else is
// as the move alone leaves it, whether it's a skipped link or one that has no repair.
pub spec fn is_ticked_tree(
  before: Tree,
  moved: Tree,
  repaired: Tree,
  skipped: [Id],
  ticked: Tree,
) -> Bool {
  repairs.differ_only_in_targets(moved, ticked)
    and repairs.are_modest(before, moved, ticked)
    and repaired.entries.size == moved.entries.size
    and every id, entry in moved.entries {
      if skipped.has(id) or repaired.entries[id] == entry {
        ticked.entries[id] == entry
      } else {
        goal_of(before, moved, id) is some(goal) and leads_to(ticked, id) == goal
      }
    }
}

// The moved tree, with the repairs that are ticked.
pub fn Preview.ticked(self) -> read Tree {
  claim is_ticked_tree(@before, @moved, @repaired, @skipped, result)

  if @stored_ticked is some(tree) { tree } else { @repaired }
}

// The tree that the move leaves, if it's made with the ticked repairs or else with none.
pub fn Preview.after(self, with_repairs: Bool) -> read Tree {
  claim if with_repairs { is_ticked_tree(@before, @moved, @repaired, @skipped, result) }
  claim if with_repairs and @skipped.is_empty() { identical(result, @repaired) }
  claim if not with_repairs { identical(result, @moved) }

  if with_repairs { @ticked() } else { @moved }
}

// The same tree, without the time that a copy would take.
pub fn Preview.into_after(take self, with_repairs: Bool) -> Tree {
  claim identical(result, old @after(with_repairs))

  Preview { moved, repaired, stored_ticked, .. } = take self
  if with_repairs { stored_ticked else repaired } else { moved }
}

// What was moved, or else the folder that it was merged into.
pub fn Preview.arrival(self) -> Id { @moved.successor(@change.source()) }

pub fn Preview.is_dropped(self, link: Id) -> Bool { @before.is_link(link) and not @moved.has(link) }

// With the repairs, a dropped link's name in the destination leads where that link did.
pub proof fn dropped_name_leads_on(preview: Preview, link: Id) {
  require preview.is_dropped(link)

  spec was = preview.before.entries[link]
  spec tree = preview.repaired
  claim tree.child(preview.moved.successor(was.folder), was.name) is some(taker)
    and leads_to(preview.before, link) is some(end)
    and (if tree.is_link(taker) { leads_to(tree, taker) } else { taker })
      == preview.moved.successor(end)

  prove preview.change is :merge(_)
  :merge(merge) = preview.change else return
  heir = preview.moved.successor(link)
  prove merge.is_harmless(preview.before, link, heir) and preview.moved.has(heir)
}

pub data Effect { key link: Id, fate: Fate }

// The links that the move matters to, with the worst first.
pub fn Preview.effects(self) -> List<Effect> {
  // No link changes where it leads without being listed.
  claim every link in 0..@before.entries.size {
    if @before.is_link(link) and @fate(link) is some(fate) { result.has(Effect { link, fate }) }
  }

  claim every effect in result {
    @before.is_link(effect.link) and @fate(effect.link) == effect.fate
  }

  var effects = List<Effect>()
  for link in 0..@before.entries.size {
    invariant every id in 0..link {
      if @before.is_link(id) and @fate(id) is some(fate) { effects.has(Effect { link: id, fate }) }
    }

    if @before.is_link(link) and @fate(link) is some(fate) { effects.push(Effect { link, fate }) }
  }

  effects.sort_by(effect => @rank(effect))
  effects
}

// A move is called safe if none of its effects needs attention.
pub fn Preview.needs_attention(self, effect: Effect) -> Bool {
  effect.fate != :unharmed or @offers_repair(effect.link)
}

// A safe move has no repairs, so it's just as safe when it's made without them.
pub proof fn safe_move_touches_no_climber(preview: Preview, link: Id) {
  require preview.before.is_link(link)
  claim if preview.fate(link) returns _
      and preview.effects() returns effects
      and not effects.any(effect => preview.needs_attention(effect)) {
    not preview.is_touched_climber(link) and not preview.is_offered_repair(link)
  }
}

// Whatever is skipped, and with either button, a link that's left astray has a card on show.
pub proof fn stray_link_needs_attention(preview: Preview, link: Id, with_repairs: Bool) {
  require preview.before.is_link(link) and preview.strays_in(preview.after(with_repairs), link)
  claim if preview.fate(link) returns _ and preview.effects() returns effects {
    effects.any(effect => effect.link == link and preview.needs_attention(effect))
  }
}

// A link that lands elsewhere comes first, since nothing else would ever warn of it. Next come the
// links that get a new target, ahead of those that only suffer through them.
fn Preview.rank(self, effect: Effect) -> (Bool, Bool, Int, Text) {
  (
    effect.fate != :redirected,
    not @offers_repair(effect.link),
    Int(effect.fate),
    @before.path(effect.link),
  )
}

// Returns none for a link that the move has nothing to do with. A link that has a repair keeps its
// fate whatever is skipped. Any other goes by the move and the repairs that are ticked.
fn Preview.fate(self, link: Id) -> Fate? {
  require @before.is_link(link)
  spec was = goal_of(@before, @moved, link)
  spec now = leads_to(@moved, link)
  spec end = if now != was or @is_offered_repair(link) { now } else { leads_to(@ticked(), link) }
  claim (result == :breaks) == (was is not none and end is none)
  claim (result == :redirected) == (was is not none and end is not none and end != was)
  claim if result == :may_break { end == was and (was is none or @is_touched_climber(link)) }
  claim if result == :unharmed or result is none { end == was }
  claim (result == :revived)
    == (was is none and (now is not none or leads_to(@ticked(), link) is not none))

  // No link is repaired without being listed.
  claim if @is_offered_repair(link) { result is not none }

  // Nor is one left out or called unharmed, if that's only true where the top is the real root.
  claim if @is_touched_climber_with(@repaired, link)
      or @is_touched_climber(link) and not @is_offered_repair(link) {
    result is not none and result != :unharmed
  }

  offers_repair = @offers_repair(link)
  match (find_goal(@before, @moved, link), destination(@moved, link)) {
    (some(_), none) => :breaks
    (some(goal), some(reached)) if goal != reached => :redirected
    (some(_), some(_)) if not offers_repair and @is_left_astray(link, true) => {
      end_with_ticked = destination(@ticked(), link)
      if end_with_ticked is none { :breaks } else { :redirected }
    }
    (none, some(_)) => :revived
    (none, none) if destination(@ticked(), link) is not none => :revived
    (_, _) if offers_repair => if @warns_of_climbing_with(@repaired, link) {
      :may_break
    } else {
      :unharmed
    }
    (_, _) if @warns_of_climbing(link) => :may_break
    (some(_), some(_)) => if @is_touched(@before, link) { :unharmed } else { none }
    (none, none) => if @seeks_elsewhere(link) { :may_break } else { none }
  }
}

// Whether what the move does to this link depends on the listing's top being the real root.
pub fn Preview.warns_of_climbing(self, link: Id) -> Bool {
  require @before.is_link(link)
  claim result == @is_touched_climber(link)

  @warns_of_climbing_with(@repaired, link)
    or not @skipped.is_empty() and @warns_of_climbing_with(@ticked(), link)
}

fn Preview.warns_of_climbing_with(self, after: Tree, link: Id) -> Bool {
  require @before.is_link(link)
  claim result == @is_touched_climber_with(after, link)

  heir = @moved.successor(link)
  climbs_after = after.is_link(heir) and resolve_link(after, heir).climbs_out()
  (climbs_after or resolve_link(@before, link).climbs_out())
    and (@is_touched(@before, link) or @is_touched(@moved, link) or @is_touched(after, link))
}

// A trail starts at its own link, so this holds for a link that's moved.
fn Preview.is_touched(self, tree: Tree, link: Id) -> Bool {
  require tree.is_link(link)
  claim result == @meets_moved(tree, link)

  resolve_link(tree, link).steps.any(step => @carries(step.at))
}

fn Preview.carries(self, id: Id) -> Bool {
  claim result == @is_moved(id)

  @before.has(id) and @before.holds(@change.source(), id) or @is_dropped(id)
}

pub spec fn Preview.is_touched_climber(self, link: Id) -> Bool {
  @is_touched_climber_with(@repaired, link) or @is_touched_climber_with(@ticked(), link)
}

// The move touches this link, which climbs out before the move, or after it and the repairs in
// `after`. Once a link is dropped, its name goes by the trail of its heir.
pub spec fn Preview.is_touched_climber_with(self, after: Tree, link: Id) -> Bool {
  (@meets_moved(@before, link) or @meets_moved(@moved, link) or @meets_moved(after, link))
    and (climbs_out(@before, link) or climbs_out(after, @moved.successor(link)))
}

// The link is moved, or its trail in this tree comes to something that is.
pub spec fn Preview.meets_moved(self, tree: Tree, link: Id) -> Bool {
  @is_moved(link) or any step in trail_of(tree, link) { @is_moved(step.at) }
}

// It's the source, or is in the source, or is a dropped link.
pub spec fn Preview.is_moved(self, id: Id) -> Bool {
  source = @change.source()
  @before.has(source) and @before.has(id) and @before.holds(source, id) or @is_dropped(id)
}

// Whether the card says to check by hand a link to something unlisted. What a listing lacks may
// still be on the real disk, as when it's in another package. So a move may harm a link that seems
// broken, if it changes where that link looks.
pub fn Preview.warns_of_unlisted(self, effect: Effect) -> Bool {
  if effect.fate != :revived { return @seeks_elsewhere(effect.link) }
  was = @unlisted_goal(@before, effect.link) else return false
  not (@looks_for(@moved, effect.link, was) and @looks_for(@ticked(), effect.link, was))
}

fn Preview.seeks_elsewhere(self, link: Id) -> Bool {
  was = @unlisted_goal(@before, link) else return false
  @unlisted_goal(@moved, link) != was or @unlisted_goal(@ticked(), link) != was
}

// The path that a link is after when it meets a name that isn't listed.
fn Preview.unlisted_goal(self, tree: Tree, link: Id) -> List<Piece>? {
  trail = resolve_link(tree, link)
  :missing(folder, _) = trail.outcome else return none
  @path_ahead(tree, link, trail.steps, folder)
}

// Whether a link is ever after this path, and whether or not it finds something there.
fn Preview.looks_for(self, tree: Tree, link: Id, goal: List<Piece>) -> Bool {
  steps = resolve_link(tree, link).steps
  for index in 1..steps.size {
    if steps[index].action is not :walk(:name(_)) | :follow { continue }
    if @path_ahead(tree, link, steps[..index], tree.parent(steps[index].at)) == goal { return true }
  }

  @unlisted_goal(tree, link) == goal
}

// The path that a link is after once these steps have brought it to this folder. The folder is
// spelled as it is after the move, so that the answers for different trees can be compared.
fn Preview.path_ahead(self, tree: Tree, link: Id, steps: [Step], folder: Id) -> List<Piece> {
  waiting = progress.after(tree, [Piece.name(tree.name(link))], steps).waiting
  Route(@moved.path(@moved.successor(folder))).pieces + waiting.map(item => item.piece)
}

pub spec fn Preview.is_offered_repair(self, link: Id) -> Bool {
  @moved.is_link(link) and not is_kept(@moved, @repaired, link)
}

// Whether the link's card has a box.
pub fn Preview.offers_repair(self, link: Id) -> Bool {
  claim result == @is_offered_repair(link)

  @moved.is_link(link) and @repaired.target(link) != @moved.target(link)
}

// The target that a ticked repair will give its link.
pub fn Preview.new_target(self, link: Id) -> Text? {
  claim (result is not none) == (@is_offered_repair(link) and not @skipped.has(link))
  claim if result is some(text) {
    text == @ticked().target(link).text and not @strays_in(@ticked(), link)
  }

  if @offers_repair(link) and not @skipped.has(link) { @ticked().target(link).text } else { none }
}

pub fn Preview.repairs_offered(self) -> List<Id> {
  claim every link: Id { result.has(link) == @is_offered_repair(link) }

  links = @moved.links().filter(link => @offers_repair(link))
  links.sorted_by(link => @moved.path(link))
}

pub fn Preview.repairs_made(self, with_repairs: Bool) -> List<Id> {
  // They're just the links whose targets the move changes.
  claim every link: Id {
    result.has(link) == (@moved.is_link(link) and not is_kept(@moved, @after(with_repairs), link))
  }

  if not with_repairs { return [] }
  @repairs_offered().filter(link => @ticked().target(link) != @moved.target(link))
}

pub fn Preview.links_left_astray(self, with_repairs: Bool) -> List<Id> {
  claim every link: Id { result.has(link) == @strays_in(@after(with_repairs), link) }

  @before.links().filter(link => @is_left_astray(link, with_repairs))
}

pub fn Preview.is_left_astray(self, link: Id, with_repairs: Bool) -> Bool {
  claim result == @strays_in(@after(with_repairs), link)

  if with_repairs and @skipped.is_empty() { return false }
  repairs.is_astray(@before, @after(with_repairs), link)
}

// The link worked and isn't dropped, but in this tree it doesn't reach what it did.
pub spec fn Preview.strays_in(self, tree: Tree, link: Id) -> Bool {
  goal_of(@before, @moved, link) is some(goal) and leads_to(tree, link) != goal
}

// The other links with boxes that this one goes through, once the ticked repairs are made.
pub fn Preview.relies_on(self, link: Id) -> List<Id> {
  require @ticked().is_link(link)
  claim every other: Id {
    result.has(other) == (other != link and @follows_repair(trail_of(@ticked(), link), other))
  }

  // They're all that it needs: once those and its own are made, no other repair matters to it.
  claim every tree: Tree {
    if leads_to(@ticked(), link) is not none and @has_ticked_targets(tree, [link] + result) {
      leads_to(tree, link) == leads_to(@ticked(), link)
    }
  }

  steps = resolve_link(@ticked(), link).steps
  var others = List<Id>()
  for index, step in steps {
    invariant every other: Id {
      others.has(other) == (other != link and @follows_repair(steps[..index], other))
    }

    if step.action is not :follow or step.at == link or others.has(step.at) { continue }
    if @offers_repair(step.at) { others.push(step.at) }
  }

  prove every tree: Tree {
    if leads_to(@ticked(), link) is not none and @has_ticked_targets(tree, [link] + others) {
      leads_to(tree, link) == leads_to(@ticked(), link)
    }
  } by {
    prove linux_steps.gets_through(@ticked(), steps)
    prove every step in steps {
      step.at == link or others.has(step.at) or not @is_offered_repair(step.at)
    }

    prove every step in steps { is_kept(@ticked(), tree, step.at) }
    linux_steps.needs_only_its_steps(@ticked(), tree, link)
  }

  others
}

pub spec fn Preview.follows_repair(self, steps: [Step], link: Id) -> Bool {
  @is_offered_repair(link) and any step in steps { step.action is :follow and step.at == link }
}

// `tree` is the moved tree, with the ticked repairs to these links, and perhaps some of the others.
pub spec fn Preview.has_ticked_targets(self, tree: Tree, links: [Id]) -> Bool {
  every id in 0..@moved.entries.size {
    is_kept(@ticked(), tree, id) or is_kept(@moved, tree, id) and not links.has(id)
  }
}

pub fn Preview.link_left_behind(self) -> Id? {
  spec source = @change.source()
  claim (result is not none) == @leaves_link
  claim if result is some(link) {
    moves.is_left_behind(@before, source, @moved, link, @arrival())
  }

  // It ends at what was moved, whichever repairs are made, unless that's a link and so leads on.
  claim if result is some(link) and not @before.is_link(source) {
    leads_to(@moved, link) == @arrival()
      and leads_to(@repaired, link) == @arrival()
      and leads_to(@ticked(), link) == @arrival()
  }

  spec last = @moved.entries.size - 1
  prove if @leaves_link {
    moves.is_left_behind(@before, source, @moved, last, @arrival())
  } by {
    cases @change
  }

  prove if @leaves_link and not @before.is_link(source) {
    leads_to(@moved, last) == @arrival()
      and leads_to(@repaired, last) == @arrival()
      and leads_to(@ticked(), last) == @arrival()
  } by {
    repairs.straight_link_arrives(@moved, @moved, last, @arrival())
    repairs.straight_link_arrives(@moved, @repaired, last, @arrival())
    repairs.straight_link_arrives(@moved, @ticked(), last, @arrival())
  }

  if @leaves_link { @moved.entries.size - 1 } else { none }
}
