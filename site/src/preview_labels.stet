// Which links a move matters to, and the label that each one gets.
part of preview

pub table Fate | label: Str        | tone: Literal {
  breaks       | "Breaks"          | "danger"
  redirected   | "Lands elsewhere" | "warning"
  may_break    | "May break"       | "warning"
  revived      | "Starts working"  | "primary"
  unharmed     | "Unharmed"        | "success"
}

pub data Effect { key link: Id, fate: Fate }

// The links that the move matters to, with the worst first.
pub fn Preview.effects(self) -> List<Effect> {
  // No link changes where it leads without being listed.
  claim every link in 0..@before.entries.size {
    if @before.is_link(link) and @fate(link) is some(fate) { result.has(Effect { link, fate }) }
  }

  claim every effect in result {
    @before.is_link(effect.link) and @fate(effect.link) == effect.fate
  }

  var effects = List<Effect>()
  for link in 0..@before.entries.size {
    invariant every id in 0..link {
      if @before.is_link(id) and @fate(id) is some(fate) { effects.has(Effect { link: id, fate }) }
    }

    if @before.is_link(link) and @fate(link) is some(fate) { effects.push(Effect { link, fate }) }
  }

  effects.sort_by(effect => @rank(effect))
  effects
}

// A link that lands elsewhere comes first, since nothing else would ever warn of it. Next come the
// links that get a new target, ahead of those that only suffer through them.
fn Preview.rank(self, effect: Effect) -> (Bool, Bool, Int, Text) {
  (
    effect.fate != :redirected,
    not @offers_repair(effect.link),
    Int(effect.fate),
    @before.path(effect.link),
  )
}

// Returns none for a link that the move has nothing to do with. A link that has a repair keeps its
// fate whatever is skipped. Any other goes by the move and the repairs that are ticked.
fn Preview.fate(self, link: Id) -> Fate? {
  require @before.is_link(link)
  spec was = goal_of(@before, @moved, link)
  spec now = leads_to(@moved, link)
  spec end = if now != was or @is_offered_repair(link) { now } else { leads_to(@ticked(), link) }
  claim (result == :breaks) == (was is not none and end is none)
  claim (result == :redirected) == (was is not none and end is not none and end != was)
  claim if result == :may_break { end == was and (was is none or @is_touched_climber(link)) }
  claim if result == :unharmed or result is none { end == was }
  claim (result == :revived)
    == (was is none and (now is not none or leads_to(@ticked(), link) is not none))

  // No link is repaired without being listed.
  claim if @is_offered_repair(link) { result is not none }

  // Nor is one left out or called unharmed, if that's only true where the top is the real root.
  claim if @is_touched_climber_with(@repaired, link)
      or @is_touched_climber(link) and not @is_offered_repair(link) {
    result is not none and result != :unharmed
  }

  if find_goal(@before, @moved, link) is some(goal) {
    @fate_of_working(link, goal)
  } else {
    @fate_of_broken_or_dropped(link)
  }
}

fn Preview.fate_of_working(self, link: Id, goal: Id) -> Fate? {
  // The move's own harm comes first, since it's done if the move is made without repairs.
  if harm(goal, destination(@moved, link)) is some(fate) { return fate }

  // The move spares this link, but other links' repairs would harm it, so it has one too. Its label
  // mustn't change as boxes are unticked, and so goes by the tree that has all the repairs.
  if @offers_repair(link) {
    return if @warns_of_climbing_with(@repaired, link) { :may_break } else { :unharmed }
  }

  // Some of the repairs can harm a link that all of them, or none, would spare.
  if @is_left_astray(link, true) { return harm(goal, destination(@ticked(), link)) }

  // It reaches its goal in the listing, which says little if it climbs out on the way.
  if @warns_of_climbing(link) { return :may_break }
  if @is_touched(@before, link) { :unharmed } else { none }
}

// Such a link has no goal, so it gets no repair, and can't be shown to be harmed.
fn Preview.fate_of_broken_or_dropped(self, link: Id) -> Fate? {
  // Either button may be pressed, so it's enough for one of them to make it work.
  if destination(@moved, link) is not none or destination(@ticked(), link) is not none {
    return :revived
  }

  // On the real disk, it may lead somewhere that the listing doesn't show.
  if @warns_of_climbing(link) or @seeks_elsewhere(link) { :may_break } else { none }
}

fn harm(goal: Id, reached: Id?) -> Fate? {
  if reached is none { return :breaks }
  if reached == goal { none } else { :redirected }
}

// A move is called safe if none of its effects needs attention.
pub fn Preview.needs_attention(self, effect: Effect) -> Bool {
  effect.fate != :unharmed or @offers_repair(effect.link)
}

// A safe move has no repairs, so it's just as safe when it's made without them.
pub proof fn safe_move_touches_no_climber(preview: Preview, link: Id) {
  require preview.before.is_link(link)
  claim if preview.fate(link) returns _
      and preview.effects() returns effects
      and not effects.any(effect => preview.needs_attention(effect)) {
    not preview.is_touched_climber(link) and not preview.is_offered_repair(link)
  }
}

// Whatever is skipped, and with either button, a link that's left astray has a card on show.
pub proof fn stray_link_needs_attention(preview: Preview, link: Id, with_repairs: Bool) {
  require preview.before.is_link(link) and preview.strays_in(preview.after(with_repairs), link)
  claim if preview.fate(link) returns _ and preview.effects() returns effects {
    effects.any(effect => effect.link == link and preview.needs_attention(effect))
  }
}
