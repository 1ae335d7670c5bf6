// Resolves a path piece by piece, and keeps each step so that the page can explain it.
import ./file_tree { Id, Tree, root }
import ./linux { look_up, max_links, read_link }
import ./linux_steps { has_loop, of_link, of_path, of_piece, trail_of, up_to_loop }
import ./routes { Piece }

part resolver_proofs

pub type Outcome =
  | arrives(Id)
  | missing(folder: Id, name: Text)
  | not_a_folder(Id)
  | loops(link: Id)
  | too_many_links

pub type Action =
  | walk(Piece)  // A piece that isn't a link.
  | follow       // A link is met, and its target comes next.
  | finish(Id)   // That link's target has been walked to its end.
  | stop(Piece)  // The piece at which the trail gives out.

// `at` is the entry that the step touches, and `open` has the links whose targets are being
// walked, with the innermost last. A step climbs out if it takes `..` while standing at the root.
pub data Step { action: Action, at: Id, open: List<Id>, climbs_out: Bool = false }

pub data Trail { steps: List<Step>, links_met: Size, outcome: Outcome }

pub fn Outcome.destination(self) -> Id? {
  if self is :arrives(id) { id } else { none }
}

// Where such a trail goes next is only right if the top of the listing is the real root.
pub fn Trail.climbs_out(self) -> Bool { @steps.any(step => step.climbs_out) }

// Resolves a path from the root.
pub fn resolve(tree: Tree, pieces: [Piece]) -> Trail {
  claim look_up(tree, root, pieces, max_links)
    == answer(result.outcome, max_links - result.links_met)
  claim if result.outcome is :loops(link) { linux.is_endless(tree, link) }
  claim (result.outcome is :too_many_links) == (result.links_met > max_links)
  claim result.steps == up_to_loop(tree, of_path(tree, root, pieces, max_links, []))
  claim (result.outcome is :loops(_)) == has_loop(tree, of_path(tree, root, pieces, max_links, []))
  claim terminates

  var walker = Walker {}
  outcome = walker.walk(tree, root, pieces, [])
  Trail { steps: walker.steps, links_met: walker.links_met, outcome }
}

// Resolves one link, starting at the link itself.
pub fn resolve_link(tree: Tree, link: Id) -> Trail {
  require tree.is_link(link)
  claim result.outcome.destination() == linux.leads_to(tree, link)
  claim if result.outcome is :loops(looping) { linux.is_endless(tree, looping) }
  claim if linux.is_endless(tree, link) { result.outcome is :loops(_) | :too_many_links }
  claim (result.outcome is :loops(_)) == has_loop(tree, of_link(tree, link, max_links, []))
  claim result.is_of(tree, link)

  var walker = Walker {}
  outcome = walker.cross(tree, link, [])
  Trail { steps: walker.steps, links_met: walker.links_met, outcome }
}

pub spec fn Trail.is_of(self, tree: Tree, link: Id) -> Bool {
  tree.is_link(link)
    and @steps == trail_of(tree, link)
    and @outcome.destination() == linux.leads_to(tree, link)
    and (@outcome is :loops(_) or @steps == of_link(tree, link, max_links, []))
}

pub fn destination(tree: Tree, link: Id) -> Id? {
  claim result == linux.leads_to(tree, link)

  if tree.is_link(link) { resolve_link(tree, link).outcome.destination() } else { none }
}

// Finds the entry that a path names. As with `lstat`, a link at the very end isn't followed.
pub fn locate(tree: Tree, pieces: [Piece]) -> Outcome {
  claim result.destination() == linux.entry_at(tree, pieces)

  prove if pieces.size > 0
      and pieces.last() is not some(:name(_))
      and look_up(tree, root, pieces, max_links) is :found(id, _) {
    tree.is_folder(id)
  } by {
    goes_on(tree, root, pieces[..pieces.size - 1], pieces[pieces.size - 1], max_links)
  }

  some(:name(name)) = pieces.last() else return resolve(tree, pieces).outcome
  proof goes_on(tree, root, pieces[..pieces.size - 1], :here, max_links)
  outcome = resolve(tree, pieces[..pieces.size - 1] + [Piece.here]).outcome
  :arrives(folder) = outcome else return outcome
  if tree.child(folder, name) is some(id) { :arrives(id) } else { :missing(folder, name) }
}

// What Linux answers for a walk with this outcome, if that leaves it this allowance.
pub spec fn answer(outcome: Outcome, left: Int) -> linux.Answer {
  if left < 0 { return :gives_up }
  match outcome {
    :arrives(id) => :found(id, left)
    :missing(_, _) | :not_a_folder(_) => :dead_end
    :loops(_) | :too_many_links => :gives_up
  }
}

type Walker { steps: List<Step> = [], links_met: Size = 0 }

fn Walker.walk(edit self, tree: Tree, start: Id, pieces: [Piece], open: [Id]) -> Outcome {
  require tree.has(start) and @links_met <= max_links
  proved require open.size <= @links_met and not tree.is_link(start)
  spec whole = of_path(tree, start, pieces, max_links - old @links_met, open)
  claim adds(tree, old @steps, @steps, result, whole)
  claim @links_met >= old @links_met and is_sound(tree, result, @links_met, open)
  claim every allowance: Size {
    agrees(
      tree,
      result,
      allowance - (@links_met - old @links_met),
      look_up(tree, start, pieces, allowance),
    )
  }

  decreases (max_links - @links_met, 2)

  var at = start
  spec var done: [Step] = []
  for index, piece in pieces {
    invariant tree.has(at) and old @links_met <= @links_met <= max_links
    invariant every allowance: Size {
      look_up(tree, start, pieces, allowance)
        == look_up(tree, at, pieces[index..], allowance - (@links_met - old @links_met))
    }

    invariant not tree.is_link(at) and @steps == old @steps + done and not has_loop(tree, done)
    invariant whole == done + of_path(tree, at, pieces[index..], max_links - @links_met, open)

    spec ahead = of_path(tree, at, pieces[index..], max_links - @links_met, open)
    spec own = of_piece(tree, at, piece, max_links - @links_met, open)
    prove ahead == own + ahead[own.size..]
    proof cuts_joined(tree, own, ahead[own.size..])
    proof cuts_joined(tree, done, ahead)
    proof cuts_joined(tree, done, own)
    proof starts_off(tree, at, pieces[index..])
    outcome = @step(tree, at, piece, open)
    :arrives(next) = outcome else return outcome
    spec done = done + own
    at = next
  }

  :arrives(at)
}

fn Walker.step(edit self, tree: Tree, at: Id, piece: Piece, open: [Id]) -> Outcome {
  require tree.has(at) and @links_met <= max_links
  proved require open.size <= @links_met and not tree.is_link(at)
  spec whole = of_piece(tree, at, piece, max_links - old @links_met, open)
  claim adds(tree, old @steps, @steps, result, whole)
  claim @links_met >= old @links_met and is_sound(tree, result, @links_met, open)
  claim every allowance: Size {
    agrees(
      tree,
      result,
      allowance - (@links_met - old @links_met),
      look_up(tree, at, [piece], allowance),
    )
  }

  decreases (max_links - @links_met, 1)

  if not tree.is_folder(at) {
    @note(:stop(piece), at, open)
    return :not_a_folder(at)
  }

  next = match piece {
    :root => root
    :here => at
    :up => tree.parent(at)
    :name(name) => tree.child(at, name) else {
      @note(:stop(piece), at, open)
      return :missing(at, name)
    }
  }

  if tree.is_link(next) { return @cross(tree, next, open) }
  @steps.push(Step {
    action: :walk(piece),
    at: next,
    open,
    climbs_out: piece is :up and at == root,
  })

  :arrives(next)
}

// A link loops if it's met while its own target is still being walked. Meeting it again after that
// is harmless, so only the open links are looked at, and not all that have been seen.
fn Walker.cross(edit self, tree: Tree, link: Id, open: [Id]) -> Outcome {
  require tree.is_link(link) and @links_met <= max_links
  proved require open.size <= @links_met
  spec whole = of_link(tree, link, max_links - old @links_met, open)
  claim adds(tree, old @steps, @steps, result, whole)
  claim @links_met >= old @links_met and is_sound(tree, result, @links_met, open)
  claim every allowance: Size {
    agrees(
      tree,
      result,
      allowance - (@links_met - old @links_met),
      read_link(tree, link, allowance),
    )
  }

  decreases (max_links - @links_met, 0)

  if open.has(link) {
    @note(:stop(:name(tree.name(link))), link, open)
    return :loops(link)
  }

  @links_met += 1
  if @links_met > max_links {
    @note(:stop(:name(tree.name(link))), link, open)
    return :too_many_links
  }

  spec inner = of_path(
    tree,
    tree.entries[link].folder,
    tree.target(link).pieces,
    max_links - @links_met,
    open + [link],
  )
  spec follow = [Step { action: :follow, at: link, open }]
  proof cuts_joined(tree, follow, inner)
  @note(:follow, link, open)
  outcome = @walk(tree, tree.parent(link), tree.target(link).pieces, open + [link])
  if outcome is :arrives(id) { @note(:finish(link), id, open) }
  if outcome == :loops(link) {
    prove every allowance: Size { read_link(tree, link, allowance) == :gives_up } by {
      never_ends(tree, link, @links_met - old @links_met, allowance)
    }
  }

  outcome
}

fn Walker.note(edit self, take action: Action, at: Id, open: [Id]) {
  @steps.push(Step { action, at, open })
}
