// What the resolver's own proofs need, and its callers don't.
part of resolver

// What a part of a walk shows about `truth`, which is Linux's answer for that part. Coming back to
// an open link isn't yet known to be a loop. It only shows that this part needs that link to end.
spec fn agrees(tree: Tree, outcome: Outcome, left: Int, truth: linux.Answer) -> Bool {
  match outcome {
    :loops(link) => tree.is_link(link)
      and if read_link(tree, link, left) == :gives_up { truth == :gives_up }
    :too_many_links => if left < 0 { truth == :gives_up }
    else => truth == answer(outcome, left)
  }
}

spec fn is_sound(tree: Tree, outcome: Outcome, links_met: Int, open: [Id]) -> Bool {
  match outcome {
    :arrives(id) => tree.has(id) and not tree.is_link(id) and links_met <= max_links
    :loops(link) => links_met <= max_links
      and tree.is_link(link)
      and (open.has(link) or linux.is_endless(tree, link))
    :too_many_links => links_met > max_links
    else => links_met <= max_links
  }
}

// If a link can end only where it also ends with a smaller allowance, it never ends.
proof fn never_ends(tree: Tree, link: Id, cost: Int, given: Size) {
  require tree.is_link(link) and cost > 0
  require every allowance: Size {
    agrees(tree, :loops(link), allowance - cost, read_link(tree, link, allowance))
  }

  claim read_link(tree, link, given) == :gives_up
  decreases given

  if given >= cost { never_ends(tree, link, cost, given - cost) }
}

// A part of a walk adds Linux's steps for that part, and loops just if those come round.
spec fn adds(tree: Tree, before: [Step], after: [Step], outcome: Outcome, truth: [Step]) -> Bool {
  after == before + up_to_loop(tree, truth) and (outcome is :loops(_)) == has_loop(tree, truth)
}

proof fn cuts_joined(tree: Tree, first: [Step], second: [Step]) {
  claim has_loop(tree, first + second) == (has_loop(tree, first) or has_loop(tree, second))
  claim has_loop(tree, first) or up_to_loop(tree, first) == first
  claim up_to_loop(tree, first + second)
    == if has_loop(tree, first) {
      up_to_loop(tree, first)
    } else {
      first + up_to_loop(tree, second)
    }
}

// A path's last piece is read from wherever the others lead.
proof fn goes_on(tree: Tree, at: Id, pieces: [Piece], last: Piece, allowance: Int) {
  require tree.has(at)

  spec so_far = look_up(tree, at, pieces, allowance)
  claim look_up(tree, at, pieces + [last], allowance)
    == if so_far is :found(id, left) { look_up(tree, id, [last], left) } else { so_far }

  decreases pieces.size

  if pieces.size > 0 and look_up(tree, at, [pieces[0]], allowance) is :found(next, left) {
    goes_on(tree, next, pieces[1..], last, left)
  }
}

// The rest of a path is read from wherever its first piece leads.
proof fn starts_off(tree: Tree, at: Id, pieces: [Piece]) {
  require tree.has(at) and pieces.size > 0
  claim every allowance: Int {
    first = look_up(tree, at, [pieces[0]], allowance)
    look_up(tree, at, pieces, allowance)
      == if first is :found(id, left) { look_up(tree, id, pieces[1..], left) } else { first }
  }
}
