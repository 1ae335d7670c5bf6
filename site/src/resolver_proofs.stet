// What the resolver's own proofs need, and its callers don't.
part of resolver

// What a part of a walk shows about `truth`, which is Linux's answer for that part. Coming back to
// an open link isn't yet known to be a loop. It only shows that this part needs that link to end.
spec fn agrees(tree: Tree, outcome: Outcome, left: Int, truth: linux.Answer) -> Bool {
  match outcome {
    :loops(link) => tree.is_link(link)
      and if read_link(tree, link, left) == :gives_up { truth == :gives_up }
    :too_many_links => if left < 0 { truth == :gives_up }
    else => truth == answer(outcome, left)
  }
}

spec fn is_sound(tree: Tree, outcome: Outcome, links_met: Int, open: [Id]) -> Bool {
  match outcome {
    :arrives(id) => tree.has(id) and links_met <= max_links
    :loops(link) => links_met <= max_links
      and tree.is_link(link)
      and (open.has(link) or linux.is_endless(tree, link))
    :too_many_links => links_met > max_links
    else => links_met <= max_links
  }
}

// If a link can end only where it also ends with a smaller allowance, it never ends.
proof fn never_ends(tree: Tree, link: Id, cost: Int, given: Size) {
  require tree.is_link(link) and cost > 0
  require every allowance: Size {
    agrees(tree, :loops(link), allowance - cost, read_link(tree, link, allowance))
  }

  claim read_link(tree, link, given) == :gives_up
  decreases given

  if given >= cost { never_ends(tree, link, cost, given - cost) }
}
