import ./helpers { id_of, tangled_tree, tree_of }

test "a long chain and a wide fan are cut short, and say by how much" {
  lines = List.filled_by(9, n => "{n + 1} -> {n}") + List.filled_by(7, n => "in{n} -> 9") + ["0"]
  tree = tree_of(lines.map(line => line[..]))
  (survey, center) = (Survey(tree), id_of(tree, "/9"))
  map = lay_out(survey, center, survey.visitors(tree, center))
  expect map.left_out == 2 and map.rows == 5 and map.columns == 3
  expect map.cards.any(card => card.subject == :more_hops(5))
}

test "a link that comes by way of another is wired to that one" {
  tree = tree_of(["far -> near", "near -> file", "file"])
  (survey, center) = (Survey(tree), id_of(tree, "/file"))
  map = lay_out(survey, center, survey.visitors(tree, center))
  expect map.wires.map(wire => (wire.from.column, wire.to.column)) == [(0, 1), (1, 2)]
  expect map.cards.first_where(card => card.spot.column == 0)?.subject
    == :visitor(id_of(tree, "/far"))
}

test "cards stay on the map and apart, and each wire joins two of them" (seed: u64) {
  tree = tangled_tree(seed)
  survey = Survey(tree)
  for center in 0..tree.entries.size {
    map = lay_out(survey, center, survey.visitors(tree, center))
    spots = map.cards.map(card => card.spot)
    expect map.wires.size == spots.size - 1
    expect map.wires.all(wire => spots.has(wire.from) and spots.has(wire.to))
    for spot in spots {
      expect 0 <= spot.column < map.columns <= max_columns and 0.0 <= spot.row <= F64(map.rows - 1)
      expect spots.count(it => it.column == spot.column and (it.row - spot.row).abs() < 1.0) == 1
    }
  }
}
