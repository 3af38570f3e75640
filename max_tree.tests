type RowSize = Int where 1 <= it <= 20

test "a MaxTree agrees with a list that's searched from the start" (
  size: RowSize,
  first: i8,
  bound: i8,
  changes: List<(u8, i8)>,
) {
  var tree = MaxTree.filled(size, first), plain = List.filled(size, Int(first))
  slots = List.filled_by(size, at => Size(at))
  for (pick, value) in changes {
    tree.set(Int(pick) % size, value)
    plain[Int(pick) % size] = value

    expect plain.max() == tree.largest()
    expect slots.map(at => tree.get(at)) == plain
    expect tree.slots_above(bound) == slots.filter(at => plain[at] > bound)
    expect tree.slots_at_least(bound) == slots.filter(at => plain[at] >= bound)
  }
}

test "a MaxTree holds both ends of Int's range" {
  var tree = MaxTree.filled(3, Int.min_value())
  expect tree.largest() == Int.min_value() and tree.slots_above(Int.min_value()).is_empty()
  tree.set(1, Int.max_value())
  expect tree.largest() == Int.max_value() and tree.slots_at_least(Int.max_value()) == [1]
}
