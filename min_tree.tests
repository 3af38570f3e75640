type RowSize = Int where 1 <= it <= 20

test "a MinTree agrees with a list that's searched from the start" (
  size: RowSize,
  first: i8,
  bound: i8,
  changes: List<(u8, i8)>,
) {
  var tree = MinTree.filled(size, first), plain = List.filled(size, Int(first))
  for (pick, value) in changes {
    slot = Int(pick) % size
    tree.set(slot, value)
    plain[slot] = value

    expect plain.min() == tree.smallest()
    expect tree.smallest_except(slot)
      == ((plain[..slot] + plain[slot + 1..]).min() else Int.max_value())
    expect plain.find(tree.smallest()) == tree.first_smallest()
    expect plain.find_last_where(n => n == tree.smallest()) == tree.last_smallest()
    expect tree.slots_below(bound)
      == List.filled_by(size, at => Size(at)).filter(at => plain[at] < bound)
    for start in 0..size { expect tree.get(start) == plain[start] }
    for start in 0..=size {
      expect tree.find_below(bound, start)
        == plain[start..].find_where(n => n < bound).map(n => start + n)
    }
  }
}

test "an empty row has nothing in it" {
  tree = MinTree.filled(0, -1)
  expect tree.smallest() == Int.max_value() and tree.find_below(0, 0) is none
}

test "the padding is never found, even when it ties" {
  expect MinTree.filled(3, Int.max_value()).first_smallest() == 0
}
