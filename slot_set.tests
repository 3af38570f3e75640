type RowSize = Int where 1 <= it <= 20
type Change = set(u8, Bool) | pop_first | pop_last

test "a SlotSet agrees with a list of flags" (size: RowSize, is_full: Bool, changes: List<Change>) {
  var set = if is_full { SlotSet.full(size) } else { SlotSet.empty(size) }
  var flags = List.filled(size, is_full)
  for change in changes {
    match change {
      :set(pick, is_present) => {
        set.set(Int(pick) % size, is_present)
        flags[Int(pick) % size] = is_present
      }
      :pop_first => {
        first = flags.find(true)
        expect set.pop_first() == first
        if first is some(slot) { flags[slot] = false }
      }
      :pop_last => {
        last = flags.find_last_where(it => it)
        expect set.pop_last() == last
        if last is some(slot) { flags[slot] = false }
      }
    }

    expect set.is_empty() == not flags.has(true)
    expect List.filled_by(size, slot => set.has(slot)) == flags
    expect set.list() == List.filled_by(size, slot => Size(slot)).filter(slot => flags[slot])
  }
}

test "a row of no slots gives an empty set, even if it's full" {
  var set = SlotSet.full(0)
  expect set.is_empty() and set.pop_first() is none and set.pop_last() is none
}
