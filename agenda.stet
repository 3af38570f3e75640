// A set of items, each with a time, that always knows its earliest. A change takes logarithmic time
// on average, and its memory shrinks with it. A SortedMap would do, but that can panic.

import ./clock { infinity }
import ./min_tree { MinTree }

// `row` has each item's time at the item's position in `times`, and then some spare slots.
pub type Agenda<Item: Key + Plain> { pub readonly times: Map<Item, Int>, row: MinTree }
  where times.size <= row.size
  claim every slot in 0..@row.size {
    @row.get(slot) == if slot < @times.size { @times.value_at(slot) } else { infinity }
  }

pub fn Agenda.new() -> Agenda<Item> {
  claim result.times.size == 0 and result.earliest() == infinity by { earliest_is_least(result) }

  Agenda { times: Map(), row: MinTree.filled(0, infinity) }
}

// The earliest time, or infinity if there's none.
pub fn Agenda.earliest(self) -> Int { @row.smallest() }

// An item that has the earliest time.
pub fn Agenda.first(self) -> Item {
  proved require @earliest() < infinity
  claim @times.get(result) == @earliest()

  proof min_tree.empty_row_has_no_smallest(@row)
  @times.key_at(@row.first_smallest())
}

// Does nothing if the item is there already.
pub fn Agenda.add(edit self, item: Item, time: Int) {
  claim @times.get(item) == ((old @times).get(item) else time)
  claim every other: Item {
    other == item or @times.get(other) == (old @times).get(other)
  }

  claim @earliest() >= min((old self).earliest(), time) by {
    earliest_is_least(old self)
    earliest_is_least(self)
  }

  if @times.has(item) { return }
  if @times.size == @row.size { @resize() }
  @row.set(@times.size, time)
  @times[item] = time
}

pub fn Agenda.remove(edit self, item: Item) {
  claim not @times.has(item) and @times.size == old @times.size - Int((old @times).has(item))
  claim every other: Item {
    other == item or @times.get(other) == (old @times).get(other)
  }

  claim @earliest() >= (old self).earliest() by {
    earliest_is_least(old self)
    earliest_is_least(self)
  }

  slot = @times.position(item) else return
  last = @times.size - 1
  @row.set(slot, @row.get(last))
  @row.set(last, infinity)
  _ = @times.swap_remove(item)
  if @times.size < @row.size / 4 { @resize() }
}

// Leaves about as many spare slots as there are items.
fn Agenda.resize(edit self) {
  claim @times.size == old @times.size and @times.size < @row.size
  claim every item: Item { @times.get(item) == (old @times).get(item) }

  var row = MinTree.filled(max(2 * @times.size, 1), infinity)
  for slot in 0..@times.size { row.set(slot, @row.get(slot)) }
  @row = row
  @times.shrink_to_fit()
}

pub proof fn earliest_is_least<Item: Key + Plain>(agenda: Agenda<Item>) {
  claim every _, time in agenda.times { agenda.earliest() <= time }
  claim agenda.earliest() == infinity or any _, time in agenda.times { agenda.earliest() == time }

  min_tree.smallest_is_in_row(agenda.row)
  prove every slot in 0..agenda.times.size { agenda.earliest() <= agenda.times.value_at(slot) } by {
    min_tree.smallest_is_least(agenda.row, slot)
  }
}
