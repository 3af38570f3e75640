// A set of items, each with a time, that always knows its earliest. A change takes logarithmic time
// on average, and its memory shrinks with it. A SortedMap would do, but that can panic.

import ./min_tree { MinTree }

const no_time = Int.max_value()

// `row` has each item's time at the item's position in `times`, and then some spare slots.
pub type Agenda<Item: Key + Plain> { pub readonly times: Map<Item, Int>, row: MinTree }
  where times.size <= row.size
  claim every slot in 0..@row.size {
    @row.get(slot) == if slot < @times.size { @times.value_at(slot) } else { no_time }
  }

pub fn Agenda.new() -> Agenda<Item> { Agenda { times: Map(), row: MinTree.filled(0, no_time) } }

// The earliest time, or the largest Int if there's none.
pub fn Agenda.earliest(self) -> Int { @row.smallest() }

// An item that has the earliest time.
pub fn Agenda.first(self) -> Item {
  proved require @earliest() < no_time

  @times.key_at(@row.first_smallest())
}

// Does nothing if the item is there already.
pub fn Agenda.add(edit self, item: Item, time: Int) {
  if @times.has(item) { return }
  if @times.size == @row.size { @refit() }
  @row.set(@times.size, time)
  @times[item] = time
}

pub fn Agenda.remove(edit self, item: Item) {
  slot = @times.position(item) else return
  last = @times.size - 1
  @row.set(slot, @row.get(last))
  @row.set(last, no_time)
  _ = @times.swap_remove(item)
  if @times.size < @row.size / 4 { @refit() }
}

// Leaves about as many spare slots as there are items.
fn Agenda.refit(edit self) {
  var row = MinTree.filled(max(2 * @times.size, 1), no_time)
  for slot in 0..@times.size { row.set(slot, @row.get(slot)) }
  @row = row
  @times.shrink_to_fit()
}
