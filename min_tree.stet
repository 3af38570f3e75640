// A fixed row of numbers that always knows its smallest, as a tournament tree. Changing a number
// takes logarithmic time at worst, and stops at the first match whose result stays the same.

// Cell 1 is the root, cell i is the smaller of cells 2i and 2i + 1, and the row starts at `width`.
pub type MinTree { cells: List<Int>, width: Size, pub readonly size: Size }
  where size <= width and width >= 1 and cells.size == 2 * width
  claim every cell in 1..@width { @cells[cell] == min(@cells[2 * cell], @cells[2 * cell + 1]) }

pub fn MinTree.filled(size: Size, value: Int) -> MinTree {
  claim result.size == size and every slot in 0..size { result.get(slot) == value }

  // With a power of two, the leaves are in order from left to right.
  var width = 1
  while width < size { width *= 2 }

  var cells = List.filled(2 * width, Int.max_value())
  for slot in 0..size { cells[width + slot] = value }
  for cell in reverse 1..width { cells[cell] = min(cells[2 * cell], cells[2 * cell + 1]) }
  MinTree { cells, width, size }
}

pub fn MinTree.get(self, slot: Int) -> Int {
  require 0 <= slot < @size

  @cells[@width + slot]
}

// The smallest number, or the largest Int if the row is empty.
pub fn MinTree.smallest(self) -> Int { @cells[1] }

pub proof fn smallest_is_least(tree: MinTree, slot: Int) {
  require 0 <= slot < tree.size
  claim tree.smallest() <= tree.get(slot)

  root_is_least(tree, tree.width + slot)
}

proof fn root_is_least(tree: MinTree, cell: Int) {
  require 1 <= cell < tree.cells.size
  claim tree.cells[1] <= tree.cells[cell]

  if cell > 1 { root_is_least(tree, cell / 2) }
}

pub fn MinTree.set(edit self, slot: Int, value: Int) {
  require 0 <= slot < @size

  claim @size == old @size and @get(slot) == value
  claim every other in 0..@size { other == slot or @get(other) == (old self).get(other) }

  var cell = @width + slot, winner = value
  while @cells[cell] != winner {
    invariant every i in 1..@width {
      (if i == cell { winner } else { @cells[i] }) == min(@cells[2 * i], @cells[2 * i + 1])
    }

    invariant every i in @width..2 * @width {
      (if i == cell { winner } else { @cells[i] })
        == if i == @width + slot { value } else { (old @cells)[i] }
    }

    @cells[cell] = winner
    if cell == 1 { break }
    winner = min(winner, @cells[cell ^ 1])
    cell /= 2
  }
}

// The first slot that holds the smallest number.
pub fn MinTree.first_smallest(self) -> Int {
  require @size > 0

  smallest = @cells[1]
  var cell = 1
  while cell < @width { cell = 2 * cell + Int(@cells[2 * cell] != smallest) }
  cell - @width
}

// The first slot at or after `start` that holds a negative number.
pub fn MinTree.find_negative(self, start: Size) -> Int? {
  if start >= @size { return none }

  // Climb to the first subtree on the right that has one, and then go down to it.
  var cell = @width + start
  while @cells[cell] >= 0 {
    while cell % 2 == 1 { cell /= 2 }
    if cell == 0 { return none }
    cell += 1
  }

  while cell < @width { cell = 2 * cell + Int(@cells[2 * cell] >= 0) }
  cell - @width
}
