// A fixed row of numbers that always knows its smallest, as a tournament tree. Changing a number
// takes logarithmic time at worst, and stops at the first match whose result stays the same.

// Cell 1 is the root, cell i is the smaller of cells 2i and 2i + 1, and the row starts at `width`.
pub type MinTree { cells: List<Int>, width: Size, pub readonly size: Size }
  where size <= width and width >= 1 and cells.size == 2 * width

pub fn MinTree.filled(size: Size, value: Int) -> MinTree {
  // With a power of two, the leaves are in order from left to right.
  var width = 1
  while width < size { width *= 2 }

  var cells = List.filled(2 * width, Int.max_value())
  for slot in 0..size { cells[width + slot] = value }
  for cell in reverse 1..width { cells[cell] = min(cells[2 * cell], cells[2 * cell + 1]) }
  MinTree { cells, width, size }
}

pub fn MinTree.get(self, slot: Int) -> Int {
  require 0 <= slot < @size

  @cells[@width + slot]
}

// The smallest number, or the largest Int if the row is empty.
pub fn MinTree.smallest(self) -> Int { @cells[1] }

pub fn MinTree.set(edit self, slot: Int, value: Int) {
  require 0 <= slot < @size

  var cell = @width + slot, winner = value
  while @cells[cell] != winner {
    @cells[cell] = winner
    if cell == 1 { break }
    winner = min(winner, @cells[cell ^ 1])
    cell /= 2
  }
}

// The first slot that holds the smallest number.
pub fn MinTree.first_smallest(self) -> Int {
  require @size > 0

  smallest = @cells[1]
  var cell = 1
  while cell < @width { cell = 2 * cell + Int(@cells[2 * cell] != smallest) }
  cell - @width
}

// The first slot at or after `start` that holds a negative number.
pub fn MinTree.find_negative(self, start: Size) -> Int? {
  if start >= @size { return none }

  // Climb to the first subtree on the right that has one, and then go down to it.
  var cell = @width + start
  while @cells[cell] >= 0 {
    while cell % 2 == 1 { cell /= 2 }
    if cell == 0 { return none }
    cell += 1
  }

  while cell < @width { cell = 2 * cell + Int(@cells[2 * cell] >= 0) }
  cell - @width
}
