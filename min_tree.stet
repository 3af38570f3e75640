// A fixed row of numbers that always knows its smallest, as a tournament tree. Changing a number
// takes logarithmic time at worst, and stops at the first match whose result stays the same.

// Cell 1 is the root, cell i is the smaller of cells 2i and 2i + 1, and the row starts at `width`.
pub type MinTree { cells: List<Int>, width: Size, pub readonly size: Size }
  where size <= width and width >= 1 and cells.size == 2 * width
  claim every cell in 1..@width { @cells[cell] == min(@cells[2 * cell], @cells[2 * cell + 1]) }
  claim every cell in @width + @size..2 * @width { @cells[cell] == Int.max_value() }
  claim is_power_of_two(@width)

pub fn MinTree.filled(size: Size, value: Int) -> MinTree {
  claim result.size == size and every slot in 0..size { result.get(slot) == value }

  // With a power of two, the leaves are in order from left to right.
  var width = 1
  while width < size { width *= 2 }

  var cells = List.filled(2 * width, Int.max_value())
  for slot in 0..size { cells[width + slot] = value }
  for cell in reverse 1..width { cells[cell] = min(cells[2 * cell], cells[2 * cell + 1]) }
  MinTree { cells, width, size }
}

pub fn MinTree.get(self, slot: Int) -> Int {
  require 0 <= slot < @size

  @cells[@width + slot]
}

// The smallest number, or the largest Int if the row is empty.
pub fn MinTree.smallest(self) -> Int { @cells[1] }

// The smallest number in any other slot, or the largest Int if there's none.
pub fn MinTree.smallest_except(self, slot: Size) -> Int {
  require slot < @size

  var cell = @width + slot, smallest = Int.max_value()
  while cell > 1 {
    smallest = min(smallest, @cells[cell ^ 1])
    cell /= 2
  }

  smallest
}

pub proof fn empty_row_has_no_smallest(tree: MinTree) {
  claim tree.smallest() == Int.max_value() or tree.size > 0

  if tree.size == 0 { padding_wins(tree, 1) }
}

proof fn padding_wins(tree: MinTree, cell: Int) {
  require tree.size == 0, 1 <= cell < tree.cells.size
  claim tree.cells[cell] == Int.max_value()
  decreases tree.cells.size - cell

  if cell < tree.width {
    padding_wins(tree, 2 * cell)
    padding_wins(tree, 2 * cell + 1)
  }
}

pub proof fn smallest_is_least(tree: MinTree, slot: Int) {
  require 0 <= slot < tree.size
  claim tree.smallest() <= tree.get(slot)

  root_is_least(tree, tree.width + slot)
}

pub proof fn smallest_is_in_row(tree: MinTree) {
  claim tree.smallest() == Int.max_value()
    or any slot in 0..tree.size { tree.get(slot) == tree.smallest() }

  empty_row_has_no_smallest(tree)
  if tree.smallest() < Int.max_value() { prove tree.get(tree.first_smallest()) == tree.smallest() }
}

proof fn root_is_least(tree: MinTree, cell: Int) {
  require 1 <= cell < tree.cells.size
  claim tree.cells[1] <= tree.cells[cell]

  if cell > 1 { root_is_least(tree, cell / 2) }
}

pub fn MinTree.set(edit self, slot: Int, value: Int) {
  require 0 <= slot < @size

  claim @size == old @size and @get(slot) == value
  claim every other in 0..@size { other == slot or @get(other) == (old self).get(other) }

  var cell = @width + slot, winner = value
  while @cells[cell] != winner {
    invariant every i in 1..@width {
      (if i == cell { winner } else { @cells[i] }) == min(@cells[2 * i], @cells[2 * i + 1])
    }

    invariant every i in @width..2 * @width {
      (if i == cell { winner } else { @cells[i] })
        == if i == @width + slot { value } else { (old @cells)[i] }
    }

    @cells[cell] = winner
    if cell == 1 { break }
    winner = min(winner, @cells[cell ^ 1])
    cell /= 2
  }
}

// The first slot that holds the smallest number.
pub fn MinTree.first_smallest(self) -> Int {
  require @size > 0

  claim terminates
  claim if @smallest() < Int.max_value() { 0 <= result < @size and @get(result) == @smallest() }

  smallest = @cells[1]
  var cell = 1
  while cell < @width { cell = 2 * cell + Int(@cells[2 * cell] != smallest) }
  cell - @width
}

// The last slot that holds the smallest number.
pub fn MinTree.last_smallest(self) -> Int {
  require @size > 0

  claim terminates
  claim if @smallest() < Int.max_value() { 0 <= result < @size and @get(result) == @smallest() }

  smallest = @cells[1]
  var cell = 1
  while cell < @width { cell = 2 * cell + Int(@cells[2 * cell + 1] == smallest) }
  cell - @width
}

// The first slot at or after `start` that holds a number below `bound`.
pub fn MinTree.find_below(self, bound: Int, start: Size) -> Int? {
  claim terminates
  claim if result is some(slot) { start <= slot < @size and @get(slot) < bound }
  claim every slot in start..(result else @size) { @get(slot) >= bound }

  if start >= @size { return none }

  // Climb to the first subtree on the right that has one, and then go down to it.
  var cell = @width + start
  if @cells[cell] < bound { return start }
  while cell % 2 == 1 or @cells[cell + 1] >= bound {
    invariant 1 <= cell < 2 * @width and @is_clear(bound, start, leaves_end(@width, cell))
    decreases cell

    proof last_leaves_end_the_row(@width, 1)
    if cell == 1 { return none }
    proof if cell % 2 == 0 {
      neighbors_meet(@width, cell)
      is_least_of_its_leaves(self, cell + 1)
    }

    cell /= 2
  }

  proof neighbors_meet(@width, cell)
  cell += 1
  while cell < @width {
    invariant 1 <= cell < 2 * @width and @cells[cell] < bound
    invariant @is_clear(bound, start, leaves_start(@width, cell))
    decreases 2 * @width - cell

    proof is_least_of_its_leaves(self, 2 * cell)
    proof neighbors_meet(@width, 2 * cell)
    cell = 2 * cell + Int(@cells[2 * cell] >= bound)
  }

  cell - @width
}

// All the slots that hold a number below `bound`. The others aren't visited.
pub fn MinTree.slots_below(self, bound: Int) -> List<Size> {
  claim every slot in result { slot < @size }

  var slots = List<Size>(), start: Size = 0
  if @smallest() >= bound { return slots }
  for _ in 0..@size {
    slot = @find_below(bound, start) else break
    slots.push(slot)
    start = slot + 1
  }

  slots
}

// The proofs are written in terms of these definitions, which are never compiled.

spec fn is_power_of_two(n: Int) -> Bool {
  n == 1 or (n > 1 and n % 2 == 0 and is_power_of_two(n / 2))
}

// The leaves below a cell are those from `leaves_start` up to `leaves_end`.
spec fn leaves_start(width: Int, cell: Int) -> Int {
  decreases max(2 * width - cell, 0)
  claim if 1 <= cell < 2 * width { width <= result < 2 * width }

  if 1 <= cell < width { leaves_start(width, 2 * cell) } else { cell }
}

spec fn leaves_end(width: Int, cell: Int) -> Int {
  decreases max(2 * width - cell, 0)
  claim if 1 <= cell < 2 * width { width < result <= 2 * width }

  if 1 <= cell < width { leaves_end(width, 2 * cell + 1) } else { cell + 1 }
}

// No number is below `bound`, from the slot `start` up to the leaf `end`.
spec fn MinTree.is_clear(self, bound: Int, start: Size, end: Int) -> Bool {
  @width + start <= end <= @cells.size
    and every leaf in @width + start..end { @cells[leaf] >= bound }
}

proof fn is_least_of_its_leaves(tree: MinTree, cell: Int) {
  require 1 <= cell < tree.cells.size
  claim leaves_start(tree.width, cell) < leaves_end(tree.width, cell)
  claim every leaf in leaves_start(tree.width, cell)..leaves_end(tree.width, cell) {
    tree.cells[cell] <= tree.cells[leaf]
  }

  decreases tree.cells.size - cell

  if cell < tree.width {
    is_least_of_its_leaves(tree, 2 * cell)
    is_least_of_its_leaves(tree, 2 * cell + 1)
    neighbors_meet(tree.width, 2 * cell)
  }
}

// Each level of the tree starts at a power of two.
proof fn neighbors_meet(width: Int, cell: Int) {
  require is_power_of_two(width), 1 <= cell < 2 * width, not is_power_of_two(cell + 1)
  claim leaves_end(width, cell) == leaves_start(width, cell + 1)
  decreases 2 * width - cell

  if cell < width { neighbors_meet(width, 2 * cell + 1) }
}

proof fn last_leaves_end_the_row(width: Int, cell: Int) {
  require is_power_of_two(width), 1 <= cell < 2 * width, is_power_of_two(cell + 1)
  claim leaves_end(width, cell) == 2 * width
  decreases 2 * width - cell

  if cell < width {
    last_leaves_end_the_row(width, 2 * cell + 1)
  } else {
    powers_double(width, cell + 1)
  }
}

proof fn powers_double(small: Int, large: Int) {
  require is_power_of_two(small), is_power_of_two(large), small < large
  claim 2 * small <= large
  decreases small

  if small > 1 { powers_double(small / 2, large / 2) }
}
