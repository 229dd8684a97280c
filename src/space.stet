// The words that claims use for cells. None of this is compiled.

// A column, a row and a slice.
pub spec data Cell { x: Int, y: Int, z: Int }

// The cell at a position in slice `z`, whose cells are counted row after row.
pub spec fn cell_at(at: Int, z: Int, width: Int) -> Cell {
  require width > 0

  Cell { x: at % width, y: at / width, z }
}

// `size` cells side by side in one row.
pub spec fn row_from(first: Cell, size: Int) -> [Cell] {
  claim result.size == max(size, 0)
  claim every cell: Cell { result.has(cell) == cell.is_along(first, size) }
  claim every cell: Cell {
    result.count_of(cell) == if cell.is_along(first, size) { 1 } else { 0 }
  }

  if size <= 0 {
    []
  } else {
    row_from(first, size - 1) + [Cell { ..first, x: first.x + size - 1 }]
  }
}

pub spec fn Cell.is_along(self, first: Cell, size: Int) -> Bool {
  first.x <= @x < first.x + size and @y == first.y and @z == first.z
}

// Whether two cells share a face.
pub spec fn touch(a: Cell, b: Cell) -> Bool {
  (a.y == b.y and a.z == b.z and are_neighbors(a.x, b.x))
    or (a.x == b.x and a.z == b.z and are_neighbors(a.y, b.y))
    or (a.x == b.x and a.y == b.y and are_neighbors(a.z, b.z))
}

spec fn are_neighbors(a: Int, b: Int) -> Bool { a == b + 1 or b == a + 1 }

// A way to part all cells in two: those that are inside, and the rest.
pub spec data Cut { inside: List<Cell> }

// The cut parts two of these cells that touch.
pub spec fn Cut.severs(self, cells: [Cell]) -> Bool {
  any a in cells {
    any b in cells { touch(a, b) and @inside.has(a) and not @inside.has(b) }
  }
}

// The cut leaves all of these cells on one side.
pub spec fn Cut.misses(self, cells: [Cell]) -> Bool {
  every a in cells {
    every b in cells { @inside.has(a) == @inside.has(b) }
  }
}

// The cells are in one piece: there's no way to part them without parting two that touch.
pub spec fn are_connected(cells: [Cell]) -> Bool {
  opaque

  every cut: Cut { cut.misses(cells) or cut.severs(cells) }
}

pub proof fn a_row_is_connected(first: Cell, size: Int) {
  claim are_connected(row_from(first, size))

  prove every cut: Cut {
    cut.misses(row_from(first, size)) or cut.severs(row_from(first, size))
  } by {
    a_cut_misses_or_severs_a_row(cut, first, size)
  }
}

proof fn a_cut_misses_or_severs_a_row(cut: Cut, first: Cell, size: Int) {
  decreases max(size, 0)
  claim cut.misses(row_from(first, size)) or cut.severs(row_from(first, size))

  if size > 1 {
    a_cut_misses_or_severs_a_row(cut, first, size - 1)
    previous = Cell { ..first, x: first.x + size - 2 }
    prove row_from(first, size - 1).has(previous) and row_from(first, size).has(previous)
  }
}
