// The words that claims use for cells. None of this is compiled.

// A column, a row and a slice.
pub spec data Cell { x: Int, y: Int, z: Int }

// The cell at a position in slice `z`, whose cells are counted row after row.
pub spec fn cell_at(at: Int, z: Int, width: Int) -> Cell {
  require width > 0

  Cell { x: at % width, y: at / width, z }
}

// `size` cells side by side in one row.
pub spec fn row_from(first: Cell, size: Int) -> [Cell] {
  claim result.size == max(size, 0)
  claim every cell: Cell { result.has(cell) == cell.is_along(first, size) }
  claim every cell: Cell {
    result.count_of(cell) == if cell.is_along(first, size) { 1 } else { 0 }
  }

  if size <= 0 {
    []
  } else {
    row_from(first, size - 1) + [Cell { ..first, x: first.x + size - 1 }]
  }
}

pub spec fn Cell.is_along(self, first: Cell, size: Int) -> Bool {
  first.x <= @x < first.x + size and @y == first.y and @z == first.z
}
