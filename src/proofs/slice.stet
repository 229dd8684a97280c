// Proves that labeling one slice gives its objects.
part of blocks

// What `find_dense` and `piece_of` make of slice `z`.
spec fn are_pieces_of(scan: Scan, z: Int, dense: [Run], pieces: [Region]) -> Bool {
  scan.slices.get(z) is some(:scanned(cells))
    and runs.are_in_order(dense)
    and (every run in dense { run.is_whole(cells, scan.width, scan.threshold) })
    and (every run in dense {
      every at in run.start..run.end { cells[at] >= scan.threshold }
    })
    and (every at, cell in cells {
      cell < scan.threshold or any run in dense { run.covers(at) }
    })
    and pieces.size == dense.size
    and (every piece in pieces { scan.has_densities_of(piece) })
    and every index, run in dense {
      pieces[index].cells == cells_of(run, z, scan.width) and not pieces[index].object.is_incomplete
    }
}

// A row of cells has the densities that are side by side in its slice.
proof fn a_row_has_these_densities(scan: Scan, first: Cell, size: Int, cells: [u8]) {
  spec start = scan.position_of(first)

  require scan.slices.get(first.z) is some(:scanned(scanned)) and scanned == cells
  require 0 <= start <= start + size <= cells.size
  decreases size

  claim row_from(first, size).sum(cell => scan.density(cell)) == cells[start..start + size].sum()
  claim every index, cell in row_from(first, size) { scan.density(cell) == cells[start + index] }

  if size > 0 { a_row_has_these_densities(scan, first, size - 1, cells) }
}

// The same by cells, with no division left in it.
spec fn cover_slice(scan: Scan, z: Int, dense: [Run], pieces: [Region]) -> Bool {
  pieces.size == dense.size
    and (every index, run in dense {
      every cell: Cell {
        pieces[index].cells.has(cell) == is_in_run(scan, z, run, cell)
      }
    })
    and every cell: Cell {
      (cell.z == z and scan.is_dense(cell)) == any run in dense { is_in_run(scan, z, run, cell) }
    }
}

spec fn is_in_run(scan: Scan, z: Int, run: Run, cell: Cell) -> Bool {
  cell.z == z and 0 <= cell.x < scan.width and run.covers(scan.position_of(cell))
}

proof fn pieces_cover_the_slice(scan: Scan, z: Int, dense: [Run], pieces: [Region]) {
  require are_pieces_of(scan, z, dense, pieces)

  claim cover_slice(scan, z, dense, pieces)
}

proof fn touching_pieces_are_linked(
  scan: Scan,
  z: Int,
  dense: [Run],
  pieces: [Region],
  links: [Link],
  index: Int,
  cell: Cell,
  next: Cell,
) {
  require cover_slice(scan, z, dense, pieces) and runs.are_overlaps(links, dense, dense, scan.width)
  require 0 <= index < dense.size and is_in_run(scan, z, dense[index], cell)
  require touch(cell, next) and next.z == z and scan.is_dense(next) and next.y != cell.y

  claim merging.is_linked(pieces, links, index, next)
}

proof fn a_position_has_a_cell(scan: Scan, at: Int, z: Int) {
  require at >= 0

  claim 0 <= scan.cell(at, z).x < scan.width and scan.position_of(scan.cell(at, z)) == at
}

proof fn linked_pieces_touch(scan: Scan, z: Int, dense: [Run], pieces: [Region], links: [Link]) {
  require cover_slice(scan, z, dense, pieces) and runs.are_overlaps(links, dense, dense, scan.width)

  claim merging.links_touch(pieces, links)

  prove every link in links {
    any a in pieces[link.from].cells {
      any b in pieces[link.to].cells { touch(a, b) }
    }
  } by {
    at = max(dense[link.from].start, dense[link.to].start - scan.width)
    a_position_has_a_cell(scan, at, z)
    above = scan.cell(at, z)
    below = Cell { ..above, y: above.y + 1 }
    prove scan.position_of(below) == at + scan.width
    prove is_in_run(scan, z, dense[link.from], above) and is_in_run(scan, z, dense[link.to], below)
    prove pieces[link.from].cells.has(above)
      and pieces[link.to].cells.has(below)
      and touch(above, below)
  }
}

proof fn a_slice_has_these_objects(
  scan: Scan,
  z: Int,
  dense: [Run],
  pieces: [Region],
  links: [Link],
  merged: Merged,
) {
  require are_pieces_of(scan, z, dense, pieces)
    and runs.are_overlaps(links, dense, dense, scan.width)
  require merged.has_cells_of(pieces) and merged.follows(links)
  require merged.keeps_densities_of(pieces)

  spec stretch = Stretch { scan, start: z, end: z + 1 }
  claim every region in merged.regions { stretch.has_object(region) }

  linked_pieces_touch(scan, z, dense, pieces, links)
  prove every index, piece in pieces { stretch.has_piece(piece) } by {
    space.a_row_is_connected(
      cell_at(dense[index].start, z, scan.width),
      dense[index].end - dense[index].start,
    )
  }

  prove every index, piece in pieces {
    every cell in piece.cells {
      every next: Cell {
        if touch(cell, next) and stretch.is_dense(next) {
          merging.is_linked(pieces, links, index, next)
        }
      }
    }
  } by {
    prove is_in_run(scan, z, dense[index], cell)

    // A neighbor in the same row is in the same run, since runs are as long as they can be.
    if next.y != cell.y {
      touching_pieces_are_linked(scan, z, dense, pieces, links, index, cell, next)
    }
  }

  merging.gives_objects(stretch, pieces, links, merged)
}

proof fn a_slice_counts_each_cell_once(scan: Scan, z: Int, dense: [Run], pieces: [Region]) {
  require are_pieces_of(scan, z, dense, pieces)

  claim every cell: Cell {
    count_in(pieces, cell) == Stretch { scan, start: z, end: z + 1 }.count_of(cell)
  }

  pieces_cover_the_slice(scan, z, dense, pieces)
}

proof fn a_face_shows_its_slice(scan: Scan, z: Int, face: Face, pieces: [Region], merged: Merged) {
  require cover_slice(scan, z, face.runs.value, pieces) and merged.has_cells_of(pieces)
  require face.owners == merged.owners and not face.is_missing and not scan.is_unknown(z)

  claim face.shows(scan, z, merged.regions)
}

spec fn is_labeled(scan: Scan, z: Int, face: Face, regions: [Region]) -> Bool {
  stretch = Stretch { scan, start: z, end: z + 1 }
  (every region in regions { stretch.has_object(region) })
    and face.shows(scan, z, regions)
    and every cell: Cell { count_in(regions, cell) == stretch.count_of(cell) }
}

proof fn a_slice_is_labeled(
  z: Int,
  face: Face,
  pieces: [Region],
  links: [Link],
  merged: Merged,
  width: Int,
) {
  spec dense = face.runs.value

  require runs.are_overlaps(links, dense, dense, width)
  require merged.has_cells_of(pieces) and merged.follows(links)
  require merged.keeps_densities_of(pieces)
  require every cell: Cell { count_in(merged.regions, cell) == count_in(pieces, cell) }
  require face.owners == merged.owners and not face.is_missing

  claim every scan: Scan {
    if scan.width == width and are_pieces_of(scan, z, dense, pieces) {
      is_labeled(scan, z, face, merged.regions)
    }
  } by {
    a_slice_has_these_objects(scan, z, dense, pieces, links, merged)
    a_slice_counts_each_cell_once(scan, z, dense, pieces)
    a_face_shows_its_slice(scan, z, face, pieces, merged)
  }
}
