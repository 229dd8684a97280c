// Proves that merging the pieces that touch gives objects, both within a slice and in a join.
import ../objects { Link, Marks, Merged, Region, is_divide }
import ../scans { Stretch }
import ../space { Cell, Cut, are_connected, touch }

// Each link is between two pieces that touch.
pub spec fn links_touch(pieces: [Region], links: [Link]) -> Bool {
  opaque

  every link in links {
    link.from < pieces.size and link.to < pieces.size and any a in pieces[link.from].cells {
      any b in pieces[link.to].cells { touch(a, b) }
    }
  }
}

// The cell is in the piece at `index`, or in one that's linked to that.
pub spec fn is_linked(pieces: [Region], links: [Link], index: Int, cell: Cell) -> Bool {
  any other, piece in pieces {
    piece.cells.has(cell)
      and (other == index or any link in links {
        (link.from == index and link.to == other) or (link.from == other and link.to == index)
      })
  }
}

// Each dense cell that touches a piece is in that piece, or in one that's linked to it.
pub spec fn links_suffice(stretch: Stretch, pieces: [Region], links: [Link]) -> Bool {
  opaque

  every index, piece in pieces {
    every cell in piece.cells {
      every next: Cell {
        if touch(cell, next) and stretch.is_dense(next) { is_linked(pieces, links, index, next) }
      }
    }
  }
}

pub proof fn gives_objects(stretch: Stretch, pieces: [Region], links: [Link], merged: Merged) {
  require merged.has_cells_of(pieces) and merged.follows(links)
  require merged.keeps_densities_of(pieces)
  require every piece in pieces { stretch.has_piece(piece) }
  require links_touch(pieces, links) and links_suffice(stretch, pieces, links)

  claim every region in merged.regions { stretch.has_object(region) }

  prove every position, region in merged.regions { stretch.has_object(region) } by {
    gives_a_piece(stretch, pieces, links, merged, position)
    leaves_nothing_out(stretch, pieces, links, merged, position)
  }
}

proof fn leaves_nothing_out(
  stretch: Stretch,
  pieces: [Region],
  links: [Link],
  merged: Merged,
  position: Int,
) {
  require merged.has_cells_of(pieces)
    and merged.follows(links)
    and 0 <= position < merged.regions.size
  require links_suffice(stretch, pieces, links)

  claim stretch.surrounds(merged.regions[position])

  unfold merged.has_cells_of(pieces)
}

proof fn gives_a_piece(
  stretch: Stretch,
  pieces: [Region],
  links: [Link],
  merged: Merged,
  position: Int,
) {
  require merged.has_cells_of(pieces)
    and merged.follows(links)
    and 0 <= position < merged.regions.size
  require every piece in pieces { stretch.has_piece(piece) }
  require links_touch(pieces, links) and merged.keeps_densities_of(pieces)

  claim stretch.has_piece(merged.regions[position])

  cells = merged.regions[position].cells
  prove every cut: Cut { cut.misses(cells) or cut.severs(cells) } by {
    if not cut.severs(cells) { stays_on_one_side(cut, pieces, links, merged, position) }
  }

  prove every cell in cells { stretch.is_dense(cell) }
  prove merged.regions[position].object.is_incomplete
    == any cell in cells { stretch.is_beside_unknown(cell.z) }
}

// A cut that doesn't sever a merged region misses each of its pieces. The pieces that it has inside
// are then linked to no others, so they're all of the region's pieces, or none.
proof fn stays_on_one_side(
  cut: Cut,
  pieces: [Region],
  links: [Link],
  merged: Merged,
  position: Int,
) {
  require merged.has_cells_of(pieces)
    and merged.follows(links)
    and 0 <= position < merged.regions.size
  require every piece in pieces { are_connected(piece.cells) }
  require links_touch(pieces, links) and not cut.severs(merged.regions[position].cells)

  claim cut.misses(merged.regions[position].cells)

  prove merged.owners.size == pieces.size
  prove every index, piece in pieces {
    if merged.owners[index] == position { cut.misses(piece.cells) }
  } by {
    prove every cell in piece.cells { merged.regions[position].cells.has(cell) }
    prove not cut.severs(piece.cells)
  }

  marks = Marks {
    of: range_list(0, pieces.size).map(index => {
      merged.owners[index] == position and pieces[index].cells.any(cell => cut.inside.has(cell))
    }),
  }

  prove every index, piece in pieces {
    every cell in piece.cells {
      marks.of[index] == (merged.owners[index] == position and cut.inside.has(cell))
    }
  }

  prove every link in links { marks.of[link.from] == marks.of[link.to] } by {
    prove every a in pieces[link.from].cells {
      every b in pieces[link.to].cells {
        if touch(a, b) { marks.of[link.from] == marks.of[link.to] }
      }
    } by {
      if merged.owners[link.from] == position {
        prove merged.regions[position].cells.has(a) and merged.regions[position].cells.has(b)
      }
    }
  }

  prove every a in 0..pieces.size {
    every b in 0..pieces.size {
      if merged.owners[a] == merged.owners[b] { marks.of[a] == marks.of[b] }
    }
  }
}
