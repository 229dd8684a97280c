// Proves that joining two blocks gives the objects of all their slices.
part of blocks

// What `join` has given to `merge`.
spec data Joint {
  earlier: Block,
  later: Block,
  pieces: List<Region>,
  overlaps: List<Link>,
  links: List<Link>,
}

spec fn Joint.stretch(self, scan: Scan) -> Stretch {
  Stretch { scan, start: @earlier.start, end: @later.end }
}

spec fn Joint.has_pieces(self) -> Bool {
  offset = @earlier.open.size
  @earlier.end == @later.start
    and @pieces.size == offset + @later.open.size
    and every index, piece in @pieces {
      if index < offset {
        is_marked_copy(
          piece,
          @earlier.open[index],
          @later.first.is_missing and @earlier.last.owners.has(index),
        )
      } else {
        is_marked_copy(
          piece,
          @later.open[index - offset],
          @earlier.last.is_missing and @later.first.owners.has(index - offset),
        )
      }
    }
}

spec fn is_marked_copy(piece: Region, region: Region, is_marked: Bool) -> Bool {
  piece.cells == region.cells
    and piece.object.peak == region.object.peak
    and piece.object.mass == region.object.mass
    and piece.object.is_incomplete == (region.object.is_incomplete or is_marked)
}

spec fn Joint.has_links(self) -> Bool {
  runs.are_overlaps(@overlaps, @earlier.last.runs.value, @later.first.runs.value, 0)
    and @links.size == @overlaps.size
    and every index, overlap in @overlaps {
      @earlier.last.owners.get(overlap.from) == @links[index].from
        and @later.first.owners.get(overlap.to) is some(owner)
        and @links[index].to == @earlier.open.size + owner
    }
}

spec fn Joint.describes(self, scan: Scan) -> Bool {
  @has_pieces() and @earlier.describes(scan) and @later.describes(scan)
}

// A face has a run of a region just if the region has a cell in its slice.
proof fn a_face_has_what_reaches_it(
  face: Face,
  stretch: Stretch,
  z: Int,
  open: [Region],
  position: Int,
) {
  require face.shows(stretch.scan, z, open)
    and 0 <= position < open.size
    and stretch.has_piece(open[position])

  claim face.owners.has(position) == any cell in open[position].cells { cell.z == z }

  if open[position].cells.first_where(cell => cell.z == z) is some(cell) {
    scans.a_dense_cell_has_a_position(stretch.scan, cell)
  }

  if face.owners.find_where(owner => owner == position) is some(index) {
    at = face.runs.value[index].start
    prove face.owns(position, at)
  }
}

proof fn a_piece_is_marked_rightly(joint: Joint, scan: Scan, index: Int) {
  require joint.describes(scan) and 0 <= index < joint.pieces.size

  claim joint.stretch(scan).has_piece(joint.pieces[index])

  Joint { earlier, later, pieces, .. } = joint
  if index < earlier.open.size {
    a_face_has_what_reaches_it(
      earlier.last,
      earlier.stretch(scan),
      earlier.end - 1,
      earlier.open,
      index,
    )
  } else {
    position = index - earlier.open.size
    a_face_has_what_reaches_it(later.first, later.stretch(scan), later.start, later.open, position)
  }
}

proof fn cells_face_each_other(scan: Scan, at: Int, z: Int) {
  claim scan.cell(at, z + 1) == Cell { ..scan.cell(at, z), z: z + 1 }
}

proof fn a_run_is_in_its_region(
  face: Face,
  scan: Scan,
  z: Int,
  open: [Region],
  index: Int,
  at: Int,
) {
  require face.shows(scan, z, open) and face.runs.value.get(index) is some(run) and run.covers(at)

  claim face.owners.get(index) is some(owner)
    and owner < open.size
    and open[owner].cells.has(scan.cell(at, z))
}

proof fn links_across_a_joint_touch(joint: Joint, scan: Scan) {
  require joint.describes(scan) and joint.has_links()

  claim merging.links_touch(joint.pieces, joint.links)

  Joint { earlier, later, pieces, overlaps, links } = joint
  prove every index, link in links {
    link.from < pieces.size and link.to < pieces.size and any a in pieces[link.from].cells {
      any b in pieces[link.to].cells { touch(a, b) }
    }
  } by {
    overlap = overlaps[index]
    z = earlier.end - 1
    at = max(earlier.last.runs.value[overlap.from].start, later.first.runs.value[overlap.to].start)
    a_run_is_in_its_region(earlier.last, scan, z, earlier.open, overlap.from, at)
    a_run_is_in_its_region(later.first, scan, z + 1, later.open, overlap.to, at)
  }
}

proof fn a_dense_cell_has_an_owner(face: Face, scan: Scan, z: Int, open: [Region], at: Size) {
  require face.shows(scan, z, open) and scan.is_dense(scan.cell(at, z))

  claim any position, region in open {
    face.owns(position, at) and region.cells.has(scan.cell(at, z))
  }

  if face.runs.value.find_where(run => run.covers(at)) is some(index) {
    prove face.owns(face.owners[index], at)
  }
}

proof fn a_cell_is_owned(face: Face, scan: Scan, z: Int, open: [Region], position: Int, at: Size) {
  require face.shows(scan, z, open)
    and open.get(position) is some(region)
    and region.cells.has(scan.cell(at, z))

  claim face.owns(position, at)
}

// A dense cell that touches a piece is in it already, unless it's across the joint.
proof fn a_neighbor_is_linked(joint: Joint, scan: Scan, index: Int, cell: Cell, next: Cell) {
  require joint.describes(scan) and joint.has_links()
  require 0 <= index < joint.pieces.size and joint.pieces[index].cells.has(cell)
  require touch(cell, next) and joint.stretch(scan).is_dense(next)

  claim merging.is_linked(joint.pieces, joint.links, index, next)

  Joint { earlier, later, pieces, links, .. } = joint
  offset = earlier.open.size
  z = earlier.end - 1
  at = scan.position_of(next)
  scans.a_dense_cell_has_a_position(scan, next)
  cells_face_each_other(scan, at, z)
  if index < offset {
    prove earlier.stretch(scan).is_dense(cell)

    if next.z > z {
      a_cell_is_owned(earlier.last, scan, z, earlier.open, index, at)
      a_dense_cell_has_an_owner(later.first, scan, z + 1, later.open, at)
    }
  } else {
    prove later.stretch(scan).is_dense(cell)

    if next.z <= z {
      a_cell_is_owned(later.first, scan, z + 1, later.open, index - offset, at)
      a_dense_cell_has_an_owner(earlier.last, scan, z, earlier.open, at)
    }
  }
}

// The face that `renumbered` returns.
spec fn Face.is_renumbering(self, was: Face, positions: [Size]) -> Bool {
  @runs == was.runs
    and @is_missing == was.is_missing
    and @owners.size == was.owners.size
    and every index, owner in was.owners { positions.get(owner) == @owners[index] }
}

// A face still shows its slice, if each region's cells in that slice have gone where it was told.
proof fn a_renumbered_face_shows(
  face: Face,
  was: Face,
  positions: [Size],
  scan: Scan,
  z: Int,
  open: [Region],
  was_open: [Region],
) {
  require was.shows(scan, z, was_open)
    and face.is_renumbering(was, positions)
    and positions.size == was_open.size
  require every owner in was.owners {
    owner < was_open.size
      and positions[owner] < open.size
      and every cell in was_open[owner].cells { open[positions[owner]].cells.has(cell) }
  }

  require every position, region in open {
    every cell in region.cells {
      if cell.z == z {
        any index, moved in positions { moved == position and was_open[index].cells.has(cell) }
      }
    }
  }

  claim face.shows(scan, z, open)

  prove every position, region in open {
    every at: Size {
      region.cells.has(scan.cell(at, z)) == face.owns(position, at)
    }
  }
}

// What `join` has made before it takes out the objects that have ended.
spec fn Joint.is_merged(self, merged: Merged, whole: Block) -> Bool {
  merged.has_cells_of(@pieces)
    and merged.keeps_densities_of(@pieces)
    and merged.follows(@links)
    and merged.owners.size == @pieces.size
    and @earlier.open.size <= @pieces.size
    and whole.start == @earlier.start
    and whole.end == @later.end
    and whole.open == merged.regions
    and whole.first.is_renumbering(@earlier.first, merged.owners[..@earlier.open.size])
    and whole.last.is_renumbering(@later.last, merged.owners[@earlier.open.size..])
}

proof fn the_outer_faces_still_show(joint: Joint, scan: Scan, merged: Merged, whole: Block) {
  require joint.describes(scan) and joint.is_merged(merged, whole)

  claim whole.first.shows(scan, whole.start, whole.open)
    and whole.last.shows(scan, whole.end - 1, whole.open)

  Joint { earlier, later, pieces, .. } = joint
  offset = earlier.open.size
  unfold merged.has_cells_of(pieces)
  prove every index, piece in pieces {
    every cell in piece.cells { (index < offset) == (cell.z < earlier.end) }
  }

  a_renumbered_face_shows(
    whole.first,
    earlier.first,
    merged.owners[..offset],
    scan,
    whole.start,
    whole.open,
    earlier.open,
  )
  a_renumbered_face_shows(
    whole.last,
    later.last,
    merged.owners[offset..],
    scan,
    whole.end - 1,
    whole.open,
    later.open,
  )
}

proof fn a_join_has_these_objects(joint: Joint, scan: Scan, merged: Merged, whole: Block) {
  require joint.describes(scan) and joint.has_links() and joint.is_merged(merged, whole)

  claim whole.describes(scan)

  Joint { pieces, links, .. } = joint
  stretch = joint.stretch(scan)
  prove every index, piece in pieces { stretch.has_piece(piece) } by {
    a_piece_is_marked_rightly(joint, scan, index)
  }

  links_across_a_joint_touch(joint, scan)
  prove every index, piece in pieces {
    every cell in piece.cells {
      every next: Cell {
        if touch(cell, next) and stretch.is_dense(next) {
          merging.is_linked(pieces, links, index, next)
        }
      }
    }
  } by {
    a_neighbor_is_linked(joint, scan, index, cell, next)
  }

  merging.gives_objects(stretch, pieces, links, merged)
  the_outer_faces_still_show(joint, scan, merged, whole)
}

// The box of a region of the block says whether a face has it.
proof fn a_box_says_what_it_reaches(block: Block, scan: Scan, position: Int) {
  require block.describes(scan) and 0 <= position < block.open.size

  spec region = block.open[position]
  claim block.start <= region.object.z.low <= region.object.z.high < block.end
  claim block.first.owners.has(position) == (region.object.z.low == block.start)
  claim block.last.owners.has(position) == (region.object.z.high == block.end - 1)

  a_face_has_what_reaches_it(block.first, block.stretch(scan), block.start, block.open, position)
  a_face_has_what_reaches_it(block.last, block.stretch(scan), block.end - 1, block.open, position)
}

// An object that reaches neither end of its stretch has nothing to touch outside it.
proof fn an_inner_object_has_ended(stretch: Stretch, region: Region) {
  require stretch.has_object(region)
  require stretch.start < region.object.z.low and region.object.z.high < stretch.end - 1

  claim stretch.scan.has_object(region)
}

spec fn Block.reaches_a_face(self, position: Int) -> Bool {
  @first.owners.has(position) or @last.owners.has(position)
}

// What `without_ended` makes of a block.
spec fn Block.is_trimmed_from(self, was: Block, positions: [Size]) -> Bool {
  @start == was.start
    and @end == was.end
    and positions.size == was.open.size
    and @first.is_renumbering(was.first, positions)
    and @last.is_renumbering(was.last, positions)
    and (every index, region in was.open {
      if was.reaches_a_face(index) { @open.get(positions[index]) == region }
    })
    and every position in 0..@open.size {
      any index, moved in positions { moved == position and was.reaches_a_face(index) }
    }
}

proof fn trimming_keeps_the_rest(block: Block, was: Block, positions: [Size], scan: Scan) {
  require was.describes(scan) and block.is_trimmed_from(was, positions)

  claim block.is_right_for(scan)

  a_renumbered_face_shows(block.first, was.first, positions, scan, was.start, block.open, was.open)
  a_renumbered_face_shows(block.last, was.last, positions, scan, was.end - 1, block.open, was.open)
  prove every index, region in was.open {
    was.reaches_a_face(index) == was.is_reached_by(region)
  } by {
    a_box_says_what_it_reaches(was, scan, index)
  }
}

proof fn trimming_ends_whole_objects(block: Block, scan: Scan) {
  require block.describes(scan)

  claim every index, region in block.open {
    block.reaches_a_face(index) or (scan.has_object(region) and not block.is_reached_by(region))
  } by {
    a_box_says_what_it_reaches(block, scan, index)
    if not block.reaches_a_face(index) { an_inner_object_has_ended(block.stretch(scan), region) }
  }
}

// Each piece reached a face of its own block. So what doesn't reach the first face of the whole
// got at least as far as the joint.
proof fn a_merged_region_reached_a_face(joint: Joint, scan: Scan, merged: Merged, whole: Block) {
  require joint.has_pieces() and joint.is_merged(merged, whole)
  require joint.earlier.is_right_for(scan) and joint.later.is_right_for(scan)

  claim every region in whole.open {
    region.object.z.low <= whole.start or region.object.z.high >= joint.earlier.end - 1
  }

  Joint { earlier, later, pieces, .. } = joint
  prove every index, piece in pieces {
    any cell in piece.cells { cell.z <= whole.start or cell.z >= earlier.end - 1 }
  } by {
    if index >= earlier.open.size {
      a_box_says_what_it_reaches(later, scan, index - earlier.open.size)
    }
  }

  prove every position, region in whole.open {
    region.object.z.low <= whole.start or region.object.z.high >= earlier.end - 1
  } by {
    prove any index, owner in merged.owners { owner == position }
  }
}
