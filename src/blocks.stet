// A block is a stretch of consecutive slices, of which only what can still matter is kept: its two
// outer faces, and the objects that reach them. A slice, a slab and the whole scan so far are all
// blocks, and the one `join` puts any two together. So a slab's boundary is no special case.
part proofs/join, proofs/slice

import ./objects { Link, Merged, Object, Region, Span, count_in, total_volume }
import ./proofs/merging
import ./runs { Run }
import ./scans { Scan, Stretch }
import ./space { Cell, cell_at, row_from, touch }

// A cross section's densities, row after row.
pub type Slice = scanned(List<u8>) | missing

pub spec fn Slice.dense_count(self, threshold: u8) -> Int {
  if self is :scanned(cells) { cells.count(cell => cell >= threshold) } else { 0 }
}

// `owners` has, for each run, the position of its object in the block's `open`.
type Face {
  runs: Frozen<List<Run>> = Frozen.of([]),
  owners: List<Size> = [],
  is_missing: Bool = false,
}
  claim runs.are_in_order(@runs.value)

// It has the slices from `start` up to `end`.
pub type Block {
  pub readonly start: Int,
  pub readonly end: Int,
  first: Face,
  last: Face,
  open: List<Region>,
}
  claim @start < @end

pub spec fn Block.stretch(self, scan: Scan) -> Stretch {
  Stretch { scan, start: @start, end: @end }
}

// The block describes its slices, and keeps nothing that has ended.
pub spec fn Block.is_right_for(self, scan: Scan) -> Bool {
  @describes(scan) and every region in @open { @is_reached_by(region) }
}

spec fn Block.is_reached_by(self, region: Region) -> Bool {
  region.object.z.low <= @start or region.object.z.high >= @end - 1
}

// Each open region is an object of the block's slices, and its faces say where those reach them.
spec fn Block.describes(self, scan: Scan) -> Bool {
  (every region in @open { @stretch(scan).has_object(region) })
    and @first.shows(scan, @start, @open)
    and @last.shows(scan, @end - 1, @open)
}

// The face has the dense cells of slice `z`, and knows which of the regions each one is in.
spec fn Face.shows(self, scan: Scan, z: Int, open: [Region]) -> Bool {
  opaque

  @is_missing == scan.is_unknown(z)
    and @owners.size == @runs.value.size
    and (every owner in @owners { owner < open.size })
    and (every at: Size {
      if scan.is_dense(scan.cell(at, z)) {
        any run in @runs.value { run.covers(at) }
      }
    })
    and every position, region in open {
      every at: Size { region.cells.has(scan.cell(at, z)) == @owns(position, at) }
    }
}

spec fn Face.owns(self, position: Int, at: Int) -> Bool {
  any index, owner in @owners {
    owner == position and @runs.value.get(index) is some(run) and run.covers(at)
  }
}

// How many times the cell is counted in the objects that haven't ended.
pub spec fn Block.count_of(self, cell: Cell) -> Int { count_in(@open, cell) }

// How many cells are in the objects that haven't ended.
pub spec fn Block.open_volume(self) -> Int { total_volume(@open) }

// Nothing reaches the block's first face.
pub spec fn Block.starts_empty(self) -> Bool { @first.owners.is_empty() }

// Nothing reaches the block's last face.
pub spec fn Block.ends_empty(self) -> Bool { @last.owners.is_empty() }

// A block that starts before the core keeps no cell of an object that ends before its last slice.
pub proof fn an_ended_object_is_not_open(block: Block, scan: Scan, whole: Region, cell: Cell) {
  require block.is_right_for(scan) and block.start < 0
  require scan.has_object(whole) and whole.object.z.high + 1 < block.end and whole.cells.has(cell)

  claim block.count_of(cell) == 0

  prove every piece in block.open { not piece.cells.has(cell) } by {
    scans.a_piece_is_inside_its_object(block.stretch(scan), piece, whole, cell)
  }
}

// Returns a slice with nothing dense in it, such as lies beyond each end of the core.
pub fn Block.empty(z: Int) -> Block {
  claim every scan: Scan {
    if z < 0 or (z >= scan.slices.size and not scan.is_cut_off) { result.is_right_for(scan) }
  }

  Block { start: z, end: z + 1, first: Face {}, last: Face {}, open: [] }
}

// Returns a slice of which nothing is known.
pub fn Block.unknown(z: Int) -> Block {
  claim every scan: Scan {
    if scan.is_unknown(z) { result.is_right_for(scan) }
  }

  face = Face { is_missing: true }
  Block { start: z, end: z + 1, first: face, last: face, open: [] }
}

// Labels the slice whose number is `z`.
pub fn Block.of_slice(slice: Slice, z: Size, width: Size, threshold: u8) -> Block {
  require width > 0

  claim result.open_volume() == slice.dense_count(threshold)
  claim result.start == z and result.end == z + 1
  claim every scan: Scan {
    if scan.has_slice(z, slice, width, threshold) {
      result.is_right_for(scan)
        and every cell: Cell { result.count_of(cell) == result.stretch(scan).count_of(cell) }
    }
  }

  :scanned(cells) = slice else return Block.unknown(z)
  dense = runs.find_dense(cells, width, threshold)
  pieces = dense.map(run => piece_of(run, cells, z, width))
  links = runs.overlaps(dense, dense, width)
  merged = objects.merge(pieces, links)
  spec whole = merged
  face = Face { runs: Frozen.of(dense), owners: merged.owners }
  prove every scan: Scan {
    if scan.has_slice(z, slice, width, threshold) {
      are_pieces_of(scan, z, face.runs.value, pieces)
    }
  }

  proof a_slice_is_labeled(z, face, pieces, links, whole, width)
  Block { start: z, end: z + 1, first: face, last: face, open: merged.regions }
}

fn piece_of(run: Run, cells: [u8], z: Size, width: Size) -> Region {
  require width > 0
  proved require run.start < run.end <= run.start - run.start % width + width

  claim result.cells == cells_of(run, z, width)
  claim result.object.volume == run.end - run.start and not result.object.is_incomplete
  claim result.object.x.low == run.start % width and result.object.x.high == (run.end - 1) % width
  claim result.object.y.low == run.start / width and result.object.y.high == (run.end - 1) / width
  claim result.object.z.low == z and result.object.z.high == z
  claim every scan: Scan {
    if scan.has_cells(z, cells, width) { scan.has_densities_of(result) }
  }

  row = run.start / width
  densities = cells[run.start..run.end]
  object = Object {
    volume: run.end - run.start,
    x: Span { low: run.start - row * width, high: run.end - 1 - row * width },
    y: Span { low: row, high: row },
    z: Span { low: z, high: z },
    peak: densities.max() else panic("a run isn't empty"),
    mass: densities.sum(),
  }

  piece = Region(object, proof_only(cells_of(run, z, width)))
  prove every scan: Scan {
    if scan.has_cells(z, cells, width) { scan.has_densities_of(piece) }
  } by {
    a_row_has_these_densities(scan, cell_at(run.start, z, width), run.end - run.start, cells)
  }

  piece
}

spec fn cells_of(run: Run, z: Int, width: Int) -> [Cell] {
  require width > 0

  row_from(cell_at(run.start, z, width), run.end - run.start)
}

// Joins a block to the one that follows it. The objects that reach neither face of the result can't
// grow any more, and are added to `ended`.
pub fn join(earlier: Block, later: Block, edit ended: List<Region>) -> Block {
  require earlier.end == later.start

  claim result.start == earlier.start and result.end == later.end
  claim result.open_volume() + total_volume(ended)
    == earlier.open_volume() + later.open_volume() + total_volume(old ended)
  claim result.starts_empty() == earlier.starts_empty()
  claim if earlier.starts_empty() and later.ends_empty() { result.open.is_empty() }
  claim every cell: Cell {
    result.count_of(cell) + count_in(ended, cell)
      == earlier.count_of(cell) + later.count_of(cell) + count_in(old ended, cell)
  }

  // What it ends are objects of the whole scan, whatever comes before or after these two blocks.
  // And each has just ended: the slice after its last one is in `later`.
  claim every scan: Scan {
    if earlier.is_right_for(scan) and later.is_right_for(scan) {
      result.is_right_for(scan) and every region in ended {
        (old ended).has(region)
          or (scan.has_object(region) and later.start <= region.object.z.high + 1 < later.end)
      }
    }
  }

  offset = earlier.open.size
  pieces =
    facing(earlier.open, earlier.last, later.first) + facing(later.open, later.first, earlier.last)
  overlaps = runs.overlaps(earlier.last.runs.value, later.first.runs.value, 0)
  links = overlaps.map(link => {
    Link { from: earlier.last.owners[link.from], to: offset + later.first.owners[link.to] }
  })

  merged = objects.merge(pieces, links)
  spec regrouped = merged
  first = earlier.first.renumbered(merged.owners[..offset])
  last = later.last.renumbered(merged.owners[offset..])
  whole = Block { start: earlier.start, end: later.end, first, last, open: merged.regions }
  spec joint = Joint { earlier, later, pieces, overlaps, links }
  prove every scan: Scan {
    if earlier.describes(scan) and later.describes(scan) { whole.describes(scan) }
  } by {
    a_join_has_these_objects(joint, scan, regrouped, whole)
  }

  prove every scan: Scan {
    if earlier.is_right_for(scan) and later.is_right_for(scan) {
      every region in whole.open {
        region.object.z.low <= whole.start or region.object.z.high >= earlier.end - 1
      }
    }
  } by {
    a_merged_region_reached_a_face(joint, scan, regrouped, whole)
  }

  without_ended(whole, edit ended)
}

// Returns the objects, with those that reach `face` marked incomplete if its neighbor is missing.
fn facing(open: [Region], face: Face, neighbor: Face) -> List<Region> {
  claim result.size == open.size and total_volume(result) == total_volume(open)
  claim every cell: Cell { count_in(result, cell) == count_in(open, cell) }
  claim every index, region in open { result[index].cells == region.cells }
  claim every index, region in open {
    is_beside_missing = neighbor.is_missing and face.owners.has(index)
    result[index].object
      == Object { ..region.object, is_incomplete: region.object.is_incomplete or is_beside_missing }
  }

  var pieces = copy open
  if neighbor.is_missing {
    for owner in face.owners { pieces[owner] = pieces[owner].marked_incomplete() }
  }

  pieces
}

fn Face.renumbered(self, positions: [Size]) -> Face {
  claim result.is_renumbering(self, positions)

  Face { ..self, owners: @owners.map(owner => positions[owner]) }
}

// Moves the objects that reach neither of the block's faces to `ended`.
fn without_ended(block: Block, edit ended: List<Region>) -> Block {
  claim result.open_volume() + total_volume(ended) == block.open_volume() + total_volume(old ended)
  claim result.starts_empty() == block.starts_empty()
  claim if block.starts_empty() and block.ends_empty() { result.open.is_empty() }
  claim result.start == block.start and result.end == block.end
  claim every cell: Cell {
    result.count_of(cell) + count_in(ended, cell)
      == block.count_of(cell) + count_in(old ended, cell)
  }

  // An object that could still grow is never ended, and the faces still show where it is.
  claim every scan: Scan {
    if block.describes(scan) {
      result.is_right_for(scan) and every region in ended {
        (old ended).has(region)
          or (block.open.has(region)
            and scan.has_object(region)
            and not block.is_reached_by(region))
      }
    }
  }

  var is_open = List.filled(block.open.size, false)
  mark(edit is_open, block.first.owners)
  mark(edit is_open, block.last.owners)

  var open = List<Region>(), positions = List<Size>()
  for index, region in block.open {
    invariant total_volume(open) + total_volume(ended)
      == total_volume(block.open[..index]) + total_volume(old ended)
    invariant every cell: Cell {
      count_in(open, cell) + count_in(ended, cell)
        == count_in(block.open[..index], cell) + count_in(old ended, cell)
    }

    invariant every each in ended {
      (old ended).has(each) or any k in 0..index { not is_open[k] and block.open[k] == each }
    }

    positions.push(open.size)  // No face looks up the position of one that has ended.
    if is_open[index] { open.push(region) } else { ended.push(region) }
  }

  first = block.first.renumbered(positions)
  last = block.last.renumbered(positions)
  trimmed = Block { start: block.start, end: block.end, first, last, open }
  prove every scan: Scan {
    if block.describes(scan) {
      trimmed.is_right_for(scan) and every index, region in block.open {
        block.reaches_a_face(index) or (scan.has_object(region) and not block.is_reached_by(region))
      }
    }
  } by {
    trimming_keeps_the_rest(trimmed, block, positions, scan)
    trimming_ends_whole_objects(block, scan)
  }

  trimmed
}

fn mark(edit marks: [Bool], positions: [Size]) {
  claim every position in positions { position < marks.size and marks[position] }
  claim every k in 0..marks.size { marks[k] == ((old marks)[k] or positions.has(k)) }

  for position in positions { marks[position] = true }
}
