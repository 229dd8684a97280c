// What the right objects are, in terms of cells alone. None of this is compiled, and it calls none
// of the code that it judges.
import ./blocks { Slice }
import ./objects { Object, Region, count_in }
import ./space { Cell, Cut, are_connected, cell_at, touch }

// All that was scanned. It's cut off if the worker drained before the core's end, or stopped.
pub spec data Scan { width: Int, threshold: u8, slices: List<Slice>, is_cut_off: Bool }
  where width > 0

// What's used of the scan, if it's stopped after `end` slices.
pub spec fn Scan.cut_to(self, end: Int) -> Scan {
  Scan { ..self, slices: @slices.first_items(end), is_cut_off: true }
}

pub spec fn Scan.is_dense(self, cell: Cell) -> Bool {
  opaque

  0 <= cell.x < @width
    and 0 <= cell.y
    and @slices.get(cell.z) is some(:scanned(cells))
    and cells.get(cell.y * @width + cell.x) is some(density)
    and density >= @threshold
}

// It's 0 for a cell that wasn't scanned.
pub spec fn Scan.density(self, cell: Cell) -> Int {
  opaque

  some(:scanned(cells)) = @slices.get(cell.z) else return 0
  cells.get(cell.y * @width + cell.x) else 0
}

// The region's mass is the sum of its cells' densities, and its peak is the highest of them.
pub spec fn Scan.has_densities_of(self, region: Region) -> Bool {
  opaque

  region.object.mass == region.cells.sum(cell => @density(cell))
    and (every cell in region.cells { @density(cell) <= region.object.peak })
    and any cell in region.cells { @density(cell) == region.object.peak }
}

// The scan has this as slice `z`, and is read with this width and threshold.
pub spec fn Scan.has_slice(self, z: Int, slice: Slice, width: Int, threshold: u8) -> Bool {
  @slices.get(z) == slice and @width == width and @threshold == threshold
}

// The scan has these densities as slice `z`, in rows of this width.
pub spec fn Scan.has_cells(self, z: Int, cells: [u8], width: Int) -> Bool {
  @slices.get(z) is some(:scanned(scanned)) and scanned == cells and @width == width
}

// Whether slice `z` is missing, or was cut off.
pub spec fn Scan.is_unknown(self, z: Int) -> Bool {
  if z >= @slices.size { @is_cut_off } else { z >= 0 and @slices[z] is :missing }
}

// The slices of a scan from `start` up to `end`.
pub spec data Stretch { scan: Scan, start: Int, end: Int }

pub spec fn Stretch.is_dense(self, cell: Cell) -> Bool {
  @start <= cell.z < @end and @scan.is_dense(cell)
}

pub spec fn Stretch.is_beside_unknown(self, z: Int) -> Bool {
  (z > @start and @scan.is_unknown(z - 1)) or (z + 1 < @end and @scan.is_unknown(z + 1))
}

// The region is dense and in one piece, and it's incomplete just if it touches an unknown slice.
// Its peak and its mass are right.
pub spec fn Stretch.has_piece(self, region: Region) -> Bool {
  opaque

  (every cell in region.cells { @is_dense(cell) })
    and @scan.has_densities_of(region)
    and are_connected(region.cells)
    and region.object.is_incomplete == any cell in region.cells { @is_beside_unknown(cell.z) }
}

// No dense cell that touches the region is left out of it.
pub spec fn Stretch.surrounds(self, region: Region) -> Bool {
  opaque

  every cell in region.cells {
    every next: Cell {
      if touch(cell, next) and @is_dense(next) { region.cells.has(next) }
    }
  }
}

// The region would be an object, if the stretch were all that there is.
pub spec fn Stretch.has_object(self, region: Region) -> Bool {
  @has_piece(region) and @surrounds(region)
}

// How many times the cell has to be counted in the stretch.
pub spec fn Stretch.count_of(self, cell: Cell) -> Int {
  if @is_dense(cell) { 1 } else { 0 }
}

// The cell at a position in slice `z`.
pub spec fn Scan.cell(self, at: Int, z: Int) -> Cell {
  opaque

  claim result.z == z

  cell_at(at, z, @width)
}

pub spec fn Scan.position_of(self, cell: Cell) -> Int { cell.y * @width + cell.x }

pub proof fn a_dense_cell_has_a_position(scan: Scan, cell: Cell) {
  require scan.is_dense(cell)

  claim 0 <= scan.position_of(cell) < 1 << 56 and scan.cell(scan.position_of(cell), cell.z) == cell
}

// The region is one of the scan's objects: dense, in one piece, and with no dense cell that touches
// it left out. It's incomplete just if it touches a slice that's missing or was cut off.
pub spec fn Scan.has_object(self, region: Region) -> Bool {
  Stretch { scan: self, start: -1, end: @slices.size + 1 }.has_object(region)
}

pub proof fn a_piece_is_inside_its_object(
  stretch: Stretch,
  piece: Region,
  whole: Region,
  common: Cell,
) {
  require stretch.has_piece(piece) and stretch.scan.has_object(whole) and whole.cells.has(common)

  claim if piece.cells.has(common) {
    every cell in piece.cells { whole.cells.has(cell) }
  }

  // The piece is connected, so any outline that has only some of it would part it.
  prove are_connected(piece.cells)

  // The object leaves out no dense cell that touches it, so its outline can't part the piece.
  prove not Cut { inside: whole.cells }.severs(piece.cells)
}

// The regions that the first `end` slices show to have ended.
pub spec fn ended_by(regions: [Region], end: Int) -> [Region] {
  regions.filter(region => region.object.z.high + 1 < end)
}

// The regions are the scan's objects, each of them once, in the order of the report.
pub spec fn Scan.has_answer(self, regions: [Region]) -> Bool {
  (every region in regions { @has_object(region) })
    and (every cell: Cell {
      count_in(regions, cell) == if @is_dense(cell) { 1 } else { 0 }
    })
    and are_in_report_order(regions)
}

pub spec fn are_in_report_order(regions: [Region]) -> Bool {
  every later in 0..regions.size {
    every earlier in 0..later { may_precede(regions[earlier].object, regions[later].object) }
  }
}

// Objects go by their last slice, then their first slice, the rest of their box and their volume.
// Ties go by their peak and then their mean, which for equal volumes follows their mass.
pub spec fn may_precede(a: Object, b: Object) -> Bool {
  if a.z.high != b.z.high { return a.z.high < b.z.high }
  if a.z.low != b.z.low { return a.z.low < b.z.low }
  if a.y.low != b.y.low { return a.y.low < b.y.low }
  if a.x.low != b.x.low { return a.x.low < b.x.low }
  if a.y.high != b.y.high { return a.y.high < b.y.high }
  if a.x.high != b.x.high { return a.x.high < b.x.high }
  if a.volume != b.volume { return a.volume < b.volume }
  if a.is_incomplete != b.is_incomplete { return b.is_incomplete }
  if a.peak != b.peak { return a.peak < b.peak }
  a.mass <= b.mass
}
