// A block is a stretch of consecutive slices, of which only what can still matter is kept: its two
// outer faces, and the objects that reach them. A slice, a slab and the whole scan so far are all
// blocks, and the one `join` puts any two together. So a slab's boundary is no special case.
import ./objects { Link, Object, Span }
import ./runs { Run }

// A cross section's densities, row after row.
pub type Slice = scanned(List<u8>) | missing

// `owners` has, for each run, the position of its object in the block's `open`.
type Face {
  runs: Frozen<List<Run>> = Frozen.of([]),
  owners: List<Size> = [],
  is_missing: Bool = false,
}
  claim runs.are_in_order(@runs.value)

pub type Block { first: Face, last: Face, open: List<Object> }

// Returns a slice with nothing dense in it, such as lies beyond each end of the core.
pub fn Block.empty() -> Block { Block { first: Face {}, last: Face {}, open: [] } }

// Returns a slice of which nothing is known.
pub fn Block.unknown() -> Block {
  Block { first: Face { is_missing: true }, last: Face { is_missing: true }, open: [] }
}

// Labels the slice whose number is `z`.
pub fn Block.of_slice(slice: Slice, z: Size, width: Size, threshold: u8) -> Block {
  require width > 0

  :scanned(cells) = slice else return Block.unknown()
  dense = runs.find_dense(cells, width, threshold)
  pieces = dense.map(run => piece_of(run, z, width))
  merged = objects.merge(pieces, runs.overlaps(dense, dense, width))
  face = Face { runs: Frozen.of(dense), owners: merged.owners }
  Block { first: face, last: face, open: merged.objects }
}

fn piece_of(run: Run, z: Size, width: Size) -> Object {
  require width > 0

  row = run.start / width
  Object {
    volume: run.end - run.start,
    x: Span { low: run.start - row * width, high: run.end - 1 - row * width },
    y: Span { low: row, high: row },
    z: Span { low: z, high: z },
  }
}

// Joins a block to the one that follows it. The objects that reach neither face of the result can't
// grow any more, and are added to `ended`.
pub fn join(earlier: Block, later: Block, edit ended: List<Object>) -> Block {
  offset = earlier.open.size
  pieces =
    facing(earlier.open, earlier.last, later.first) + facing(later.open, later.first, earlier.last)
  links = runs.overlaps(earlier.last.runs.value, later.first.runs.value, 0).map(link => {
    Link { from: earlier.last.owners[link.from], to: offset + later.first.owners[link.to] }
  })

  merged = objects.merge(pieces, links)
  first = earlier.first.renumbered(merged.owners[..offset])
  last = later.last.renumbered(merged.owners[offset..])
  without_ended(Block { first, last, open: merged.objects }, edit ended)
}

// Returns the objects, with those that reach `face` marked incomplete if its neighbor is missing.
fn facing(open: [Object], face: Face, neighbor: Face) -> List<Object> {
  var pieces = copy open
  if neighbor.is_missing {
    for owner in face.owners { pieces[owner].is_incomplete = true }
  }

  pieces
}

fn Face.renumbered(self, positions: [Size]) -> Face {
  Face { ..self, owners: @owners.map(owner => positions[owner]) }
}

// Moves the objects that reach neither of the block's faces to `ended`.
fn without_ended(block: Block, edit ended: List<Object>) -> Block {
  var is_open = List.filled(block.open.size, false)
  for owner in block.first.owners { is_open[owner] = true }
  for owner in block.last.owners { is_open[owner] = true }

  var open = List<Object>(), positions = List<Size>()
  for index, object in block.open {
    positions.push(open.size)  // No face looks up the position of one that has ended.
    if is_open[index] { open.push(object) } else { ended.push(object) }
  }

  Block { first: block.first.renumbered(positions), last: block.last.renumbered(positions), open }
}
