// Labels slabs, each by itself, and joins them in order.
import ./blocks { Block, Slice }
import ./objects { Object, Region, total_volume }

// Consecutive slices, of which the first has the number `start`.
pub data Slab { start: Size, slices: List<Slice> } where slices.size > 0

// What's left of a slab once it's labeled. `ended` has the objects that reach neither of its faces,
// and `end` is where the next slab starts.
pub type Labeled {
  pub readonly start: Size,
  pub readonly end: Size,
  block: Block,
  ended: List<Region>,
}

// The slabs that have been joined. Its first face is empty, so it only keeps the objects that reach
// the latest slice, however long the scan goes on.
pub type Front { block: Block }
  claim @block.starts_empty()

// Why no more slabs will come.
pub type Ending = end_of_core | cut_off

// How many cells are in the slab's objects, whether or not they've ended.
pub spec fn Labeled.volume(self) -> Int { @block.open_volume() + total_volume(@ended) }

// How many cells have been joined, and not yet reported.
pub spec fn Front.volume(self) -> Int { @block.open_volume() }

pub fn Slab.label(self, width: Size, threshold: u8) -> Labeled {
  require width > 0

  claim result.volume() == @slices.sum(slice => slice.dense_count(threshold))

  var block = Block.of_slice(@slices[0], @start, width, threshold), ended = List<Region>()
  for index in 1..@slices.size {
    invariant block.open_volume() + total_volume(ended)
      == @slices[..index].sum(slice => slice.dense_count(threshold))

    next = Block.of_slice(@slices[index], @start + index, width, threshold)
    block = blocks.join(block, next, edit ended)
  }

  Labeled { start: @start, end: @start + @slices.size, block, ended }
}

pub fn Front.new() -> Front { Front { block: Block.empty(-1) } }

// Returns the front after the next slab, and the objects that are now known to have ended.
pub fn Front.join(self, slab: Labeled) -> (Front, List<Region>) {
  claim result.0.volume() + total_volume(result.1) == @volume() + slab.volume()

  var ended = copy slab.ended
  block = blocks.join(@block, slab.block, edit ended)
  (Front { block }, in_report_order(ended))
}

// Returns the objects that were still open.
pub fn Front.finish(self, ending: Ending) -> List<Region> {
  claim total_volume(result) == @volume()

  beyond = match ending {
    :end_of_core => Block.empty(@block.end)
    :cut_off => Block.unknown(@block.end)
  }

  var ended = List<Region>()
  _ = blocks.join(@block, beyond, edit ended)
  in_report_order(ended)
}

// Sorts by the last slice, and then by everything else, so that the order doesn't depend on where
// the slabs were cut.
fn in_report_order(take ended: List<Region>) -> List<Region> {
  claim total_volume(result) == total_volume(old ended)

  ended.sort_by(region => {
    Object { volume, x, y, z, is_incomplete } = region.object
    ([z.high, z.low, y.low, x.low, y.high, x.high], volume, is_incomplete)
  })

  ended
}
