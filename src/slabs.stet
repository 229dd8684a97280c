// Labels slabs, each by itself, and joins them in order.
import ./blocks { Block, Slice }
import ./objects { Object, Region, count_in, total_volume }
import ./scans { Scan, Stretch, are_in_report_order, may_precede }
import ./space { Cell }

// Consecutive slices, of which the first has the number `start`.
pub data Slab { start: Size, slices: List<Slice> } where slices.size > 0

// What's left of a slab once it's labeled. `ended` has the objects that reach neither of its faces,
// and `end` is where the next slab starts.
pub type Labeled {
  pub readonly start: Size,
  pub readonly end: Size,
  pub readonly missing: List<Int>,
  block: Block,
  ended: List<Region>,
}

// The slabs that have been joined. Its first face is empty, so it only keeps the objects that reach
// the latest slice, however long the scan goes on.
pub type Front { block: Block, pub readonly reported: ProofOnly<List<Region>> }
  claim @block.starts_empty()

// Why no more slabs will come.
pub type Ending = end_of_core | cut_off

// How many cells are in the slab's objects, whether or not they've ended.
pub spec fn Labeled.volume(self) -> Int { @block.open_volume() + total_volume(@ended) }

// How many cells have been joined, and not yet reported.
pub spec fn Front.volume(self) -> Int { @block.open_volume() }

// The slab has the scan's slices, each at its own number.
pub spec fn Slab.is_cut_from(self, scan: Scan) -> Bool {
  every index, slice in @slices { scan.slices.get(@start + index) == slice }
}

// Each dense cell of the block's slices is in just one region. That's either still open, or is an
// object of the scan that ended within those slices.
spec fn accounts_for(scan: Scan, block: Block, ended: [Region]) -> Bool {
  block.is_right_for(scan)
    and (every region in ended {
      scan.has_object(region) and block.start <= region.object.z.high + 1 < block.end
    })
    and every cell: Cell {
      block.count_of(cell) + count_in(ended, cell) == block.stretch(scan).count_of(cell)
    }
}

pub spec fn Labeled.is_right_for(self, scan: Scan) -> Bool {
  @block.start == @start and @block.end == @end and accounts_for(scan, @block, @ended)
}

pub spec fn Front.is_right_for(self, scan: Scan) -> Bool {
  @block.start == -1 and accounts_for(scan, @block, @reported) and are_in_report_order(@reported)
}

// Where the next slab has to start.
pub spec fn Front.end(self) -> Int { @block.end }

// The front has reported just the objects that have ended.
pub proof fn a_front_reports_what_has_ended(front: Front, scan: Scan, whole: Region, cell: Cell) {
  require front.is_right_for(scan) and scan.has_object(whole) and whole.cells.has(cell)

  claim if whole.object.z.high + 1 < front.end() { count_in(front.reported, cell) == 1 }

  if whole.object.z.high + 1 < front.end() {
    blocks.an_ended_object_is_not_open(front.block, scan, whole, cell)
  }
}

// Returns the numbers of the slices that are missing.
fn Slab.missing(self) -> List<Int> {
  var numbers = List<Int>()
  for index, slice in @slices {
    if slice is :missing { numbers.push(@start + index) }
  }

  numbers
}

// Returns the slab without the slices from `end` on.
pub fn Slab.up_to(take self, end: Size) -> Slab {
  require @start < end <= @start + @slices.size

  var slices = take @slices
  slices.truncate(end - @start)
  Slab { start: @start, slices }
}

pub fn Slab.label(self, width: Size, threshold: u8) -> Labeled {
  require width > 0

  claim result.volume() == @slices.sum(slice => slice.dense_count(threshold))
  claim result.start == @start and result.end == @start + @slices.size
  claim every scan: Scan {
    if scan.width == width and scan.threshold == threshold and @is_cut_from(scan) {
      result.is_right_for(scan)
    }
  }

  var block = Block.of_slice(@slices[0], @start, width, threshold), ended = List<Region>()
  for index in 1..@slices.size {
    invariant block.open_volume() + total_volume(ended)
      == @slices[..index].sum(slice => slice.dense_count(threshold))
    invariant every scan: Scan {
      if scan.width == width and scan.threshold == threshold and @is_cut_from(scan) {
        accounts_for(scan, block, ended)
      }
    }

    next = Block.of_slice(@slices[index], @start + index, width, threshold)
    block = blocks.join(block, next, edit ended)
  }

  Labeled { start: @start, end: @start + @slices.size, missing: @missing(), block, ended }
}

pub fn Front.new() -> Front {
  claim result.end() == 0 and result.reported.is_empty()
  claim every scan: Scan { result.is_right_for(scan) }

  Front { block: Block.empty(-1), reported: proof_only([]) }
}

// Returns the front after the next slab, and the objects that are now known to have ended.
pub fn Front.join(self, slab: Labeled) -> (Front, List<Region>) {
  claim result.0.volume() + total_volume(result.1) == @volume() + slab.volume()
  claim result.0.reported == @reported + result.1

  // An object is reported with the slab that has the slice after its last one.
  claim every scan: Scan {
    if @is_right_for(scan) and slab.is_right_for(scan) {
      result.0.is_right_for(scan) and result.0.end() == slab.end and every region in result.1 {
        scan.has_object(region) and slab.start <= region.object.z.high + 1 < slab.end
      }
    }
  }

  var ended = copy slab.ended
  block = blocks.join(@block, slab.block, edit ended)
  report = in_report_order(ended)
  (Front { block, reported: proof_only(@reported + report) }, report)
}

// Returns the objects that were still open.
pub fn Front.finish(self, ending: Ending) -> List<Region> {
  claim total_volume(result) == @volume()
  claim every scan: Scan {
    if @is_right_for(scan)
        and @end() == scan.slices.size
        and scan.is_cut_off == (ending is :cut_off) {
      scan.has_answer(@reported + result)
    }
  }

  beyond = match ending {
    :end_of_core => Block.empty(@block.end)
    :cut_off => Block.unknown(@block.end)
  }

  var ended = List<Region>()
  _ = blocks.join(@block, beyond, edit ended)
  in_report_order(ended)
}

// Sorts by the last slice, and then by everything else, so that the order doesn't depend on where
// the slabs were cut.
fn in_report_order(take ended: List<Region>) -> List<Region> {
  claim total_volume(result) == total_volume(old ended)
  claim is_permutation(result, old ended) and are_in_report_order(result)
  claim every cell: Cell { count_in(result, cell) == count_in(old ended, cell) }

  ended.sort_by(region => sort_key(region.object))
  prove every later in 0..ended.size {
    every earlier in 0..later { may_precede(ended[earlier].object, ended[later].object) }
  } by {
    the_keys_give_the_order(ended[earlier].object, ended[later].object)
  }

  ended
}

fn sort_key(object: Object) -> ([Size; 6], Int, Bool, u8, Int) {
  Object { volume, x, y, z, peak, mass, is_incomplete } = object
  ([z.high, z.low, y.low, x.low, y.high, x.high], volume, is_incomplete, peak, mass)
}

proof fn the_keys_give_the_order(a: Object, b: Object) {
  claim may_precede(a, b) or sort_key(b) < sort_key(a)
}
