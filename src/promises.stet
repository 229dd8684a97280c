// The spec's promises about a whole scan, proved from the claims on slabs.
part proofs/fragments, proofs/one_answer, proofs/so_far

import ./objects { Object, Region, count_in }
import ./scans { Scan, Stretch, are_in_report_order, ended_by, may_precede }
import ./sifting { Sieve, Tally }
import ./slabs { Ending, Front, Slab }
import ./space { Cell, Cut, are_connected, touch }
import ./stopping { FindCount, stopping_point }

// The slabs have all of the scan's slices, in order. They can be of any sizes.
pub spec fn divide(all: [Slab], scan: Scan) -> Bool {
  start_of(all, all.size) == scan.slices.size and every index, slab in all {
    slab.start == start_of(all, index) and slab.is_cut_from(scan)
  }
}

spec fn start_of(all: [Slab], index: Int) -> Int {
  if all.get(index - 1) is some(previous) { previous.start + previous.slices.size } else { 0 }
}

// `objects` has both the finds and the specks. `stopped_at` is how many slices a stop left.
pub data Findings { objects: List<Region>, finds: List<Region>, tally: Tally, stopped_at: Size? }

// Makes the calls that the pipeline does, one after another. The program doesn't run this.
pub fn find_objects(
  all: [Slab],
  width: Size,
  threshold: u8,
  sieve: Sieve,
  stop_after: FindCount?,
  ending: Ending,
) -> Findings {
  require width > 0

  claim every scan: Scan {
    if is_read_as(scan, width, threshold, ending) and divide(all, scan) {
      part_used(scan, result.stopped_at).has_answer(result.objects)
    }
  }

  claim result.finds == sieve.finds_in(result.objects)
  claim result.tally.is_right_for(sieve, result.objects)

  // The summary accounts for as many cells as are dense, in the slices that were used.
  claim if result.stopped_at is none { result.tally.cells() == dense_count(all, threshold) }
  claim if result.stopped_at is some(end) {
    any index, slab in all {
      slab.start < end <= slab.start + slab.slices.size
        and result.tally.cells()
          == dense_count(all[..index], threshold)
            + slab.slices[..end - slab.start].sum(slice => slice.dense_count(threshold))
    }
  }

  claim if stop_after is none { result.stopped_at is none }

  // It stops just where the whole scan's finds say, and the first N are the same as those.
  claim every scan: Scan {
    every whole: List<Region> {
      if is_read_as(scan, width, threshold, ending)
          and divide(all, scan)
          and scan.has_answer(whole)
          and stop_after is some(count) {
        result.is_screening_of(sieve.finds_in(whole), scan.slices.size, count)
      }
    }
  }

  var front = Front.new(), found = List<Region>(), finds = List<Region>(), tally = Tally {}
  for index, slab in all {
    invariant found == front.reported
    invariant finds == sieve.finds_in(found) and tally.is_right_for(sieve, found)
    invariant if stop_after is some(count) { finds.size < count }
    invariant tally.cells() + front.volume() == dense_count(all[..index], threshold)
    invariant every scan: Scan {
      if is_read_as(scan, width, threshold, ending) and divide(all, scan) {
        front.is_right_for(scan) and front.end() == start_of(all, index)
      }
    }

    invariant every scan: Scan {
      every end: Int {
        if is_read_as(scan, width, threshold, ending) and divide(all, scan) and end >= front.end() {
          front.is_right_for(scan.cut_to(end))
        }
      }
    }

    (next, ended) = front.join(slab.label(width, threshold))
    (kept, counted) = sieve.sift(ended, tally)
    if stopping_point(stop_after, tally.finds, kept) is some(end) {
      part = slab.up_to(end)
      (cut, ended_first) = front.join(part.label(width, threshold))
      (kept_first, counted_first) = sieve.sift(ended_first, tally)
      prove sieve.finds_in(next.reported) == finds + kept
      prove sieve.finds_in(cut.reported) == finds + kept_first

      open = cut.finish(:cut_off)
      (kept_open, total) = sieve.sift(open, counted_first)
      findings = Findings {
        objects: found + ended_first + open,
        finds: finds + kept_first + kept_open,
        tally: total,
        stopped_at: end,
      }

      prove every scan: Scan {
        if is_read_as(scan, width, threshold, ending) and divide(all, scan) {
          end <= scan.slices.size and part.is_cut_from(scan) and part.is_cut_from(scan.cut_to(end))
        }
      }

      prove every scan: Scan {
        every whole: List<Region> {
          if is_read_as(scan, width, threshold, ending)
              and divide(all, scan)
              and scan.has_answer(whole)
              and stop_after is some(count) {
            findings.is_screening_of(sieve.finds_in(whole), scan.slices.size, count)
          }
        }
      } by {
        the_finds_so_far_come_first(sieve, next, scan, whole)
        the_finds_so_far_come_first(sieve, cut, scan, whole)
      }

      return findings
    }

    front = next
    tally = counted
    found.extend(ended)
    finds.extend(kept)
  }

  last = front.finish(ending)
  (last_kept, total) = sieve.sift(last, tally)
  Findings { objects: found + last, finds: finds + last_kept, tally: total, stopped_at: none }
}

spec fn part_used(scan: Scan, stopped_at: Size?) -> Scan {
  if stopped_at is some(end) { scan.cut_to(end) } else { scan }
}

// The rule for `--stop-after count`, in a scan of `depth` slices whose finds are `all`.
spec fn Findings.is_screening_of(self, all: [Region], depth: Int, count: Int) -> Bool {
  if all.get(count - 1) is some(last) and last.object.z.high < depth - 1 {
    @stopped_at is some(end)
      and end == last.object.z.high + 2
      and @finds.size >= count
      and every index in 0..count { @finds[index].object == all[index].object }
  } else {
    @stopped_at is none
  }
}

spec fn dense_count(all: [Slab], threshold: u8) -> Int {
  all.sum(slab => slab.slices.sum(slice => slice.dense_count(threshold)))
}

spec fn is_read_as(scan: Scan, width: Int, threshold: u8, ending: Ending) -> Bool {
  scan.width == width and scan.threshold == threshold and scan.is_cut_off == (ending is :cut_off)
}

// However a scan is divided into slabs, it has the same objects and the same finds, in the same
// order, and the same tally.
pub proof fn slab_sizes_make_no_difference(
  scan: Scan,
  these: [Slab],
  those: [Slab],
  width: Size,
  sieve: Sieve,
  ending: Ending,
) {
  require is_read_as(scan, width, scan.threshold, ending)
    and divide(these, scan)
    and divide(those, scan)

  claim if find_objects(these, width, scan.threshold, sieve, none, ending) returns one {
    if find_objects(those, width, scan.threshold, sieve, none, ending) returns other {
      one.is_same_as(other)
    }
  }

  if find_objects(these, width, scan.threshold, sieve, none, ending) returns one {
    if find_objects(those, width, scan.threshold, sieve, none, ending) returns other {
      the_findings_are_the_same(scan, sieve, one, other)
    }
  }
}

// Compares two runs with `--stop-after count` and one without. Each has slabs of any sizes.
pub proof fn stopping_keeps_the_first_finds(
  scan: Scan,
  all: [Slab],
  these: [Slab],
  those: [Slab],
  width: Size,
  sieve: Sieve,
  count: FindCount,
  ending: Ending,
) {
  require is_read_as(scan, width, scan.threshold, ending)
  require divide(all, scan) and divide(these, scan) and divide(those, scan)

  // It stops just after the find of that number, unless there's none or it reaches the last slice.
  // Whether or not it stops, the first finds are the same as without the option.
  claim if find_objects(all, width, scan.threshold, sieve, none, ending) returns whole {
    if find_objects(these, width, scan.threshold, sieve, count, ending) returns one {
      one.is_screening_of(whole.finds, scan.slices.size, count)
        and objects_in(one.finds).first_items(count) == objects_in(whole.finds).first_items(count)
        and (one.stopped_at is not none or one.is_same_as(whole))
    }
  }

  // The slabs make no difference to the rest either.
  claim if find_objects(all, width, scan.threshold, sieve, none, ending) returns _ {
    if find_objects(these, width, scan.threshold, sieve, count, ending) returns one {
      if find_objects(those, width, scan.threshold, sieve, count, ending) returns other {
        one.is_same_as(other)
      }
    }
  }

  if find_objects(all, width, scan.threshold, sieve, none, ending) returns whole {
    if find_objects(these, width, scan.threshold, sieve, count, ending) returns one {
      prove one.is_screening_of(whole.finds, scan.slices.size, count)
      if one.stopped_at is none { the_findings_are_the_same(scan, sieve, one, whole) }

      // Both stop at the same slice, and the scan up to there has only one answer.
      if find_objects(those, width, scan.threshold, sieve, count, ending) returns other {
        prove other.is_screening_of(whole.finds, scan.slices.size, count)
        the_findings_are_the_same(part_used(scan, one.stopped_at), sieve, one, other)
      }
    }
  }
}

spec fn Findings.is_same_as(self, other: Findings) -> Bool {
  objects_in(@objects) == objects_in(other.objects)
    and objects_in(@finds) == objects_in(other.finds)
    and @tally == other.tally
    and @stopped_at == other.stopped_at
}

spec fn objects_in(regions: [Region]) -> [Object] { regions.map(region => region.object) }

// If dense cells lead from one cell to another, through any slices, both are in one object.
pub proof fn branches_that_meet_are_one_object(scan: Scan, answer: [Region], path: [Cell]) {
  require scan.has_answer(answer) and path.size > 0
  require every cell in path { scan.is_dense(cell) }
  require every step in 1..path.size { touch(path[step - 1], path[step]) }

  claim any region in answer {
    every cell in path { region.cells.has(cell) }
  }

  a_counted_cell_has_a_region(answer, path[0])
  prove every region in answer {
    if region.cells.has(path[0]) {
      every cell in path { region.cells.has(cell) }
    }
  } by {
    a_path_stays_inside(scan, region, path)
  }
}

// If a cut through the whole scan parts no dense cells that touch, no object is on both sides.
pub proof fn things_that_never_touch_stay_apart(scan: Scan, answer: [Region], cut: Cut) {
  require scan.has_answer(answer)
  require every a in cut.inside {
    every b: Cell {
      if scan.is_dense(a) and scan.is_dense(b) and touch(a, b) { cut.inside.has(b) }
    }
  }

  claim every region in answer { cut.misses(region.cells) } by {
    prove not cut.severs(region.cells)
  }
}

// An object is incomplete just if the slice before or after one of its cells is missing, or it
// reaches the last slice of a scan that was cut off.
pub proof fn objects_are_incomplete_just_where_due(scan: Scan, answer: [Region]) {
  require scan.has_answer(answer)

  claim every region in answer {
    region.object.is_incomplete == any cell in region.cells {
      scan.slices.get(cell.z - 1) is some(:missing)
        or scan.slices.get(cell.z + 1) is some(:missing)
        or (scan.is_cut_off and cell.z == scan.slices.size - 1)
    }
  }
}

// Of two objects that tie in all else, the one with the lower peak is first, and then the one with
// the lower mean.
pub proof fn ties_go_by_peak_and_then_by_mean(a: Object, b: Object) {
  require may_precede(a, b) and a.volume > 0 and a == Object { ..b, peak: a.peak, mass: a.mass }

  claim a.peak <= b.peak
  claim if a.peak == b.peak and a.mean() returns lower and b.mean() returns higher {
    lower <= higher
  }
}

// The scan is what's left of a whole core, when any slices are missing and any end is cut off.
pub spec fn is_scan_of(scan: Scan, core: Scan) -> Bool {
  not core.is_cut_off
    and (every slice in core.slices { slice is not :missing })
    and scan.width == core.width
    and scan.threshold == core.threshold
    and (scan.is_cut_off or scan.slices.size == core.slices.size)
    and every z, slice in scan.slices { slice is :missing or core.slices.get(z) == slice }
}

// This lets `no_find_is_hidden` cover a scan that was stopped.
pub proof fn a_stop_leaves_a_scan_of_the_core(scan: Scan, core: Scan, end: Size) {
  require is_scan_of(scan, core)

  claim is_scan_of(scan.cut_to(end), core)
}

// With --min-fragment 1, if an object would have been a find in the whole core, each of its cells
// in a slice that was used is in a find.
pub proof fn no_find_is_hidden(
  sieve: Sieve,
  core: Scan,
  whole_answer: [Region],
  scan: Scan,
  answer: [Region],
) {
  require sieve.min_fragment == 1 and is_scan_of(scan, core)
  require core.has_answer(whole_answer) and scan.has_answer(answer)

  claim every whole in sieve.finds_in(whole_answer) {
    every cell in whole.cells {
      if scan.slices.get(cell.z) is some(:scanned(_)) {
        any find in sieve.finds_in(answer) { find.cells.has(cell) }
      }
    }
  } by {
    a_used_cell_is_in_its_object_or_a_fragment(core, whole_answer, scan, answer, whole, cell)
  }
}
