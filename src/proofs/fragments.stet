// Proves that whatever a missing slice or a drain leaves of an object is marked incomplete.
part of promises

proof fn a_complete_object_is_one_of_the_core(scan: Scan, core: Scan, region: Region) {
  require is_scan_of(scan, core) and scan.has_object(region) and not region.object.is_incomplete

  claim core.has_object(region)

  prove every cell in region.cells {
    core.is_dense(cell) and scan.density(cell) == core.density(cell)
  }

  // The slices on both sides of each cell were used, so the core has no more of the object.
  prove every cell in region.cells {
    every next: Cell {
      if touch(cell, next) and core.is_dense(next) { region.cells.has(next) }
    }
  }
}

proof fn a_used_cell_is_in_its_object_or_a_fragment(
  core: Scan,
  whole_answer: [Region],
  scan: Scan,
  answer: [Region],
  whole: Region,
  cell: Cell,
) {
  require is_scan_of(scan, core) and core.has_answer(whole_answer) and scan.has_answer(answer)
  require whole_answer.has(whole) and whole.cells.has(cell)
  require scan.slices.get(cell.z) is some(:scanned(_))

  claim any region in answer {
    region.cells.has(cell) and (region.object.is_incomplete or region.object == whole.object)
  }

  region = answer.first_where(each => each.cells.has(cell)) else return
  if region.object.is_incomplete { return }

  a_complete_object_is_one_of_the_core(scan, core, region)
  prove every other: Cell {
    region.cells.count_of(other) <= 1 and whole.cells.count_of(other) <= 1
  } by {
    a_counted_cell_has_a_region(whole_answer, other)
  }

  objects_that_share_a_cell_are_equal(core, region, whole, cell)
}
