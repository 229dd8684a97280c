// Proves that a scan has only one right answer.
part of promises

// This is `has_object`, with no stretch in it.
proof fn an_object_is_a_component(scan: Scan, region: Region) {
  require scan.has_object(region)

  claim every cell in region.cells { scan.is_dense(cell) and 0 <= cell.z < scan.slices.size }
  claim are_connected(region.cells) and scan.has_densities_of(region)
  claim every cell in region.cells {
    every next: Cell {
      if touch(cell, next) and scan.is_dense(next) { region.cells.has(next) }
    }
  }

  claim region.object.is_incomplete
    == any cell in region.cells { scan.is_unknown(cell.z - 1) or scan.is_unknown(cell.z + 1) }
}

proof fn a_path_stays_inside(scan: Scan, region: Region, path: [Cell]) {
  require scan.has_object(region) and path.size > 0 and region.cells.has(path[0])
  require every cell in path { scan.is_dense(cell) }
  require every step in 1..path.size { touch(path[step - 1], path[step]) }

  claim every cell in path { region.cells.has(cell) }
}

proof fn a_counted_cell_has_a_region(regions: [Region], cell: Cell) {
  claim count_in(regions, cell) >= 0
  claim (count_in(regions, cell) > 0) == any region in regions { region.cells.has(cell) }
  claim every region in regions { region.cells.count_of(cell) <= count_in(regions, cell) }
}

proof fn one_object_holds_the_other(scan: Scan, a: Region, b: Region, common: Cell) {
  require scan.has_object(a) and scan.has_object(b) and a.cells.has(common) and b.cells.has(common)

  claim every cell in a.cells { b.cells.has(cell) }

  an_object_is_a_component(scan, a)
  prove not Cut { inside: b.cells }.severs(a.cells)
}

proof fn objects_that_share_a_cell_are_equal(scan: Scan, a: Region, b: Region, common: Cell) {
  require scan.has_object(a) and scan.has_object(b) and a.cells.has(common) and b.cells.has(common)
  require every cell: Cell { a.cells.count_of(cell) <= 1 and b.cells.count_of(cell) <= 1 }

  claim a.object == b.object
  claim every cell: Cell { a.cells.count_of(cell) == b.cells.count_of(cell) }

  one_object_holds_the_other(scan, a, b, common)
  one_object_holds_the_other(scan, b, a, common)
  prove every cell: Cell { a.cells.count_of(cell) == b.cells.count_of(cell) }
  permutation_size(a.cells, b.cells)
  prove a.object.is_incomplete == b.object.is_incomplete by { an_object_is_a_component(scan, a) }

  prove a.object.peak == b.object.peak and a.object.mass == b.object.mass by {
    an_object_is_a_component(scan, b)
    permutation_sum(a.cells, b.cells, cell => scan.density(cell))
  }

  unfold a.object.measures(a.cells)
  unfold b.object.measures(b.cells)
}

// Takes an object off the first list, and the one that has its cells off the second.
proof fn the_same_cells_make_the_same_objects(scan: Scan, these: [Region], those: [Region]) {
  require every region in these { scan.has_object(region) }
  require every region in those { scan.has_object(region) }
  require every cell: Cell {
    count_in(these, cell) == count_in(those, cell) and count_in(these, cell) <= 1
  }

  decreases these.size

  claim is_permutation(objects_in(these), objects_in(those))

  if these.size == 0 {
    if those.size > 0 { a_counted_cell_has_a_region(those, those[0].cells[0]) }

    return
  }

  common = these[0].cells[0]
  a_counted_cell_has_a_region(these, common)
  if those.find_where(region => region.cells.has(common)) is some(index) {
    objects_that_share_a_cell_are_equal(scan, these[0], those[index], common)
    the_same_cells_make_the_same_objects(scan, these.without(0), those.without(index))
    prove objects_in(these.without(0)) == objects_in(these).without(0)
    prove objects_in(those.without(index)) == objects_in(those).without(index)
  }
}

proof fn there_is_one_answer(scan: Scan, these: [Region], those: [Region]) {
  require scan.has_answer(these) and scan.has_answer(those)

  claim objects_in(these) == objects_in(those)

  the_same_cells_make_the_same_objects(scan, these, those)
  permutation_sorted(objects_in(these), objects_in(those), (a, b) => not may_precede(b, a))
}

proof fn the_same_objects_sift_alike(sieve: Sieve, these: [Region], those: [Region]) {
  require objects_in(these) == objects_in(those)
  decreases these.size

  claim objects_in(sieve.finds_in(these)) == objects_in(sieve.finds_in(those))
  claim objects_in(sieve.specks_in(these)) == objects_in(sieve.specks_in(those))

  if these.size > 0 {
    last = these.size - 1
    prove these[last].object == those[last].object
    the_same_objects_sift_alike(sieve, these[..last], those[..last])
  }
}

proof fn the_same_objects_have_the_same_volumes(these: [Region], those: [Region]) {
  require objects_in(these) == objects_in(those)

  claim these.size == those.size and objects.total_volume(these) == objects.total_volume(those)
  claim every index, region in these { region.object.volume == those[index].object.volume }
}

proof fn there_is_one_tally(sieve: Sieve, one: Findings, other: Findings) {
  require objects_in(one.objects) == objects_in(other.objects)
  require one.tally.is_right_for(sieve, one.objects)
  require other.tally.is_right_for(sieve, other.objects)

  claim one.tally == other.tally

  (these, those) = (one.objects, other.objects)
  the_same_objects_sift_alike(sieve, these, those)
  the_same_objects_have_the_same_volumes(sieve.finds_in(these), sieve.finds_in(those))
  the_same_objects_have_the_same_volumes(sieve.specks_in(these), sieve.specks_in(those))
}

proof fn the_findings_are_the_same(scan: Scan, sieve: Sieve, one: Findings, other: Findings) {
  require scan.has_answer(one.objects) and scan.has_answer(other.objects)
  require one.finds == sieve.finds_in(one.objects) and other.finds == sieve.finds_in(other.objects)
  require one.tally.is_right_for(sieve, one.objects)
  require other.tally.is_right_for(sieve, other.objects)
  require one.stopped_at == other.stopped_at

  claim one.is_same_as(other)

  there_is_one_answer(scan, one.objects, other.objects)
  the_same_objects_sift_alike(sieve, one.objects, other.objects)
  there_is_one_tally(sieve, one, other)
}
