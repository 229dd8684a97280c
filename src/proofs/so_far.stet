// Proves that the finds that have been reported, after any slab, are the whole scan's first ones.
part of promises

// `these` are the first of `all`, and are just those that `end` slices show to have ended.
pub spec fn are_first_of(these: [Region], all: [Region], end: Int) -> Bool {
  these.size <= all.size and every index, region in all {
    (index < these.size) == (region.object.z.high + 1 < end)
      and (index >= these.size or these[index].object == region.object)
  }
}

pub proof fn the_finds_so_far_come_first(sieve: Sieve, front: Front, scan: Scan, answer: [Region]) {
  require front.is_right_for(scan) and scan.has_answer(answer)

  claim are_first_of(sieve.finds_in(front.reported), sieve.finds_in(answer), front.end())

  count = ended_by(answer, front.end()).size
  the_reported_objects_are_the_ended_ones(front, scan, answer)
  the_ended_objects_come_first(answer, front.end())
  the_same_objects_sift_alike(sieve, front.reported, answer[..count])
  sifting_keeps_the_ended_ones_first(
    sieve,
    sieve.finds_in(front.reported),
    answer[..count],
    answer[count..],
    front.end(),
  )
}

proof fn sifting_keeps_the_ended_ones_first(
  sieve: Sieve,
  finds: [Region],
  ended: [Region],
  rest: [Region],
  end: Int,
) {
  require objects_in(finds) == objects_in(sieve.finds_in(ended))
  require every region in ended { region.object.z.high + 1 < end }
  require every region in rest { region.object.z.high + 1 >= end }

  claim are_first_of(finds, sieve.finds_in(ended + rest), end)
}

proof fn the_ended_objects_come_first(regions: [Region], end: Int) {
  require are_in_report_order(regions)
  decreases regions.size

  spec count = ended_by(regions, end).size
  claim count <= regions.size and ended_by(regions, end) == regions[..count]
  claim every index, region in regions { (index < count) == (region.object.z.high + 1 < end) }

  if regions.size > 0 {
    the_ended_objects_come_first(regions[..regions.size - 1], end)
  }
}

proof fn the_reported_objects_are_the_ended_ones(front: Front, scan: Scan, answer: [Region]) {
  require front.is_right_for(scan) and scan.has_answer(answer)

  claim objects_in(front.reported) == objects_in(ended_by(answer, front.end()))

  ended = ended_by(answer, front.end())
  the_ended_objects_come_first(answer, front.end())
  prove every cell: Cell {
    count_in(front.reported, cell) == count_in(ended, cell) and count_in(ended, cell) <= 1
  } by {
    a_cell_is_reported_just_if_its_object_has_ended(front, scan, answer, cell)
  }

  the_same_cells_make_the_same_objects(scan, front.reported, ended)
  permutation_sorted(objects_in(front.reported), objects_in(ended), (a, b) => not may_precede(b, a))
}

proof fn a_cell_is_reported_just_if_its_object_has_ended(
  front: Front,
  scan: Scan,
  answer: [Region],
  cell: Cell,
) {
  require front.is_right_for(scan) and scan.has_answer(answer)

  claim count_in(front.reported, cell) == count_in(ended_by(answer, front.end()), cell)
  claim count_in(front.reported, cell) <= 1

  ended = ended_by(answer, front.end())
  if ended.first_where(each => each.cells.has(cell)) is some(region) {
    slabs.a_front_reports_what_has_ended(front, scan, region, cell)
    return
  }

  reported = front.reported.first_where(each => each.cells.has(cell)) else return
  whole = answer.first_where(each => each.cells.has(cell)) else return
  one_object_holds_the_other(scan, whole, reported, cell)
  prove ended.has(whole)
}
