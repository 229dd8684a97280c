import ./model { Core }
import ./objects { Span }

fn slices_of(core: Core) -> List<Slice> {
  core.slices.map(slice => if slice is some(cells) { Slice.scanned(cells) } else { Slice.missing })
}

fn objects_of(regions: [Region]) -> List<Object> { regions.map(region => region.object) }

// Cuts the core into slabs whose sizes go round `sizes`, and returns all that's reported.
fn find_objects(core: Core, sizes: [Int], ending: Ending) -> List<Object> {
  slices = slices_of(core)
  var front = Front.new(), found = List<Object>(), start = 0, turn = 0
  while start < slices.size {
    slab = Slab { start, slices: slices[start..].first_items(sizes[turn % sizes.size]) }
    labeled = slab.label(core.width, model.threshold)
    (next, ended) = front.join(labeled)
    found.extend(objects_of(ended))

    // Each object is reported with the slab that has the slice after its last one.
    expect ended.all(region => labeled.start <= region.object.z.high + 1 < labeled.end)
    front = next
    start = labeled.end
    turn += 1
  }

  found + objects_of(front.finish(ending))
}

test "every slab size finds the objects that a flood fill does" (seed: u32, ending: Ending) {
  core = model.random_core(seed, percent_missing: 10)
  expected = core.objects(is_cut_off: ending is :cut_off)
  for size in 1..=core.slices.size + 1 { expect find_objects(core, [size], ending) == expected }
  expect find_objects(core, [3, 1, 4, 2], ending) == expected
}

test "so it does in every core of 3 by 1 by 4 cells" {
  for bits in 0..1 << 12 {
    drawing = List.filled_by(12, at => if ((bits >> at) & 1) == 1 { "#" } else { "." }).join("")
    core = model.drawn_core([drawing[..3], drawing[3..6], drawing[6..9], drawing[9..]])
    expected = core.objects(is_cut_off: false)
    for size in 1..=4 { expect find_objects(core, [size], :end_of_core) == expected }
  }
}

test "a shape that winds back and forth through the slabs is one object" {
  core = model.drawn_core(["#.###.#", "#.#.#.#", "#.#.#.#", "#.#.#.#", "###.###"])
  found = find_objects(core, [each(1..=5)], :end_of_core)
  expect found.map(object => object.volume) == [23]
}

test "draining cuts off just the objects that reach the last slice" {
  found = find_objects(model.drawn_core(["#.#", "..#"]), [each(1, 2)], :cut_off)
  expect found.map(object => (object.volume, object.is_incomplete)) == [(1, false), (2, true)]
}

// Each of the ten bits of `rank` sets one of the things that the report is ordered by, and the
// highest bit sets the one that counts most.
fn ranked(rank: Int) -> Object {
  bits = List.filled_by(10, at => (rank >> (9 - at)) & 1)
  Object {
    z: Span { high: 5 + bits[0], low: bits[1] },
    y: Span { low: bits[2], high: 5 + bits[4] },
    x: Span { low: bits[3], high: 5 + bits[5] },
    volume: 20 + bits[6],
    is_incomplete: bits[7] == 1,
    peak: u8(200 + bits[8]),
    mass: 3000 + 100 * bits[9],
  }
}

// A test can't see the cells, so it can leave them out.
fn region_of(object: Object) -> Region { Region(object, proof_only([])) }

test "the report goes by the last slice, the first, the box, the volume and the densities" {
  in_order = List.filled_by(1024, rank => ranked(rank))
  backward = in_order.reversed().map(object => region_of(object))
  expect objects_of(in_report_order(backward)) == in_order
}
