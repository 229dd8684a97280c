import ./blocks { Slice }
import ./model

fn slabs_of(core: model.Core, size: Size) -> List<Slab> {
  var all = List<Slab>()
  for start in 0..core.slices.size by size {
    slices = core.slices[start..].first_items(size).map(slice => {
      if slice is some(cells) { Slice.scanned(cells) } else { Slice.missing }
    })

    all.push(Slab { start, slices })
  }

  all
}

// The claims are about calls that return, so this shows that they're about something.
test "the calls that the promises are about find what a flood fill does" (
  seed: u32,
  ending: Ending,
) {
  core = model.random_core(seed, percent_missing: 10)
  all = slabs_of(core, each(1, 4))
  expected = core.objects(is_cut_off: ending is :cut_off)
  findings = find_objects(all, core.width, model.threshold, Sieve { min_volume: 2 }, none, ending)
  expect findings.objects.map(region => region.object) == expected
  expect findings.finds.map(region => region.object)
    == expected.filter(object => object.volume > 1 or object.is_incomplete)
}

test "so they do when they stop" (seed: u32) {
  core = model.random_core(seed, percent_missing: 10)
  all = slabs_of(core, each(1, 4))
  findings = find_objects(all, core.width, model.threshold, Sieve {}, 3, :cut_off)
  third = core.objects(is_cut_off: true).get(2)
  end = third.map(object => object.z.high + 2) else core.slices.size
  used = model.Core { ..core, slices: core.slices.first_items(end) }
  expect findings.finds.map(region => region.object) == used.objects(is_cut_off: true)
}
