import ./blocks { Slice }
import ./model

// The claims are about calls that return, so this shows that they're about something.
test "the calls that the promises are about find what a flood fill does" (
  seed: u32,
  ending: Ending,
) {
  core = model.random_core(seed, percent_missing: 10)
  size = each(1, 4)
  var all = List<Slab>()
  for start in 0..core.slices.size by size {
    slices = core.slices[start..].first_items(size).map(slice => {
      if slice is some(cells) { Slice.scanned(cells) } else { Slice.missing }
    })

    all.push(Slab { start, slices })
  }

  expected = core.objects(is_cut_off: ending is :cut_off)
  outcome = find_objects(all, core.width, model.threshold, Sieve { min_volume: 2 }, ending)
  expect outcome.objects.map(region => region.object) == expected
  expect outcome.finds.map(region => region.object)
    == expected.filter(object => object.volume > 1 or object.is_incomplete)
}
