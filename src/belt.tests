test "a slab that's labeled early waits for the one before it" {
  both = [Slab { start: 0, slices: [:missing] }, Slab { start: 1, slices: [:missing] }]
  for slab in both { Belt.submit(slab) }
  Belt.close(:end_of_core)
  Belt.deliver(Prepared { labeled: Frozen.of(both[1].label(1, 1)) })
  expect Belt.next_to_join() is none

  Belt.deliver(Prepared { labeled: Frozen.of(both[0].label(1, 1)) })
  for start in 0..2 {
    expect Belt.next_to_join() is some(:work_on(slab)) and slab.labeled.start == start
    Belt.mark_joined(start + 1)
  }

  expect Belt.next_to_join() is some(:finish(:end_of_core))
}
