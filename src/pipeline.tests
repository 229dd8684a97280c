import server/scenarios { CommandResult, run_command }

// Submits a fork and a speck, a slice to a slab, all before any worker has started.
fn three_workers() -> u8 {
  run(3, width: 3, threshold: '1', () => {
    for start, row in ["101", "101", "111", "000", "010"] {
      submit(Slab { start, slices: [:scanned(row.bytes)] })
    }

    :cut_off
  }) catch _ {
    return 1
  }

  0
}

test "slabs are joined in order, whichever worker finishes first" with scenarios {
  stdout = `{"volume":7,"x":[0,2],"y":[0,0],"z":[0,2],"incomplete":false}`
    + "\n"
    + `{"volume":1,"x":[1,1],"y":[0,0],"z":[4,4],"incomplete":true}`
    + "\n"
  scenarios.run(three_workers, autostart: false, () => {
    expect simulate(only: [], () => run_command("")) == CommandResult { stdout }
  })
}

test "a slab that's labeled early waits for the one before it" {
  both = [Slab { start: 0, slices: [:missing] }, Slab { start: 1, slices: [:missing] }]
  for slab in both { submit(slab) }
  Belt.close(:end_of_core)
  Belt.deliver(Frozen.of(both[1].label(1, 1)))
  expect Belt.next_to_join() is none

  Belt.deliver(Frozen.of(both[0].label(1, 1)))
  for start in 0..2 {
    expect Belt.next_to_join() is some(:work_on(slab)) and slab.start == start
    Belt.mark_joined(start + 1)
  }

  expect Belt.next_to_join() is some(:finish(:end_of_core))
}
