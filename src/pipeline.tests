import server/scenarios { CommandResult, run_command }
import ./belt { Turn }
import ./slabs { Slab }

// Submits a fork and a speck, a slice to a slab, all before any worker has started.
fn three_workers() -> u8 {
  outcome = run(Job { width: 3, threshold: '1' }, workers: 3, () => {
    for start, row in ["101", "101", "111", "000", "010"] {
      Belt.submit(Slab { start, slices: [:scanned(row.bytes)] })
    }

    :cut_off
  })

  if outcome.end is :all_joined { 0 } else { 1 }
}

test "slabs are joined in order, whichever worker finishes first" with scenarios {
  stdout = `{"volume":7,"x":[0,2],"y":[0,0],"z":[0,2],"incomplete":false}`
    + "\n"
    + `{"volume":1,"x":[1,1],"y":[0,0],"z":[4,4],"incomplete":true}`
    + "\n"
  scenarios.run(three_workers, autostart: false, () => {
    expect simulate(only: [], () => run_command("")) == CommandResult { stdout }
  })
}

// Counts how often a worker has asked for a slab, and found none.
shared type WatchedBelt { idle_count: Int = 0 }

WatchedBelt is Belt {
  forward submit, close, deliver, next_to_join, mark_joined, joined, stop, has_stopped

  fn next_to_label(edit self) -> Turn<Slab>? {
    turn = Belt.next_to_label()
    if turn is none { @idle_count += 1 }
    turn
  }
}

// Runs the pipeline with no slabs, and returns how many workers waited for one.
fn idle_workers(workers: WorkerCount) -> u8 {
  var belt = WatchedBelt {}
  with Belt = edit belt {
    _ = run(Job { width: 1, threshold: 1 }, workers, () => {
      _ = tasks.sleep(1s)
      :end_of_core
    })
  }

  u8(belt.idle_count)
}

// Labeling takes no time in a simulation, so it's test/live.py that sees them work at once.
test "there are just as many workers as were asked for" with scenarios {
  workers = each(1, 2, 5, 100)
  scenarios.run(() => idle_workers(workers), autostart: false, () => {
    expect run_command("").exit_code == workers
  })
}
