// A clock that leaves out the time when the worker is held up, as by Ctrl-Z or by a log that isn't
// read. The scanner can't deliver anything in that time, so it mustn't be charged for it.

pub type AwakeClock { pub readonly now: MonotonicTime, ticked_at: MonotonicTime }

pub fn AwakeClock.new(time: MonotonicTime) -> AwakeClock {
  AwakeClock { now: time, ticked_at: time }
}

// Counts the time since the last tick, but no more than `max_step`. A hold-up shows only as a late
// tick, so tick more often than that.
pub fn AwakeClock.tick(edit self, time: MonotonicTime, max_step: Duration) {
  @now += min(time - @ticked_at, max_step)
  @ticked_at = time
}

test "it keeps time, but for most of a hold-up" {
  start = MonotonicTime.distant_past()
  var clock = AwakeClock(start)
  for (elapsed, counted) in [(1s, 1s), (3s, 3s), (60s, 5s), (61s, 6s)] {
    clock.tick(start + elapsed, max_step: 2s)
    expect clock.now - start == counted
  }
}
