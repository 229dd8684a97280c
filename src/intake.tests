const policy = Policy { slab_size: 2, max_slabs: 2, flush_after: 1s }

fn at(elapsed: Duration) -> MonotonicTime { MonotonicTime.distant_past() + elapsed }

// In these tests, a slice is one cell that holds the slice's number.
fn good(z: u8) -> Message { :slice(z, [z]) }
fn cells(z: u8) -> Slice { :scanned([z]) }

fn after(messages: [Message]) -> Intake {
  var intake = Intake.new(policy)
  for message in messages { intake.accept(message, at(0s)) }
  intake
}

test "a slab goes as soon as it's full, and a short one when it has waited" {
  var intake = after([good(0), good(1), good(2)])
  expect intake.next_slab(at(0s)) == Slab { start: 0, slices: [cells(0), cells(1)] }
  expect intake.next_slab(at(999ms)) is none
  expect intake.next_deadline() == at(1s)
  expect intake.next_slab(at(1s)) == Slab { start: 2, slices: [cells(2)] }
  expect intake.next_deadline() is none and not intake.is_finished()
}

test "the last slab of a core doesn't wait" {
  var intake = after([good(0), :end(1)])
  expect not intake.is_finished()
  expect intake.next_slab(at(0s)) == Slab { start: 0, slices: [cells(0)] }
  expect intake.is_finished()
}

test "a slab takes up room until it's joined" {
  var intake = after([good(0), good(1), good(2), good(3), :paused(4)])
  _ = intake.next_slab(at(0s))
  expect intake.pause_at() == 4
  expect intake.accept(good(4), at(0s)) fails :ignored_pause

  intake.release(2)
  expect intake.pause_at() == 6
  expect intake.accept(good(4), at(0s)) succeeds
}

test "a second copy of a slice is ignored" {
  var intake = after([good(0), :slice(0, [9]), good(1)])
  expect intake.next_slab(at(0s)) == Slab { start: 0, slices: [cells(0), cells(1)] }
  intake.accept(good(1), at(0s))
  expect intake.next_slab(at(1h)) is none
}

test "the end can't contradict the slices" {
  expect after([good(0), good(1), :end(1)]) fails :wrong_end
  expect after([good(0), :end(1), good(1)]) fails :wrong_end
}
