const small = Policy { slab_size: 2, max_slabs: 2, flush_after: 1s, timeout: 5s, retries: 2 }

fn at(elapsed: Duration) -> MonotonicTime { MonotonicTime.distant_past() + elapsed }

// In these tests, a slice is one cell that holds the slice's number.
fn good(z: u8) -> Message { :slice(z, [z]) }
fn cells(z: u8) -> Slice { :scanned([z]) }

fn after(messages: [Message]) -> Intake {
  var intake = Intake.new(small)
  for message in messages { intake.accept(message, at(0s)) }
  intake
}

test "a slab goes as soon as it's full, and a short one when it has waited" {
  var intake = after([good(0), good(1), good(2)])
  expect intake.next_slab(at(0s)) == Slab { start: 0, slices: [cells(0), cells(1)] }
  expect intake.next_slab(at(999ms)) is none
  expect intake.next_deadline() == at(1s)
  expect intake.next_slab(at(1s)) == Slab { start: 2, slices: [cells(2)] }
  expect intake.next_deadline() is none and not intake.is_finished()
}

test "the last slab of a core doesn't wait" {
  var intake = after([good(0), :end(1)])
  expect not intake.is_finished()
  expect intake.next_slab(at(0s)) == Slab { start: 0, slices: [cells(0)] }
  expect intake.is_finished()
}

test "a slab takes up room until it's joined" {
  var intake = after([good(0), good(1), good(2), good(3), :paused(4)])
  _ = intake.next_slab(at(0s))
  expect intake.pause_at() == 4
  expect intake.accept(good(4), at(0s)) fails :ignored_pause

  intake.release(2)
  expect intake.pause_at() == 6
  expect intake.accept(good(4), at(0s)) succeeds
}

test "a second copy of a slice is ignored" {
  var intake = after([good(0), :slice(0, [9]), good(1)])
  expect intake.next_slab(at(0s)) == Slab { start: 0, slices: [cells(0), cells(1)] }
  intake.accept(good(1), at(0s))
  expect intake.next_slab(at(1h)) is none
}

test "the end can't contradict the slices" {
  expect after([good(0), good(1), :end(1)]) fails :wrong_end
  expect after([good(0), :end(1), good(1)]) fails :wrong_end
}

test "a damaged slice is requested again, and its answer takes its place" {
  var intake = after([:damaged(0), good(1)])
  expect intake.next_requests(at(0s)) == [0]
  expect intake.next_slab(at(2s)) is none

  intake.accept(good(0), at(3s))
  expect intake.next_requests(at(1h)) == []
  expect intake.next_slab(at(3s)) == Slab { start: 0, slices: [cells(0), cells(1)] }
}

test "so is a slice that the scanner skipped" {
  var intake = after([good(0), each(good(3), Message.paused(3), Message.end(3))])
  expect intake.next_requests(at(0s)) == [1, 2]
}

test "a slice is missing once its last request has timed out" {
  var intake = after([:damaged(0), good(1)])
  expect intake.next_requests(at(0s)) == [0] and intake.next_deadline() == at(5s)
  expect intake.next_requests(at(4999ms)) == []
  expect intake.next_requests(at(5s)) == [0]
  expect intake.next_requests(at(9999ms)) == [] and intake.next_slab(at(9999ms)) is none
  expect intake.next_requests(at(10s)) == []

  intake.accept(good(0), at(10s))  // This is too late.
  expect intake.next_slab(at(10s)) == Slab { start: 0, slices: [:missing, cells(1)] }
}

test "a damaged answer is followed by the next request at once" {
  var intake = after([:damaged(0)])
  expect intake.next_requests(at(0s)) == [0]
  intake.accept(:damaged(0), at(1s))
  expect intake.next_requests(at(1s)) == [0]
}

test "a late, damaged answer leaves the last request its time" {
  var intake = after([:damaged(0), good(1)])
  expect intake.next_requests(at(0s)) == [0] and intake.next_requests(at(5s)) == [0]
  intake.accept(:damaged(0), at(6s))
  expect intake.next_requests(at(6s)) == []

  intake.accept(good(0), at(7s))
  expect intake.next_slab(at(7s)) == Slab { start: 0, slices: [cells(0), cells(1)] }
}

test "the slices before an awaited one don't wait for it" {
  var intake = after([good(0), :damaged(1)])
  expect intake.next_requests(at(0s)) == [1] and intake.next_deadline() == at(1s)
  expect intake.next_slab(at(1s)) == Slab { start: 0, slices: [cells(0)] }
}

test "draining hands over everything, and what's awaited is missing" {
  var intake = after([good(0), :damaged(1), good(2)])
  intake.drain(at(0s))
  expect intake.next_slab(at(0s)) == Slab { start: 0, slices: [cells(0), :missing] }
  expect intake.next_slab(at(0s)) == Slab { start: 2, slices: [cells(2)] }
}
