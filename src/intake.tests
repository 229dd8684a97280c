import random
import ./blocks { Slice }

const small = Policy { slab_size: 2, max_slabs: 2, flush_after: 1s }
const two_retries = Patience { timeout: 5s, retries: 2 }

fn at(elapsed: Duration) -> MonotonicTime { MonotonicTime.distant_past() + elapsed }

// In these tests, a slice is one cell that holds the slice's number.
fn good(z: u8) -> Message { :slice(z, [z]) }
fn cells(z: u8) -> Slice { :scanned([z]) }

fn after(messages: [Message]) -> Intake {
  var intake = Intake.new(small, two_retries)
  for message in messages { intake.accept(message, at(0s)) }
  intake
}

test "a slab goes as soon as it's full, and a short one when it has waited" {
  var intake = after([good(0), good(1), good(2)])
  expect intake.next_slab(at(0s)) == Slab { start: 0, slices: [cells(0), cells(1)] }
  expect intake.next_slab(at(999ms)) is none
  expect intake.next_deadline() == at(1s)
  expect intake.next_slab(at(1s)) == Slab { start: 2, slices: [cells(2)] }
  expect intake.next_deadline() is none and not intake.is_finished()
}

test "the last slab of a core doesn't wait" {
  var intake = after([good(0), :end(1)])
  expect not intake.is_finished()
  expect intake.next_slab(at(0s)) == Slab { start: 0, slices: [cells(0)] }
  expect intake.is_finished()
}

test "a slab takes up room until it's joined" {
  var intake = after([good(0), good(1), good(2), good(3), :paused(4)])
  _ = intake.next_slab(at(0s))
  expect intake.pause_at() == 4
  expect intake.accept(good(4), at(0s)) fails :ignored_pause

  intake.release(2)
  expect intake.pause_at() == 6
  expect intake.accept(good(4), at(0s)) succeeds
}

test "a second copy of a slice is ignored" {
  var intake = after([good(0), :slice(0, [9]), good(1)])
  expect intake.next_slab(at(0s)) == Slab { start: 0, slices: [cells(0), cells(1)] }
  intake.accept(good(1), at(0s))
  expect intake.next_slab(at(1h)) is none
}

test "the end can't contradict the slices" {
  expect after([good(0), good(1), :end(1)]) fails :wrong_end
  expect after([good(0), :end(1), good(1)]) fails :wrong_end
}

test "a damaged slice is requested again, and its answer takes its place" {
  var intake = after([:damaged(0), good(1)])
  expect intake.request_or_give_up(at(0s)) == [0]
  expect intake.next_slab(at(2s)) is none

  intake.accept(good(0), at(3s))
  expect intake.request_or_give_up(at(1h)) == []
  expect intake.next_slab(at(3s)) == Slab { start: 0, slices: [cells(0), cells(1)] }
}

test "so is a slice that the scanner skipped" {
  var intake = after([good(0), each(good(3), Message.paused(3), Message.end(3))])
  expect intake.request_or_give_up(at(0s)) == [1, 2]
}

test "a slice is missing once its last request has timed out" {
  var intake = after([:damaged(0), good(1)])
  expect intake.request_or_give_up(at(0s)) == [0] and intake.next_deadline() == at(5s)
  expect intake.request_or_give_up(at(4999ms)) == []
  expect intake.request_or_give_up(at(5s)) == [0]
  expect intake.request_or_give_up(at(9999ms)) == [] and intake.next_slab(at(9999ms)) is none
  expect intake.request_or_give_up(at(10s)) == []

  intake.accept(good(0), at(10s))  // This is too late.
  expect intake.next_slab(at(10s)) == Slab { start: 0, slices: [:missing, cells(1)] }
}

test "a damaged answer is followed by the next request at once" {
  var intake = after([:damaged(0)])
  expect intake.request_or_give_up(at(0s)) == [0]
  intake.accept(:damaged(0), at(1s))
  expect intake.request_or_give_up(at(1s)) == [0]
}

test "a late, damaged answer leaves the last request its time" {
  var intake = after([:damaged(0), good(1)])
  expect intake.request_or_give_up(at(0s)) == [0] and intake.request_or_give_up(at(5s)) == [0]
  intake.accept(:damaged(0), at(6s))
  expect intake.request_or_give_up(at(6s)) == []

  intake.accept(good(0), at(7s))
  expect intake.next_slab(at(7s)) == Slab { start: 0, slices: [cells(0), cells(1)] }
}

test "the slices before an awaited one don't wait for it" {
  var intake = after([good(0), :damaged(1)])
  expect intake.request_or_give_up(at(0s)) == [1] and intake.next_deadline() == at(1s)
  expect intake.next_slab(at(1s)) == Slab { start: 0, slices: [cells(0)] }
}

test "draining hands over everything, and what's awaited is missing" {
  var intake = after([good(0), :damaged(1), good(2)])
  intake.drain(at(0s))
  expect intake.next_slab(at(0s)) == Slab { start: 0, slices: [cells(0), :missing] }
  expect intake.next_slab(at(0s)) == Slab { start: 2, slices: [cells(2)] }
}

// All that has passed between the scanner and the worker about one slice.
data History {
  known_at: MonotonicTime,  // When it first came, or was skipped.
  deliveries: Int = 0,
  is_settled: Bool = false,
  request_times: List<MonotonicTime> = [],
  answers: Int = 0,  // How many sendings came while a request was unanswered.
}

// A slice may come once, besides an answer to each request.
fn History.may_come(self) -> Bool { @deliveries <= @request_times.size }

// A plain model of the rules for waiting, which forgets nothing.
data Referee {
  patience: Patience,
  slices: List<History> = [],
  last_delivery: MonotonicTime = at(0s),
  was_copy: Bool = false,  // Whether nobody asked for the latest sending.
}

fn Referee.hear(edit self, message: Message, now: MonotonicTime) {
  match message {
    :slice(z, _) | :damaged(z) => {
      @slices.grow_to(z + 1, History { known_at: now })
      edit slice = @slices[z]
      @was_copy = not slice.may_come()
      if @was_copy { return }
      @last_delivery = now
      slice.deliveries += 1
      if slice.answers < slice.request_times.size { slice.answers += 1 }
      if message is :slice(_, _) or slice.deliveries > @patience.retries { slice.is_settled = true }
    }
    :paused(count) | :end(count) => @slices.grow_to(count, History { known_at: now })
  }
}

fn Referee.hear_last_byte(edit self, now: MonotonicTime) {
  if not @was_copy { @last_delivery = now }
}

// Returns the slices to request at this time, and those to give up.
fn Referee.decide(edit self, now: MonotonicTime) -> (List<Int>, List<Int>) {
  var requested = List<Int>(), given_up = List<Int>()
  for z in 0..@slices.size {
    edit slice = @slices[z]
    is_unanswered = slice.answers < slice.request_times.size
    is_recent = slice.request_times.any(time => now - time < @patience.timeout)
    has_timed_out = not is_recent and now - max(slice.known_at, @last_delivery) >= @patience.timeout
    if slice.is_settled { continue }

    if slice.request_times.size < @patience.retries {
      if is_unanswered and is_recent { continue }
      slice.request_times.push(now)
      requested.push(z)
    } else if has_timed_out {
      slice.is_settled = true
      given_up.push(z)
    }
  }

  (requested, given_up)
}

// Anything that keeps to the protocol: first sendings, answers, copies, and lines said again.
fn random_message(edit rng: random.Rng, intake: Intake) -> Message {
  scanned = intake.chaser.scanned()
  limit = if intake.has_ended { scanned } else { min(scanned + 2, intake.pause_at()) }
  z = max(limit - 1 - rng.below(8), 0)
  match rng.below(40) {
    0 if scanned > 0 => :end(scanned)
    0..=3 => :paused(limit)
    4..=19 => :damaged(z)
    else => :slice(z, [0])
  }
}

test "whatever the scanner sends, a slice is given up just when the rules say" (seed: u32) {
  policy = Policy { ..small, flush_after: 0s }
  patience = Patience { ..two_retries, retries: each(0..=3) }
  var rng = random.new(seed), intake = Intake.new(policy, patience), referee = Referee { patience }
  var is_unfinished = false  // Whether a slice of the wrong size has yet to end.
  for second in 0..200 {
    now = at(1s * second)
    var is_woken = intake.next_deadline() is some(deadline) and deadline <= now
    if rng.below(2) == 0 {
      if is_unfinished {
        referee.hear_last_byte(now)
        intake.note_arrival(:last_byte, now)
        is_unfinished = false
      } else {
        message = random_message(edit rng, intake)
        referee.hear(message, now)
        if message is :slice(z, _) | :damaged(z) { intake.note_arrival(:header(z), now) }
        intake.accept(message, now)
        is_unfinished = message is :damaged(_) and rng.below(2) == 0
      }

      // The next message may be in the same read, so nothing can be left until after it.
      expect chasing.awaited_in(intake.chaser) == referee.awaited()
      is_woken = true
    }

    (requested, given_up) = referee.decide(now)
    expect is_woken or (requested + given_up).is_empty()

    awaited = chasing.awaited_in(intake.chaser)
    expect intake.request_or_give_up(now) == requested
    expect awaited.filter(z => not chasing.awaited_in(intake.chaser).has(z)) == given_up

    while intake.next_slab(now) is some(slab) { intake.release(slab.start + slab.slices.size) }
    expect (intake.next_deadline() else MonotonicTime.distant_future()) > now  // It doesn't spin.
  }
}

fn Referee.awaited(self) -> List<Int> {
  List.filled_by(@slices.size, z => z).filter(z => not @slices[z].is_settled)
}
