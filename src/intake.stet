// Gathers slices into slabs, and decides which to request again and where the scanner has to pause.
// It's told the time, and does no input or output.
import ./blocks { Slice }
import ./protocol { Message, Violation }
import ./slabs { Slab }

// The upper limit only keeps the product of two counts in range.
pub type Count = Int where 1 <= it <= 1_000_000

pub data Policy {
  slab_size: Count,
  max_slabs: Count,
  flush_after: Duration,
  timeout: Duration,
  retries: Size,
}

type Slot = awaited(Retry) | settled(slice: Slice, since: MonotonicTime)

// The requests for a slice that was damaged or skipped. At `due`, it's requested again or given up.
data Retry { requests: Size = 0, unanswered: Size = 0, due: MonotonicTime }

// The slices before `joined` are done with. Those from there to `start` are in slabs that are being
// labeled or joined, and the rest are in `slots`.
pub type Intake {
  policy: Policy,
  joined: Size = 0,
  start: Size = 0,
  slots: Deque<Slot> = Deque(),
  pub readonly has_ended: Bool = false,
  is_draining: Bool = false,
}
  // The slices that are held, in any stage, never come to more than `max_slabs` full slabs.
  claim @joined <= @start
    and @start + @slots.size - @joined <= @policy.slab_size * @policy.max_slabs

pub fn Intake.new(policy: Policy) -> Intake { Intake { policy } }

// How many slices the scanner is known to have scanned.
pub fn Intake.scanned(self) -> Int { @start + @slots.size }

// The first slice that there's no room for. The scanner is told this ahead of time, since a request
// to pause that's sent once memory is full would come too late for the slices already on their way.
pub fn Intake.pause_at(self) -> Int { @joined + @policy.slab_size * @policy.max_slabs }

// Whether every slice of the core has gone into a slab.
pub fn Intake.is_finished(self) -> Bool { @has_ended and @slots.is_empty() }

pub fn Intake.accept(edit self, take message: Message, now: MonotonicTime) {
  // A scanner that keeps to its pause is never refused.
  claim if old message is :slice(z, _) and z < old @pause_at() and not old @has_ended { succeeds }

  match take message {
    :slice(z, cells) => {
      @note_scanned(z + 1, now)
      if @slots.get(z - @start) is some(:awaited(_)) {
        @slots[z - @start] = :settled(:scanned(cells), now)
      }
    }
    :damaged(z) => {
      @note_scanned(z + 1, now)
      if edit @slots.get(z - @start) is some(:awaited(retry)) { retry.note_damaged(now) }
    }
    :paused(count) => @note_scanned(count, now)
    :end(count) => {
      if count < @scanned() { fail Violation.wrong_end }
      @note_scanned(count, now)
      @has_ended = true
    }
  }
}

// Makes a slot for each of the first `count` slices, including any that the scanner skipped.
fn Intake.note_scanned(edit self, count: Int, now: MonotonicTime) {
  if count <= @scanned() { return }
  if @has_ended { fail Violation.wrong_end }
  if count > @pause_at() { fail Violation.ignored_pause }
  while @start + @slots.size < count { @slots.push_back(:awaited(Retry { due: now })) }
}

// A damaged answer to an earlier request doesn't cut short the wait for the latest one.
fn Retry.note_damaged(edit self, now: MonotonicTime) {
  if @unanswered > 0 { @unanswered -= 1 }
  if @unanswered == 0 { @due = now }
}

// Returns the slices to request now, and gives up on those whose last request has failed.
pub fn Intake.next_requests(edit self, now: MonotonicTime) -> List<Int> {
  var wanted = List<Int>()
  for index in 0..@slots.size {
    if @slots[index].request_if_due(@policy, now) { wanted.push(@start + index) }
  }

  wanted
}

fn Slot.request_if_due(edit self, policy: Policy, now: MonotonicTime) -> Bool {
  claim result == (old self is :awaited(was) and was.due <= now and was.requests < policy.retries)
  claim if old self is :settled(_, _) { self == old self }

  // Each wait that runs out brings the slice closer to being given up.
  claim if old self is :awaited(was) and was.due <= now and self is :awaited(retry) {
    was.requests < retry.requests <= policy.retries and retry.due == now + policy.timeout
  }

  :awaited(Retry { requests, unanswered, due }) = self else return false
  if now < due { return false }
  if requests >= policy.retries {
    self = :settled(:missing, now)
    return false
  }

  self = :awaited(Retry {
    requests: requests + 1,
    unanswered: unanswered + 1,
    due: now + policy.timeout,
  })

  true
}

// Returns the next slab if it's full, or if its first slice has waited long enough. Short slabs
// keep a slow scanner, or a slice that's awaited, from delaying the objects that ended before it.
pub fn Intake.next_slab(edit self, now: MonotonicTime) -> Slab? {
  flush_time = try @flush_time()
  size = @ready_count()
  is_last = size == @slots.size and (@has_ended or @is_draining)
  if size < @policy.slab_size and not is_last and now < flush_time { return none }

  start = @start
  var slices = List<Slice>()
  for _ in 0..size {
    some(:settled(slice, _)) = take @slots.pop_front() else panic("the ready slots are settled")
    slices.push(slice)
  }

  @start += size
  Slab { start, slices }
}

// How many slices the next slab would have, if it went now.
fn Intake.ready_count(self) -> Size {
  var count = 0
  while count < @policy.slab_size and @slots.get(count) is some(:settled(_, _)) { count += 1 }
  count
}

fn Intake.flush_time(self) -> MonotonicTime? {
  some(:settled(_, since)) = @slots.first() else return none
  since + @policy.flush_after
}

// Stops waiting for the scanner, so that `next_slab` hands over all that's held.
pub fn Intake.drain(edit self, now: MonotonicTime) {
  @is_draining = true
  for index in 0..@slots.size {
    if @slots[index] is :awaited(_) { @slots[index] = :settled(:missing, now) }
  }
}

// Frees the room of the slices before `end`, which have been joined.
pub fn Intake.release(edit self, end: Size) {
  require @joined <= end <= @start

  @joined = end
}

// When there will be something to do even if nothing more arrives.
pub fn Intake.next_deadline(self) -> MonotonicTime? {
  var deadline = @flush_time()
  for slot in @slots {
    if slot is :awaited(retry) { deadline = min(deadline else retry.due, retry.due) }
  }

  deadline
}
