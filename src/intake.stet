// Makes slabs of the slices that are ready, and keeps the scanner within the room for them and the
// core's end. It's told the time, and does no input or output.
import ./chasing { Chaser, Patience }
import ./progress { Progress }
import ./protocol { Arrival, Message, Violation }
import ./slabs { Slab }

// The upper limit only keeps the product of two counts in range.
pub type Count = Int where 1 <= it <= 1_000_000

pub data Policy { slab_size: Count, max_slabs: Count, flush_after: Duration }

// The slices before `joined` are done with. The chaser has the latest, and those in between are in
// slabs that are being labeled or joined.
pub type Intake {
  policy: Policy,
  joined: Size = 0,
  pub readonly chaser: Chaser,
  pub readonly progress: Progress,
  pub readonly has_ended: Bool = false,
  is_draining: Bool = false,
}
  // The slices that are held, in any stage, never come to more than `max_slabs` full slabs.
  claim @joined <= @chaser.start
    and @chaser.scanned() - @joined <= @policy.slab_size * @policy.max_slabs

  claim every method {
    @policy == old @policy and @chaser.patience == old @chaser.patience
  }
  claim every method except [release] { @joined == old @joined }
  claim every method except [accept, request_or_give_up, next_slab, drain] {
    identical(@chaser, old @chaser)
  }

  // Only the scanner can end the core, contradict that or make progress.
  claim every pub method except [accept, note_arrival] {
    @has_ended == old @has_ended and @progress == old @progress
  }

pub fn Intake.new(policy: Policy, patience: Patience) -> Intake {
  Intake { policy, chaser: Chaser(patience), progress: Progress() }
}

// The first slice that there's no room for. The scanner is told this ahead of time, since a request
// to pause that's sent once memory is full would come too late for the slices already on their way.
pub fn Intake.pause_at(self) -> Int { @joined + @policy.slab_size * @policy.max_slabs }

// Whether every slice of the core has gone into a slab.
pub fn Intake.is_finished(self) -> Bool { @has_ended and @chaser.start == @chaser.scanned() }

pub fn Intake.accept(edit self, take message: Message, now: MonotonicTime) {
  // A scanner that keeps to its pause is never refused.
  claim if old message is :slice(z, _) and z < old @pause_at() and not old @has_ended { succeeds }
  claim succeeds == (old self).has_room_for(old message)

  // The core ends only when the scanner says so. An END stands only until a message is refused for
  // contradicting it.
  claim @has_ended == (succeeds and (old @has_ended or old message is :end(_)))
  claim if succeeds and old message is :end(count) { @chaser.scanned() == count }
  claim if old @has_ended { @chaser.scanned() == old @chaser.scanned() }

  claim if fails { identical(@chaser, old @chaser) }
  claim if succeeds {
    @chaser.has_accepted(old @chaser, old message, now)
      and @progress == (old @progress).after_message(old message, old @chaser, now)
  }

  match message {
    :slice(z, _) | :damaged(z) => @check_room(z + 1)
    :paused(count) => @check_room(count)
    :end(count) => {
      if count < @chaser.scanned() { @refuse_end() }
      @check_room(count)
      @has_ended = true
    }
  }

  @progress = @progress.after_message(message, @chaser, now)
  @chaser.accept(message, now)
}

// Fails unless the scanner may have scanned this many slices.
fn Intake.check_room(edit self, count: Int) {
  if count <= @chaser.scanned() { return }
  if @has_ended { @refuse_end() }
  if count > @pause_at() { fail Violation.ignored_pause }
}

// The scanner has contradicted its END, so the core may go on beyond the slices that are known.
fn Intake.refuse_end(edit self) {
  @has_ended = false
  fail Violation.wrong_end
}

// The message goes beyond neither the slabs that may be held nor the core's end.
spec fn Intake.has_room_for(self, message: Message) -> Bool {
  known = @chaser.scanned()
  limit = if @has_ended { known } else { @joined + @policy.slab_size * @policy.max_slabs }
  match message {
    :slice(z, _) | :damaged(z) => z < limit
    :paused(count) => count <= limit
    :end(count) => known <= count <= limit
  }
}

pub fn Intake.note_arrival(edit self, arrival: Arrival, now: MonotonicTime) {
  // A slice contradicts an END from its header on.
  claim fails == (old @has_ended and arrival is :header(z) and z >= old @chaser.scanned())
  claim @has_ended == (succeeds and old @has_ended)
  claim @progress
    == if succeeds { (old @progress).after_arrival(arrival, @chaser, now) } else { old @progress }

  if @has_ended and arrival is :header(z) and z >= @chaser.scanned() { @refuse_end() }
  @progress = @progress.after_arrival(arrival, @chaser, now)
}

// Returns the slices to request now, and gives up on those whose last wait has timed out.
pub fn Intake.request_or_give_up(edit self, now: MonotonicTime) -> List<Int> {
  claim @chaser.has_requested(old @chaser, result, now)
  claim @chaser.has_given_up(old @chaser, @progress.delivered_at, now)

  @chaser.request_or_give_up(@progress.delivered_at, now)
}

// Returns the next slab if it's full, or if its first slice has waited long enough. Short slabs
// keep a slow scanner, or a slice that's awaited, from delaying the objects that ended before it.
pub fn Intake.next_slab(edit self, now: MonotonicTime) -> Slab? {
  // Each slab starts where the last one ended, so no slice is in two slabs or left out.
  claim if result is some(slab) {
    slab.start == old @chaser.start
      and slab.slices.size <= @policy.slab_size
      and @chaser.has_handed_on(old @chaser, slab.slices)
  }

  claim if result is none { identical(self, old self) }

  // It holds back slices only while their slab could still fill, and its first hasn't waited long.
  claim if result is none and @chaser.ready_since() is some(since) {
    now < since + @policy.flush_after
      and (any index in 0..@policy.slab_size { @chaser.ready(@chaser.start + index) is none })
      and (not (@has_ended or @is_draining) or any z: Int { @chaser.is_awaited(z) })
  }

  flush_time = try @flush_time()
  start = @chaser.start
  size = @chaser.ready_count(limit: @policy.slab_size)
  is_last = start + size == @chaser.scanned() and (@has_ended or @is_draining)
  if size < @policy.slab_size and not is_last and now < flush_time { return none }

  Slab { start, slices: @chaser.take_ready(size) }
}

fn Intake.flush_time(self) -> MonotonicTime? {
  since = try @chaser.ready_since()
  since + @policy.flush_after
}

// Stops waiting for the scanner, so that `next_slab` hands over all that's held.
pub fn Intake.drain(edit self, now: MonotonicTime) {
  claim @is_draining and @chaser.has_given_up_all(old @chaser)

  @is_draining = true
  @chaser.give_up_all(now)
}

// Frees the room of the slices before `end`, which have been joined.
pub fn Intake.release(edit self, end: Size) {
  require @joined <= end <= @chaser.start

  claim @joined == end

  @joined = end
}

// When there will be something to do even if nothing more arrives.
pub fn Intake.next_deadline(self) -> MonotonicTime? {
  // The worker never sleeps past the time to request a slice, to give one up or to flush a slab.
  claim every now: MonotonicTime {
    if @chaser.has_work(@progress.delivered_at, now) { result is some(time) and time <= now }
  }

  claim if @chaser.ready_since() is some(since) {
    result is some(time) and time <= since + @policy.flush_after
  }

  due = @chaser.next_deadline(@progress.delivered_at) else return @flush_time()
  min(due, @flush_time() else due)
}
