// Gathers slices into slabs, and decides which to request again and where the scanner has to pause.
// It's told the time, and does no input or output.
import ./blocks { Slice }
import ./protocol { Arrival, Message, Violation }
import ./slabs { Slab }

// The upper limit only keeps the product of two counts in range.
pub type Count = Int where 1 <= it <= 1_000_000

pub data Policy {
  slab_size: Count,
  max_slabs: Count,
  flush_after: Duration,
  timeout: Duration,
  retries: Size,
}

type Slot = awaited(Retry) | settled(slice: Slice, since: MonotonicTime)

// The requests for a slice that was damaged or skipped. Until `waits_until`, it's neither requested
// nor given up.
data Retry { requests: Size = 0, waits_until: MonotonicTime }

const at_once = MonotonicTime.distant_past()

// What the scanner may still send of a slice that it has passed: an answer to each request, and the
// first sending if it skipped that.
data Debt { answers: Size = 0, is_skipped: Bool = false }

spec fn Debt.sendings(self) -> Int {
  @answers + if @is_skipped { 1 } else { 0 }
}

// The slices before `joined` are done with. Those from there to `start` are in slabs that are being
// labeled or joined, and the rest are in `slots`.
pub type Intake {
  policy: Policy,
  joined: Size = 0,
  start: Size = 0,
  slots: Deque<Slot> = Deque(),
  // A debt outlives its slot, since a scanner that answers in turn works through the requests that
  // we no longer need, too.
  debts: Map<Int, Debt> = Map(),
  // When it last sent something that we asked for.
  delivered_at: MonotonicTime = MonotonicTime.distant_past(),
  // When it last sent any of such a thing, or said that it had scanned more.
  pub readonly progressed_at: MonotonicTime = MonotonicTime.distant_past(),
  is_arrival_wanted: Bool = false,  // Whether we asked for the slice whose header came last.
  pub readonly has_ended: Bool = false,
  is_draining: Bool = false,
}
  // The slices that are held, in any stage, never come to more than `max_slabs` full slabs.
  claim @joined <= @start
    and @start + @slots.size - @joined <= @policy.slab_size * @policy.max_slabs

  claim every z, debt in @debts { debt.sendings() > 0 and z < @start + @slots.size }

  // Only a message or a request changes what may come.
  claim every method except [accept, note_sending, note_scanned, request_or_give_up] {
    every z: Int { @sendings_left(z) == (old self).sendings_left(z) }
  }

  // A slice that has come, or been given up, stays as it is until it goes into a slab.
  claim every method except [next_slab] {
    @start == old @start
      and @slots.size >= old @slots.size
      and every index, slot in old @slots { slot is :awaited(_) or @slots[index] == slot }
  }

  // Only `request_or_give_up` counts a request, so nothing can give a slice its retries back, or
  // put off the next one.
  claim every method except [next_slab, request_or_give_up] {
    every index, slot in old @slots {
      if slot is :awaited(was) and @slots.get(index) is some(:awaited(retry)) {
        retry == was
          or (was.requests < @policy.retries and retry == Retry { ..was, waits_until: at_once })
      }
    }
  }

  claim every method except [release] { @joined == old @joined }
  claim every method { @policy == old @policy }

  // Only the scanner can end the core, contradict that, or deliver anything.
  claim every method except [accept, note_sending, note_scanned, note_arrival, refuse_end] {
    @has_ended == old @has_ended
  }

  claim every method except [accept, note_sending, note_arrival] {
    @delivered_at == old @delivered_at
  }

  claim every method except [note_arrival] { @is_arrival_wanted == old @is_arrival_wanted }

  // Only what the scanner sends is progress.
  claim every method except [accept, note_sending, note_arrival] {
    @progressed_at == old @progressed_at
  }

// What's ready to go into a slab as slice `z`. It's none if that's still to come, or has gone.
spec fn Intake.ready(self, z: Int) -> Slice? {
  if @slots.items().get(z - @start) is some(:settled(slice, _)) { slice } else { none }
}

// How many more times slice `z` may come, before any more are copies that nobody asked for.
spec fn Intake.sendings_left(self, z: Int) -> Int {
  if z >= @start + @slots.size { 1 } else { (@debts.get(z) else Debt {}).sendings() }
}

// Slice `z` has no requests left, and may come at most once more.
spec fn Intake.is_last_chance(self, z: Int) -> Bool {
  used = if @slots.items().get(z - @start) is some(:awaited(retry)) { retry.requests } else { 0 }
  used >= @policy.retries and @sendings_left(z) <= 1
}

pub fn Intake.new(policy: Policy) -> Intake { Intake { policy } }

// How many slices the scanner is known to have scanned.
pub fn Intake.scanned(self) -> Int { @start + @slots.size }

// The first slice that there's no room for. The scanner is told this ahead of time, since a request
// to pause that's sent once memory is full would come too late for the slices already on their way.
pub fn Intake.pause_at(self) -> Int { @joined + @policy.slab_size * @policy.max_slabs }

// Whether every slice of the core has gone into a slab.
pub fn Intake.is_finished(self) -> Bool { @has_ended and @slots.is_empty() }

pub fn Intake.accept(edit self, take message: Message, now: MonotonicTime) {
  // A scanner that keeps to its pause is never refused.
  claim if old message is :slice(z, _) and z < old @pause_at() and not old @has_ended { succeeds }
  claim succeeds == (old self).has_room_for(old message)

  // A good slice is kept at its own number, unless that's settled already. Nothing else is kept.
  // A damaged one is given up just if it has no requests left, and may not come again.
  claim every z: Size {
    if succeeds and z >= @start and (old self).ready(z) is none {
      @ready(z)
        == if old message is :slice(sent, cells) and sent == z {
          some(Slice.scanned(cells))
        } else if old message == :damaged(z) and (old self).is_last_chance(z) {
          some(Slice.missing)
        } else {
          none
        }
    }
  }

  // A sending uses up one of its own slice's. Being skipped uses up none.
  claim every z: Size {
    (old self).sendings_left(z) - @sendings_left(z)
      == if succeeds and is_sending_of(old message, z) {
        min((old self).sendings_left(z), 1)
      } else {
        0
      }
  }

  // A slice that's newly awaited has all of its requests to come, the first at once. If there are
  // none, it has the timeout from now.
  claim every index in old @slots.size..@slots.size {
    if @slots[index] is :awaited(retry) {
      retry.requests == 0
        and retry.waits_until == if @policy.retries > 0 { at_once } else { now + @policy.timeout }
    }
  }

  claim are_newly_settled_at(now, @slots.items(), old @slots.items())
  claim if fails { @slots.items() == old @slots.items() }

  // The core ends only when the scanner says so, and then there's a place for each of its slices.
  // An END stands only until a message is refused for contradicting it.
  claim @has_ended == (succeeds and (old @has_ended or old message is :end(_)))
  claim if succeeds and old message is :end(count) { @scanned() == count }
  claim if old @has_ended { @scanned() == old @scanned() }

  // A new slice, an awaited one or an answer starts the wait again, and nothing else does.
  claim if succeeds {
    @delivered_at == if (old self).has_asked_for(old message) { now } else { old @delivered_at }
  }

  // Those are progress, and so is a PAUSED that tells of more slices. Nothing else is.
  claim if succeeds {
    @progressed_at == if (old self).is_progress(old message) { now } else { old @progressed_at }
  }

  // A scanner that gets any further has made progress, unless it has ended.
  claim if succeeds and @scanned() > old @scanned() { @has_ended or @progressed_at == now }

  // One that says the same thing again hasn't, unless it still owes that slice.
  claim if succeeds and old message is :paused(_) | :end(_) { not @is_progress(old message) }
  claim if succeeds and old message is :slice(z, _) {
    @is_progress(old message) == (@sendings_left(z) > 0)
  }

  match take message {
    :slice(z, cells) => {
      @note_sending(z, now)
      if @slots.get(z - @start) is some(:awaited(_)) {
        @slots[z - @start] = :settled(:scanned(cells), now)
      }
    }
    :damaged(z) => {
      @note_sending(z, now)

      // A damaged answer to an earlier request doesn't cut short the wait for the latest one.
      debt = @debts.get(z) else Debt {}
      if debt.answers > 0 { return }
      some(:awaited(retry)) = @slots.get(z - @start) else return

      if retry.requests < @policy.retries {
        @slots[z - @start] = :awaited(Retry { ..retry, waits_until: at_once })
      } else if not debt.is_skipped {
        // It's given up here, so that it can't matter what else came in the same read.
        @slots[z - @start] = :settled(:missing, now)
      }
    }
    :paused(count) => {
      if count > @scanned() { @progressed_at = now }
      @note_scanned(count, now)
    }
    :end(count) => {
      if count < @scanned() { @refuse_end() }
      @note_scanned(count, now)
      @has_ended = true
    }
  }
}

spec fn is_sending_of(message: Message, z: Int) -> Bool {
  message is :slice(sent, _) | :damaged(sent) and sent == z
}

// The message goes beyond neither the slabs that may be held nor the core's end.
spec fn Intake.has_room_for(self, message: Message) -> Bool {
  known = @start + @slots.size
  limit = if @has_ended { known } else { @joined + @policy.slab_size * @policy.max_slabs }
  match message {
    :slice(z, _) | :damaged(z) => z < limit
    :paused(count) => count <= limit
    :end(count) => known <= count <= limit
  }
}

// A slice's wait for its slab to fill starts when it comes or is given up.
spec fn are_newly_settled_at(now: MonotonicTime, slots: [Slot], were: [Slot]) -> Bool {
  every index, slot in slots {
    if slot is :settled(_, since) and were.get(index) is not some(:settled(_, _)) { since == now }
  }
}

spec fn Intake.has_asked_for(self, message: Message) -> Bool {
  match message {
    :slice(z, _) | :damaged(z) => {
      @sendings_left(z) > 0 or @slots.get(z - @start) is some(:awaited(_))
    }
    :paused(_) | :end(_) => false
  }
}

spec fn Intake.is_progress(self, message: Message) -> Bool {
  @has_asked_for(message) or (message is :paused(count) and count > @start + @slots.size)
}

// More of a slice has come.
pub fn Intake.note_arrival(edit self, arrival: Arrival, now: MonotonicTime) {
  // A slice contradicts an END from its header on.
  claim fails == (old @has_ended and arrival is :header(z) and z >= old @scanned())
  claim @has_ended == (succeeds and old @has_ended)

  // Each part of a slice is progress just if the slice was asked for when its header came. The
  // last is a delivery too.
  claim if succeeds {
    @is_arrival_wanted
      == if arrival is :header(z) {
        (old self).has_asked_for(:damaged(z))
      } else {
        old @is_arrival_wanted
      }
  }

  claim @progressed_at == if succeeds and @is_arrival_wanted { now } else { old @progressed_at }
  claim @delivered_at
    == if @is_arrival_wanted and arrival is :last_byte { now } else { old @delivered_at }
  claim @slots.items() == old @slots.items()

  if arrival is :header(z) {
    if @has_ended and z >= @scanned() { @refuse_end() }
    @is_arrival_wanted = @wants(z)
  }

  if not @is_arrival_wanted { return }
  @progressed_at = now
  if arrival is :last_byte { @delivered_at = now }
}

// The scanner has contradicted its END, so the core may go on beyond the slices that are known.
fn Intake.refuse_end(edit self) {
  @has_ended = false
  fail Violation.wrong_end
}

// Whether slice `z`, if it came now, would be anything but a copy that nobody asked for.
fn Intake.wants(self, z: Size) -> Bool {
  z >= @scanned() or @debts.has(z) or @slots.get(z - @start) is some(:awaited(_))
}

// Makes a slot for each of the first `count` slices. The new ones were skipped, except for `sent`.
fn Intake.note_scanned(edit self, count: Int, now: MonotonicTime, sent: Int? = none) {
  claim every index in old @slots.size..@slots.size {
    @slots[index] == :awaited(Retry(@policy, now))
  }

  claim every z: Size { @ready(z) == (old self).ready(z) }
  claim every z: Int {
    @debts.get(z)
      == if old @scanned() <= z < @scanned() and sent != z {
        some(Debt { is_skipped: true })
      } else {
        (old @debts).get(z)
      }
  }

  if count <= @scanned() { return }
  if @has_ended { @refuse_end() }
  if count > @pause_at() { fail Violation.ignored_pause }
  while @start + @slots.size < count {
    if sent != @scanned() { @debts[@scanned()] = Debt { is_skipped: true } }
    @slots.push_back(:awaited(Retry(@policy, now)))
  }
}

// A slice has come, good or damaged. It's a delivery unless it's a copy that nobody asked for.
fn Intake.note_sending(edit self, z: Size, now: MonotonicTime) {
  claim every other: Size { @ready(other) == (old self).ready(other) }
  claim if succeeds { z < @start + @slots.size }
  claim every index in old @slots.size..@slots.size {
    @slots[index] == :awaited(Retry(@policy, now))
  }

  @note_scanned(z + 1, now, sent: z)
  if @wants(z) {
    @delivered_at = now
    @progressed_at = now
  }

  // A late slice can't be told from an answer, so it's taken for one, and the skip is used up last.
  edit debt = @debts.get(z) else return
  if debt.answers > 0 { debt.answers -= 1 } else { debt.is_skipped = false }
  if debt == Debt {} { _ = @debts.swap_remove(z) }
}

// With no retries, there's nothing to do for a skipped slice but wait for it.
fn Retry.new(policy: Policy, now: MonotonicTime) -> Retry {
  Retry { waits_until: if policy.retries == 0 { now + policy.timeout } else { at_once } }
}

// When the slice is to be requested again or given up. It may be waiting its turn behind any
// number of other slices, so it isn't given up while the scanner is delivering those.
fn Retry.due(self, policy: Policy, delivered_at: MonotonicTime) -> MonotonicTime {
  if @requests < policy.retries { return @waits_until }
  max(@waits_until, delivered_at + policy.timeout)
}

// Returns the slices to request now, and gives up on those whose last wait has timed out.
pub fn Intake.request_or_give_up(edit self, now: MonotonicTime) -> List<Int> {
  claim @slots.size == old @slots.size
  claim are_newly_settled_at(now, @slots.items(), old @slots.items())

  // Each request lets its slice come once more.
  claim every z: Int {
    @sendings_left(z) == (old self).sendings_left(z) + if result.has(z) { 1 } else { 0 }
  }

  // No slice is listed twice.
  claim every k in 1..result.size { result[k - 1] < result[k] }

  // It requests just the awaited slices that are due, and gives up just those that are lost.
  claim every z in result { @start <= z < @start + @slots.size }
  claim every index, slot in old @slots { result.has(@start + index) == slot.is_due(@policy, now) }
  claim every index, slot in old @slots {
    if slot.is_lost(@policy, @delivered_at, now) {
      @slots[index] is :settled(:missing, _)
    } else {
      (@slots[index] is :awaited(_)) == (slot is :awaited(_))
    }
  }

  claim every index, slot in old @slots {
    if slot is :awaited(was) and @slots[index] is :awaited(retry) {
      retry
        == if slot.is_due(@policy, now) {
          Retry { requests: was.requests + 1, waits_until: now + @policy.timeout }
        } else {
          was
        }
    }
  }

  var wanted = List<Int>()
  for index in 0..@slots.size {
    invariant every z in wanted { @start <= z < @start + index }
    invariant every k in index..@slots.size { @slots[k] == (old @slots)[k] }

    :awaited(retry) = @slots[index] else continue
    if now < retry.due(@policy, @delivered_at) { continue }
    if retry.requests >= @policy.retries {
      @slots[index] = :settled(:missing, now)
      continue
    }

    @slots[index] =
      :awaited(Retry { requests: retry.requests + 1, waits_until: now + @policy.timeout })
    @debts.get_or_insert(@start + index, Debt {}).answers += 1
    wanted.push(@start + index)
  }

  wanted
}

// Whether it's time to request the slice.
spec fn Slot.is_due(self, policy: Policy, now: MonotonicTime) -> Bool {
  self is :awaited(retry) and retry.requests < policy.retries and now >= retry.waits_until
}

// A slice that may still come is given up just when its requests are used up, and the timeout has
// passed since both the last delivery and its last request, or the skip if there was no request.
spec fn Slot.is_lost(
  self,
  policy: Policy,
  delivered_at: MonotonicTime,
  now: MonotonicTime,
) -> Bool {
  self is :awaited(retry)
    and retry.requests >= policy.retries
    and now >= retry.waits_until
    and now >= delivered_at + policy.timeout
}

// Returns the next slab if it's full, or if its first slice has waited long enough. Short slabs
// keep a slow scanner, or a slice that's awaited, from delaying the objects that ended before it.
pub fn Intake.next_slab(edit self, now: MonotonicTime) -> Slab? {
  // Each slab starts where the last one ended, so no slice is in two slabs or left out.
  claim if result is some(slab) {
    slab.start == old @start
      and @start == slab.start + slab.slices.size
      and slab.slices.size <= min(@policy.slab_size, old @slots.size)
      and @slots.items() == (old @slots.items())[slab.slices.size..]
  }

  claim if result is some(slab) {
    every index, slice in slab.slices { (old self).ready(slab.start + index) == slice }
  }

  claim if result is none { identical(self, old self) }

  // It holds back slices only while their slab could still fill, and its first hasn't waited long.
  claim if result is none and @slots.first() is some(:settled(_, since)) {
    now < since + @policy.flush_after
      and (any index in 0..@policy.slab_size { @ready(@start + index) is none })
      and (not (@has_ended or @is_draining) or any slot in @slots { slot is :awaited(_) })
  }

  flush_time = try @flush_time()
  size = @ready_count()
  is_last = size == @slots.size and (@has_ended or @is_draining)
  if size < @policy.slab_size and not is_last and now < flush_time { return none }

  start = @start
  var slices = List<Slice>()
  for _ in 0..size {
    some(:settled(slice, _)) = take @slots.pop_front() else panic("the ready slots are settled")
    slices.push(slice)
  }

  @start += size
  Slab { start, slices }
}

// How many slices the next slab would have, if it went now.
fn Intake.ready_count(self) -> Size {
  var count = 0
  while count < @policy.slab_size and @slots.get(count) is some(:settled(_, _)) { count += 1 }
  count
}

fn Intake.flush_time(self) -> MonotonicTime? {
  some(:settled(_, since)) = @slots.first() else return none
  since + @policy.flush_after
}

// The first slice that would be missing if the worker drained now, and isn't yet.
pub fn Intake.first_awaited(self) -> Int? {
  claim if result is some(z) { @slots.get(z - @start) is some(:awaited(_)) }
  claim every index, slot in @slots {
    if slot is :awaited(_) { result is some(z) and z <= @start + index }
  }

  for index, slot in @slots {
    if slot is :awaited(_) { return @start + index }
  }

  none
}

// Stops waiting for the scanner, so that `next_slab` hands over all that's held.
pub fn Intake.drain(edit self, now: MonotonicTime) {
  claim @is_draining and @slots.size == old @slots.size
  claim every index, slot in old @slots {
    if slot is :awaited(_) { @slots[index] is :settled(:missing, _) }
  }

  @is_draining = true
  for index in 0..@slots.size {
    invariant every k, slot in old @slots {
      @slots[k] == if k < index and slot is :awaited(_) { :settled(:missing, now) } else { slot }
    }

    if @slots[index] is :awaited(_) { @slots[index] = :settled(:missing, now) }
  }
}

// Frees the room of the slices before `end`, which have been joined.
pub fn Intake.release(edit self, end: Size) {
  require @joined <= end <= @start

  claim @joined == end and @slots.items() == old @slots.items()

  @joined = end
}

// When there will be something to do even if nothing more arrives.
pub fn Intake.next_deadline(self) -> MonotonicTime? {
  // The worker never sleeps past the time to request a slice, to give one up or to flush a slab.
  claim every now: MonotonicTime {
    every slot in @slots {
      if slot.is_due(@policy, now) or slot.is_lost(@policy, @delivered_at, now) {
        result is some(time) and time <= now
      }
    }
  }

  claim if @slots.first() is some(:settled(_, since)) {
    result is some(time) and time <= since + @policy.flush_after
  }

  var deadline = @flush_time()
  for slot in @slots {
    :awaited(retry) = slot else continue
    due = retry.due(@policy, @delivered_at)
    deadline = min(deadline else due, due)
  }

  deadline
}
