// Holds the scanner's slices in order, and chases those that were damaged or skipped until they
// come or are given up. It's told the time, and does no input or output.
import ./blocks { Slice }
import ./protocol { Message }

pub data Patience { timeout: Duration, retries: Size }

type Slot = awaited(Retry) | settled(slice: Slice, since: MonotonicTime)

// The requests for a slice that was damaged or skipped. Until `waits_until`, it's neither requested
// nor given up.
data Retry { requests: Size = 0, waits_until: MonotonicTime }

const at_once = MonotonicTime.distant_past()

// What the scanner may still send of a slice that it has passed: an answer to each request, and the
// first sending if it skipped that.
data Debt { answers: Size = 0, is_skipped: Bool = false }

// The slices before `start` have been handed on, and there's a slot for each of the others that the
// scanner has passed.
pub type Chaser {
  pub readonly patience: Patience,
  pub readonly start: Size = 0,
  slots: Deque<Slot> = Deque(),
  // A debt outlives its slot, since a scanner that answers in turn works through the requests that
  // we no longer need, too.
  debts: Map<Int, Debt> = Map(),
}
  claim every z, debt in @debts { debt != Debt {} and z < @start + @slots.size }
  claim every method { @patience == old @patience }

  // Only a message or a request changes what may come.
  claim every pub method except [accept, request_or_give_up] { identical(@debts, old @debts) }

  // A slice that has come, or been given up, stays as it is until it's handed on.
  claim every method except [take_ready] {
    @start == old @start
      and @slots.size >= old @slots.size
      and every index, slot in old @slots { slot is :awaited(_) or @slots[index] == slot }
  }

  // Only `request_or_give_up` counts a request, so nothing can give a slice its retries back, or
  // put off the next one.
  claim every method except [take_ready, request_or_give_up] {
    every index, slot in old @slots {
      if slot is :awaited(was) and @slots.get(index) is some(:awaited(retry)) {
        retry == was
          or (was.requests < @patience.retries and retry == Retry { ..was, waits_until: at_once })
      }
    }
  }

// What's ready to be handed on as slice `z`. It's none if that's still to come, or has gone.
pub spec fn Chaser.ready(self, z: Int) -> Slice? {
  if @slots.items().get(z - @start) is some(:settled(slice, _)) { slice } else { none }
}

pub spec fn Chaser.is_awaited(self, z: Int) -> Bool {
  @slots.items().get(z - @start) is some(:awaited(_))
}

// How many more times slice `z` may come, before any more are copies that nobody asked for.
pub spec fn Chaser.sendings_left(self, z: Int) -> Int {
  if z >= @start + @slots.size { return 1 }
  debt = @debts.get(z) else return 0
  debt.answers + if debt.is_skipped { 1 } else { 0 }
}

pub spec fn Chaser.has_asked_for(self, z: Int) -> Bool { @sendings_left(z) > 0 or @is_awaited(z) }

pub fn Chaser.new(patience: Patience) -> Chaser { Chaser { patience } }

// How many slices the scanner is known to have scanned.
pub fn Chaser.scanned(self) -> Int { @start + @slots.size }

// Whether slice `z`, if it came now, would be anything but a copy that nobody asked for.
pub fn Chaser.wants(self, z: Size) -> Bool {
  claim result == @has_asked_for(z)

  z >= @scanned() or @debts.has(z) or @slots.get(z - @start) is some(:awaited(_))
}

pub fn Chaser.accept(edit self, take message: Message, now: MonotonicTime) {
  claim @has_accepted(old self, old message, now)

  match take message {
    :slice(z, cells) => {
      @note_sending(z, now)
      if @slots.get(z - @start) is some(:awaited(_)) {
        @slots[z - @start] = :settled(:scanned(cells), now)
      }
    }
    :damaged(z) => {
      @note_sending(z, now)
      @note_damage(z, now)
    }
    :paused(count) | :end(count) => @skip_to(count, now)
  }
}

// Makes a slot for each slice before `end` that has none.
fn Chaser.skip_to(edit self, end: Size, now: MonotonicTime) {
  claim @scanned() == max(old @scanned(), end)
  claim @has_added_slots(old self, now)
  claim every z: Int {
    @debts.get(z)
      == if old @scanned() <= z < end {
        some(Debt { is_skipped: true })
      } else {
        (old @debts).get(z)
      }
  }

  while @start + @slots.size < end {
    z = @scanned()
    @slots.push_back(:awaited(Retry(@patience, now)))
    @debts[z] = Debt { is_skipped: true }
  }
}

// The slots are as they were, and any new ones are awaited from now.
spec fn Chaser.has_added_slots(self, was: Chaser, now: MonotonicTime) -> Bool {
  every index, slot in @slots {
    slot == (was.slots.get(index) else :awaited(Retry(@patience, now)))
  }
}

// With no retries, there's nothing to do for a skipped slice but wait for it.
fn Retry.new(patience: Patience, now: MonotonicTime) -> Retry {
  Retry { waits_until: if patience.retries == 0 { now + patience.timeout } else { at_once } }
}

// Slice `z` has come, good or damaged.
fn Chaser.note_sending(edit self, z: Size, now: MonotonicTime) {
  claim @scanned() == max(old @scanned(), z + 1)
  claim @has_added_slots(old self, now) and @counts_what_came(old self, :damaged(z))

  if z >= @scanned() {
    @skip_to(z, now)
    @slots.push_back(:awaited(Retry(@patience, now)))
    return
  }

  // A late slice can't be told from an answer, so it's taken for one, and the skip is used up last.
  edit debt = @debts.get(z) else return
  if debt.answers > 0 { debt.answers -= 1 } else { debt.is_skipped = false }
  if debt == Debt {} { _ = @debts.swap_remove(z) }
}

fn Chaser.note_damage(edit self, z: Size, now: MonotonicTime) {
  some(:awaited(retry)) = @slots.get(z - @start) else return
  debt = @debts.get(z) else Debt {}

  // A damaged answer to an earlier request doesn't cut short the wait for the latest one.
  if debt.answers > 0 { return }
  if retry.requests < @patience.retries {
    @slots[z - @start] = :awaited(Retry { ..retry, waits_until: at_once })
  } else if not debt.is_skipped {
    // It's given up here, so that it can't matter what else came in the same read.
    @slots[z - @start] = :settled(:missing, now)
  }
}

// What `accept` makes of `was`.
pub spec fn Chaser.has_accepted(self, was: Chaser, message: Message, now: MonotonicTime) -> Bool {
  @start == was.start
    and @has_slots_for(was, message)
    and @keeps_what_came(was, message)
    and @counts_what_came(was, message)
    and @starts_new_waits(was, now)
    and @times_what_settled(was, now)
}

spec fn Chaser.has_slots_for(self, was: Chaser, message: Message) -> Bool {
  match message {
    :slice(z, _) | :damaged(z) => @start + @slots.size == max(was.start + was.slots.size, z + 1)
    :paused(count) | :end(count) => @start + @slots.size == max(was.start + was.slots.size, count)
  }
}

// A good slice is kept at its own number, unless that's settled already. Nothing else is kept.
// A damaged one is given up just if it has no requests left, and may not come again.
spec fn Chaser.keeps_what_came(self, was: Chaser, message: Message) -> Bool {
  every z: Size {
    @ready(z)
      == if z < @start or was.ready(z) is not none {
        was.ready(z)
      } else if message is :slice(sent, cells) and sent == z {
        some(Slice.scanned(cells))
      } else if message == :damaged(z) and was.is_last_chance(z) {
        some(Slice.missing)
      } else {
        none
      }
  }
}

// Slice `z` has no requests left, and may come at most once more.
spec fn Chaser.is_last_chance(self, z: Int) -> Bool {
  used = if @slots.items().get(z - @start) is some(:awaited(retry)) { retry.requests } else { 0 }
  used >= @patience.retries and @sendings_left(z) <= 1
}

// A sending uses up one of its own slice's. Being skipped uses up none.
spec fn Chaser.counts_what_came(self, was: Chaser, message: Message) -> Bool {
  every z: Size {
    was.sendings_left(z) - @sendings_left(z)
      == if message is :slice(sent, _) | :damaged(sent) and sent == z {
        min(was.sendings_left(z), 1)
      } else {
        0
      }
  }
}

// A slice that's newly awaited has all of its requests to come, the first at once. If there are
// none, it has the timeout from now.
spec fn Chaser.starts_new_waits(self, was: Chaser, now: MonotonicTime) -> Bool {
  every index in was.slots.size..@slots.size {
    if @slots[index] is :awaited(retry) {
      retry.requests == 0
        and retry.waits_until
          == if @patience.retries > 0 { at_once } else { now + @patience.timeout }
    }
  }
}

// A slice's wait for its slab to fill starts when it comes or is given up.
spec fn Chaser.times_what_settled(self, was: Chaser, now: MonotonicTime) -> Bool {
  every index, slot in @slots {
    if slot is :settled(_, since) and was.slots.get(index) is not some(:settled(_, _)) {
      since == now
    }
  }
}

// When the slice is to be requested again or given up. It may be waiting its turn behind any
// number of other slices, so it isn't given up while the scanner is delivering those.
fn Retry.due(self, patience: Patience, delivered_at: MonotonicTime) -> MonotonicTime {
  if @requests < patience.retries { return @waits_until }
  max(@waits_until, delivered_at + patience.timeout)
}

// Returns the slices to request now, and gives up on those whose last wait has timed out.
pub fn Chaser.request_or_give_up(
  edit self,
  delivered_at: MonotonicTime,
  now: MonotonicTime,
) -> List<Int> {
  claim @has_requested(old self, result, now)
  claim @has_given_up(old self, delivered_at, now)

  var wanted = List<Int>()
  for index in 0..@slots.size {
    invariant every z in wanted { @start <= z < @start + index }
    invariant every k in index..@slots.size { @slots[k] == (old @slots)[k] }

    :awaited(retry) = @slots[index] else continue
    if now < retry.due(@patience, delivered_at) { continue }
    if retry.requests >= @patience.retries {
      @slots[index] = :settled(:missing, now)
      continue
    }

    @slots[index] =
      :awaited(Retry { requests: retry.requests + 1, waits_until: now + @patience.timeout })
    @debts.get_or_insert(@start + index, Debt {}).answers += 1
    wanted.push(@start + index)
  }

  wanted
}

// `wanted` has just the slices that were due, each once. Each of them may now come once more, and
// is a request closer to being given up.
pub spec fn Chaser.has_requested(self, was: Chaser, wanted: [Int], now: MonotonicTime) -> Bool {
  @start == was.start
    and @slots.size == was.slots.size
    and (every k in 1..wanted.size { wanted[k - 1] < wanted[k] })
    and (every z in wanted { @start <= z < @start + @slots.size })
    and (every index, slot in was.slots {
      wanted.has(@start + index) == slot.is_due(@patience, now)
    })
    and (every z: Int {
      @sendings_left(z) == was.sendings_left(z) + if wanted.has(z) { 1 } else { 0 }
    })
    and every index, slot in was.slots {
      if slot is :awaited(earlier) and @slots[index] is :awaited(retry) {
        retry
          == if slot.is_due(@patience, now) {
            Retry { requests: earlier.requests + 1, waits_until: now + @patience.timeout }
          } else {
            earlier
          }
      }
    }
}

// Just the slices that were lost have been given up.
pub spec fn Chaser.has_given_up(
  self,
  was: Chaser,
  delivered_at: MonotonicTime,
  now: MonotonicTime,
) -> Bool {
  @slots.size == was.slots.size and every index, slot in was.slots {
    if slot.is_lost(@patience, delivered_at, now) {
      @slots[index] == :settled(:missing, now)
    } else {
      (@slots[index] is :awaited(_)) == (slot is :awaited(_))
    }
  }
}

// Whether it's time to request the slice.
spec fn Slot.is_due(self, patience: Patience, now: MonotonicTime) -> Bool {
  self is :awaited(retry) and retry.requests < patience.retries and now >= retry.waits_until
}

// A slice that may still come is given up just when its requests are used up, and the timeout has
// passed since both the last delivery and its last request, or the skip if there was no request.
spec fn Slot.is_lost(
  self,
  patience: Patience,
  delivered_at: MonotonicTime,
  now: MonotonicTime,
) -> Bool {
  self is :awaited(retry)
    and retry.requests >= patience.retries
    and now >= retry.waits_until
    and now >= delivered_at + patience.timeout
}

// Whether it's time to request some slice, or to give one up.
pub spec fn Chaser.has_work(self, delivered_at: MonotonicTime, now: MonotonicTime) -> Bool {
  any slot in @slots {
    slot.is_due(@patience, now) or slot.is_lost(@patience, delivered_at, now)
  }
}

// When `request_or_give_up` will have something to do, if nothing more arrives.
pub fn Chaser.next_deadline(self, delivered_at: MonotonicTime) -> MonotonicTime? {
  claim every now: MonotonicTime {
    if @has_work(delivered_at, now) { result is some(time) and time <= now }
  }

  var deadline: MonotonicTime? = none
  for slot in @slots {
    :awaited(retry) = slot else continue
    due = retry.due(@patience, delivered_at)
    deadline = min(deadline else due, due)
  }

  deadline
}

// The first slice that `give_up_all` would lose.
pub fn Chaser.first_awaited(self) -> Int? {
  claim if result is some(z) { @is_awaited(z) }
  claim every index, slot in @slots {
    if slot is :awaited(_) { result is some(z) and z <= @start + index }
  }

  for index, slot in @slots {
    if slot is :awaited(_) { return @start + index }
  }

  none
}

pub fn Chaser.give_up_all(edit self, now: MonotonicTime) {
  claim @has_given_up_all(old self)

  for index in 0..@slots.size {
    invariant every k, slot in old @slots {
      @slots[k] == if k < index and slot is :awaited(_) { :settled(:missing, now) } else { slot }
    }

    if @slots[index] is :awaited(_) { @slots[index] = :settled(:missing, now) }
  }
}

// The slices that were awaited are missing, and the others are as they were.
pub spec fn Chaser.has_given_up_all(self, was: Chaser) -> Bool {
  @start == was.start
    and @slots.size == was.slots.size
    and identical(@debts, was.debts)
    and every index, slot in was.slots {
      if slot is :awaited(_) {
        @slots[index] is :settled(:missing, _)
      } else {
        @slots[index] == slot
      }
    }
}

// When the slice that's next in line came or was given up, if it has.
pub fn Chaser.ready_since(self) -> MonotonicTime? {
  claim (result is none) == (@ready(@start) is none)
  claim if @slots.first() is some(:settled(_, since)) { result == since }

  some(:settled(_, since)) = @slots.first() else return none
  since
}

// How many of the slices that are next in line are ready, up to `limit`.
pub fn Chaser.ready_count(self, limit: Size) -> Size {
  var count = 0
  while count < limit and @slots.get(count) is some(:settled(_, _)) { count += 1 }
  count
}

// Hands on the next `count` slices, which have to be ready.
pub fn Chaser.take_ready(edit self, count: Size) -> List<Slice> {
  claim result.size == count and @has_handed_on(old self, result)

  var slices = List<Slice>()
  for _ in 0..count {
    some(:settled(slice, _)) = take @slots.pop_front() else panic("the ready slots are settled")
    slices.push(slice)
    @start += 1
  }

  slices
}

// These are the slices that were next in line, and the rest are as they were.
pub spec fn Chaser.has_handed_on(self, was: Chaser, slices: [Slice]) -> Bool {
  slices.size <= was.slots.size
    and @start == was.start + slices.size
    and @slots.items() == was.slots.items()[slices.size..]
    and identical(@debts, was.debts)
    and every index, slice in slices { was.ready(was.start + index) == slice }
}
