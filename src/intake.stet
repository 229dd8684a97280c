// Gathers slices into slabs, and decides where the scanner has to pause. It's told the time, and
// does no input or output.
import ./blocks { Slice }
import ./protocol { Message, Violation }
import ./slabs { Slab }

// The upper limit only keeps the product of two counts in range.
pub type Count = Int where 1 <= it <= 1_000_000

pub data Policy { slab_size: Count, max_slabs: Count, flush_after: Duration }

data Slot { slice: Slice, since: MonotonicTime }

// The slices before `joined` are done with. Those from there to `start` are in slabs that are being
// labeled or joined, and the rest are in `slots`.
pub type Intake {
  policy: Policy,
  joined: Size = 0,
  start: Size = 0,
  slots: Deque<Slot> = Deque(),
  pub readonly has_ended: Bool = false,
  is_draining: Bool = false,
}

pub fn Intake.new(policy: Policy) -> Intake { Intake { policy } }

// How many slices the scanner is known to have scanned.
pub fn Intake.scanned(self) -> Int { @start + @slots.size }

// The first slice that there's no room for. The scanner is told this ahead of time, since a request
// to pause that's sent once memory is full would come too late for the slices already on their way.
pub fn Intake.pause_at(self) -> Int { @joined + @policy.slab_size * @policy.max_slabs }

// Whether every slice of the core has gone into a slab.
pub fn Intake.is_finished(self) -> Bool { @has_ended and @slots.is_empty() }

pub fn Intake.accept(edit self, take message: Message, now: MonotonicTime) {
  match take message {
    :slice(z, cells) => {
      is_new = z >= @scanned()
      @note_scanned(z + 1, now)
      if is_new { @slots[z - @start].slice = :scanned(cells) }
    }
    :damaged(z) => @note_scanned(z + 1, now)
    :paused(count) => @note_scanned(count, now)
    :end(count) => {
      if count < @scanned() { fail Violation.wrong_end }
      @note_scanned(count, now)
      @has_ended = true
    }
  }
}

// Makes a slot for each of the first `count` slices, including any that the scanner skipped.
fn Intake.note_scanned(edit self, count: Int, now: MonotonicTime) {
  if count <= @scanned() { return }
  if @has_ended { fail Violation.wrong_end }
  if count > @pause_at() { fail Violation.ignored_pause }
  while @start + @slots.size < count { @slots.push_back(Slot { slice: :missing, since: now }) }
}

// Returns the next slab if it's full, or if its first slice has waited long enough. Short slabs
// keep a slow scanner from delaying the reports.
pub fn Intake.next_slab(edit self, now: MonotonicTime) -> Slab? {
  flush_time = try @next_deadline()
  may_grow = @slots.size < @policy.slab_size and not @has_ended and not @is_draining
  if may_grow and now < flush_time { return none }

  start = @start
  var slices = List<Slice>()
  while slices.size < @policy.slab_size and take @slots.pop_front() is some(slot) {
    slices.push(slot.slice)
  }

  @start += slices.size
  Slab { start, slices }
}

// Stops waiting for the scanner, so that `next_slab` hands over all that's held.
pub fn Intake.drain(edit self) { @is_draining = true }

// Frees the room of the slices before `end`, which have been joined.
pub fn Intake.release(edit self, end: Size) {
  require @joined <= end <= @start

  @joined = end
}

// When there will be something to do even if nothing more arrives.
pub fn Intake.next_deadline(self) -> MonotonicTime? {
  (try @slots.first()).since + @policy.flush_after
}
