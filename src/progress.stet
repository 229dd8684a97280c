// Notes when the scanner last did something useful, which is what the timeouts count from.
import ./chasing { Chaser }
import ./protocol { Arrival, Message }

pub type Progress {
  // When it last sent something that we asked for.
  pub readonly delivered_at: MonotonicTime = MonotonicTime.distant_past(),
  // When it last sent any part of such a thing, or said that it had scanned more.
  pub readonly progressed_at: MonotonicTime = MonotonicTime.distant_past(),
  is_arrival_wanted: Bool = false,  // Whether we asked for the slice whose header came last.
}

pub fn Progress.new() -> Progress { Progress {} }

// A new slice, an awaited one or an answer is a delivery, and nothing else is.
spec fn is_delivery(message: Message, chaser: Chaser) -> Bool {
  message is :slice(z, _) | :damaged(z) and chaser.has_asked_for(z)
}

// Those are progress, and so is a PAUSED that tells of more slices. Nothing else is.
spec fn is_progress(message: Message, chaser: Chaser) -> Bool {
  is_delivery(message, chaser) or (message is :paused(count) and count > chaser.scanned())
}

// Call this before the chaser accepts the message.
pub fn Progress.after_message(
  self,
  message: Message,
  chaser: Chaser,
  now: MonotonicTime,
) -> Progress {
  claim result.delivered_at == if is_delivery(message, chaser) { now } else { @delivered_at }
  claim result.progressed_at == if is_progress(message, chaser) { now } else { @progressed_at }
  claim result.is_arrival_wanted == @is_arrival_wanted

  match message {
    :slice(z, _) | :damaged(z) if chaser.wants(z) => Progress {
      ..self,
      delivered_at: now,
      progressed_at: now,
    }
    :paused(count) if count > chaser.scanned() => Progress { ..self, progressed_at: now }
    else => self
  }
}

// Each part of a slice is progress just if the slice was asked for when its header came. The last
// is a delivery too. The chaser can't be asked again, since it may have had the message by then.
pub fn Progress.after_arrival(
  self,
  arrival: Arrival,
  chaser: Chaser,
  now: MonotonicTime,
) -> Progress {
  spec counts = if arrival is :header(z) { chaser.has_asked_for(z) } else { @is_arrival_wanted }
  claim result.is_arrival_wanted == counts
  claim result.progressed_at == if counts { now } else { @progressed_at }
  claim result.delivered_at == if counts and arrival is :last_byte { now } else { @delivered_at }

  is_wanted = if arrival is :header(z) { chaser.wants(z) } else { @is_arrival_wanted }
  if not is_wanted { return Progress { ..self, is_arrival_wanted: false } }

  delivered_at = if arrival is :last_byte { now } else { @delivered_at }
  Progress { delivered_at, progressed_at: now, is_arrival_wanted: true }
}

// What the rule for progress is meant to achieve. `earlier` is the chaser before the message.
pub proof fn progress_is_getting_further(
  earlier: Chaser,
  message: Message,
  later: Chaser,
  now: MonotonicTime,
) {
  require later.has_accepted(earlier, message, now)

  // A scanner that gets any further has made progress, unless it has ended.
  claim if later.scanned() > earlier.scanned() {
    message is :end(_) or is_progress(message, earlier)
  }

  // One that says the same thing again hasn't, unless it still owes that slice.
  claim if message is :paused(_) | :end(_) { not is_progress(message, later) }
  claim if message is :slice(z, _) { is_progress(message, later) == (later.sendings_left(z) > 0) }
}
