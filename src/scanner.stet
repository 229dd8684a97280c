// The conversation with the scanner, which feeds the pipeline.
import error
import net
import settings
import streams
import tasks
import ./awake { AwakeClock }
import ./belt { Belt }
import ./chasing { Patience }
import ./failures { Failure, Trouble, as_trouble }
import ./intake { Intake, Policy }
import ./protocol { Decoder, Shape }
import ./slabs { Ending }

pub type Scanner {
  connection: net.Conn,
  decoder: Decoder,
  unsent: streams.Buffer,  // The lines that the connection hasn't had room for yet.
  clock: AwakeClock,       // Every time here and in the intake is by this clock.
  idle_timeout: Duration,
  pause_moved_at: MonotonicTime,
  stuck_since: MonotonicTime,  // When it last sent or read anything, or had nothing to read.
  pub readonly shape: Shape,
  intake: Intake,
  announced_pause: Int = 0,
  pub readonly failure: Failure? = none,
}

// Connects, and waits for the scanner to say how large its slices are.
pub fn connect(
  address: settings.Peer,
  policy: Policy,
  patience: Patience,
  idle_timeout: Duration,
) -> Scanner {
  as_trouble(() => {
    connection = net.connect_within(address.host, address.port, patience.timeout)
    var decoder = Decoder.new()
    shape = tasks.limit_waits(idle_timeout, () => read_greeting(connection, edit decoder))
    clock = AwakeClock(Clock.monotonic())
    Scanner {
      connection,
      decoder,
      unsent: streams.Buffer.new(),
      clock,
      idle_timeout,
      pause_moved_at: clock.now,
      stuck_since: clock.now,
      shape,
      intake: Intake(policy, patience),
    }
  })
}

fn read_greeting(connection: net.Conn, edit decoder: Decoder) -> Shape {
  loop {
    decoder.push(connection.next() else fail Trouble.hung_up)
    if decoder.greeting() is some(shape) { return shape }
  }
}

// Submits slabs until the core ends, the task is canceled or there's trouble with the scanner.
// Whichever it is, every slice that has arrived is submitted.
pub fn Scanner.feed(edit self) -> Ending {
  as_trouble(() => @receive()) catch trouble {
    if not tasks.is_canceled() {
      @failure = Failure { trouble, first_lost: @intake.chaser.first_awaited() }
    }
  }

  @intake.drain(@clock.now)
  @submit_slabs(@clock.now)
  if @intake.has_ended { :end_of_core } else { :cut_off }
}

fn Scanner.receive(edit self) {
  // The scanner may not read for a long time. So the connection is only used where we listen too.
  claim never uses network except [Scanner.wait_for_event]

  loop {
    now = @clock.now
    @decode(now)
    if tasks.is_canceled() { return }

    for z in @intake.request_or_give_up(now) { @unsent.push(protocol.resend(z)) }
    @submit_slabs(now)
    if @intake.is_finished() { return }

    joined = Belt.joined()
    @intake.release(joined)
    @move_pause()

    // This comes after decoding, since the last read may have brought progress.
    if now >= @idle_deadline() { fail Trouble.stopped_scanning }
    @wait_for_event(joined)
  }
}

// Tells the intake of any bytes that have just come.
fn Scanner.decode(edit self, now: MonotonicTime) {
  while take @decoder.next(@shape) is some(event) {
    match take event {
      :message(message) => @intake.accept(message, now)
      :arrival(arrival) => @intake.note_arrival(arrival, now)
    }
  }
}

fn Scanner.submit_slabs(edit self, now: MonotonicTime) {
  while take @intake.next_slab(now) is some(slab) { Belt.submit(slab) }
}

fn Scanner.move_pause(edit self) {
  if @intake.has_ended or @intake.pause_at() == @announced_pause { return }
  @announced_pause = @intake.pause_at()
  @unsent.push(protocol.pause_at(@announced_pause))
  @pause_moved_at = @clock.now
}

// When to give up on a scanner that makes no progress, unless it's paused or has ended.
fn Scanner.idle_deadline(self) -> MonotonicTime {
  may_scan = not @intake.has_ended and @intake.chaser.scanned() < @announced_pause
  idle_since = max(@intake.progress.progressed_at, @pause_moved_at)
  if may_scan { idle_since + @idle_timeout } else { MonotonicTime.distant_future() }
}

// When to give up on a scanner that neither reads what's waiting for it nor sends.
fn Scanner.write_deadline(self) -> MonotonicTime {
  if @unsent.is_empty() { return MonotonicTime.distant_future() }
  @stuck_since + @intake.chaser.patience.timeout
}

// Sends what's unsent, and waits until there may be something to do.
fn Scanner.wait_for_event(edit self, joined: Size) {
  @send_what_fits()  // This comes first, since the wait depends on whether anything is left.
  wait = @plan_wait()
  (outcome, written) = tasks.limit_waits(wait.limit, () => @listen(joined))
  @clock.tick(Clock.monotonic(), wait.max_step)
  @note_written(written)
  @note_read(outcome)
}

fn Scanner.send_what_fits(edit self) {
  if @unsent.is_empty() { return }
  if Net.write_some(@connection, @unsent.buffered()) is :sent(count) { @note_written(count) }
}

// How long a wait may last, and the most that it may count against the scanner if the worker is
// held up.
data Wait { limit: Duration, max_step: Duration }

fn Scanner.plan_wait(self) -> Wait {
  due = @intake.next_deadline()
  gives_up_at = min(@idle_deadline(), @write_deadline())
  deadline = min(due else gives_up_at, gives_up_at)
  max_step = @max_step(is_intake_waiting: due is not none)

  // The clock takes any time beyond `max_step` for a hold-up. Every wait ends a little late, so one
  // of that length would make the clock run slow, and one of half of it leaves a margin.
  Wait { limit: min(deadline - @clock.now, max_step / 2), max_step }
}

// A tenth of the shortest timeout that may be running. The timeout runs while a slice is awaited,
// and also while the scanner has yet to read what's unsent.
fn Scanner.max_step(self, is_intake_waiting: Bool) -> Duration {
  timeout = @intake.chaser.patience.timeout
  is_timeout_running = is_intake_waiting or not @unsent.is_empty()
  shortest = if is_timeout_running { min(timeout, @idle_timeout) } else { @idle_timeout }
  max(shortest / 10, 10ms)
}

// Waits for bytes from the scanner, or for room. If the connection is full, it waits for room there
// instead of in the pipeline. Returns how the read ended, and how much of what's unsent has gone.
fn Scanner.listen(edit self, joined: Size) -> (Net.read, Int) {
  tasks.race(
    () => @decoder.push_with((edit bytes) => Net.read(@connection, edit bytes, 1 << 20)),
    () => {
      if not @unsent.is_empty() { return write_or_drop(@connection, @unsent.buffered()) }
      belt.wait_for_join(joined)
      0
    },
  )
}

// Returns how many of the bytes are done with. A scanner that has hung up may have sent slices
// first, so it's left to a read to report that, after those.
fn write_or_drop(connection: net.Conn, bytes: [u8]) -> Int {
  (outcome, count) = net.write_counted(connection, bytes, forever)
  if outcome is :closed | :malformed { bytes.size } else { count }
}

fn Scanner.note_written(edit self, count: Int) {
  @unsent.skip(count)
  if count > 0 or @unsent.is_empty() { @stuck_since = @clock.now }
}

// Fails if the scanner has hung up, or has neither sent nor read for too long.
fn Scanner.note_read(edit self, outcome: Net.read) {
  match outcome {
    :ok(_) => @stuck_since = @clock.now
    :timed_out | :canceled => if @clock.now >= @write_deadline() {
      fail error.failed("the peer timed out", :timed_out, :peer)
    }
    :closed | :malformed => fail Trouble.hung_up
  }
}
