// The conversation with the scanner, which feeds the pipeline.
import error
import net
import settings
import streams
import tasks
import ./awake { AwakeClock }
import ./belt { Belt }
import ./chasing { Patience }
import ./failures { Failure, Trouble, as_trouble }
import ./intake { Intake, Policy }
import ./protocol { Decoder, Shape }
import ./slabs { Ending }

pub type Scanner {
  connection: net.Conn,
  decoder: Decoder,
  unsent: streams.Buffer,  // The lines that the connection hasn't had room for yet.
  clock: AwakeClock,       // Every time here and in the intake is by this clock.
  timeout: Duration,
  idle_timeout: Duration,
  pause_moved_at: MonotonicTime,
  stuck_since: MonotonicTime,  // When it last sent or read anything, or had nothing to read.
  pub readonly shape: Shape,
  intake: Intake,
  announced_pause: Int = 0,
  pub readonly failure: Failure? = none,
}

// Connects, and waits for the scanner to say how large its slices are.
pub fn connect(
  address: settings.Peer,
  policy: Policy,
  patience: Patience,
  idle_timeout: Duration,
) -> Scanner {
  timeout = patience.timeout
  as_trouble(() => {
    connection = net.connect_within(address.host, address.port, timeout)
    var decoder = Decoder.new()
    shape = tasks.limit_waits(idle_timeout, () => read_greeting(connection, edit decoder))
    clock = AwakeClock(Clock.monotonic())
    Scanner {
      connection,
      decoder,
      unsent: streams.Buffer.new(),
      clock,
      timeout,
      idle_timeout,
      pause_moved_at: clock.now,
      stuck_since: clock.now,
      shape,
      intake: Intake(policy, patience),
    }
  })
}

fn read_greeting(connection: net.Conn, edit decoder: Decoder) -> Shape {
  loop {
    decoder.push(connection.next() else fail Trouble.hung_up)
    if decoder.greeting() is some(shape) { return shape }
  }
}

// Submits slabs until the core ends, the task is canceled or there's trouble with the scanner.
// Whichever it is, every slice that has arrived is submitted.
pub fn Scanner.feed(edit self) -> Ending {
  as_trouble(() => @receive()) catch trouble {
    if not tasks.is_canceled() {
      @failure = Failure { trouble, first_lost: @intake.chaser.first_awaited() }
    }
  }

  @intake.drain(@clock.now)
  @submit_slabs(@clock.now)
  if @intake.has_ended { :end_of_core } else { :cut_off }
}

fn Scanner.receive(edit self) {
  // The scanner may not read for a long time. So the connection is only used where we listen too.
  claim never uses network except [Scanner.wait_for_event]

  loop {
    now = @clock.now
    @decode(now)
    if tasks.is_canceled() { return }

    for z in @intake.request_or_give_up(now) { @unsent.push(protocol.resend(z)) }
    @submit_slabs(now)
    if @intake.is_finished() { return }

    joined = Belt.joined()
    @intake.release(joined)
    @move_pause()

    // This comes after decoding, since the last read may have brought progress.
    if now >= @idle_deadline() { fail Trouble.stopped_scanning }
    @wait_for_event(joined)
  }
}

// Tells the intake of any bytes that have just come.
fn Scanner.decode(edit self, now: MonotonicTime) {
  while take @decoder.next(@shape) is some(event) {
    match take event {
      :message(message) => @intake.accept(message, now)
      :arrival(arrival) => @intake.note_arrival(arrival, now)
    }
  }
}

fn Scanner.submit_slabs(edit self, now: MonotonicTime) {
  while take @intake.next_slab(now) is some(slab) { Belt.submit(slab) }
}

fn Scanner.move_pause(edit self) {
  if @intake.has_ended or @intake.pause_at() == @announced_pause { return }
  @announced_pause = @intake.pause_at()
  @unsent.push(protocol.pause_at(@announced_pause))
  @pause_moved_at = @clock.now
}

// When to give up on a scanner that makes no progress, unless it's paused or has ended.
fn Scanner.idle_deadline(self) -> MonotonicTime {
  may_scan = not @intake.has_ended and @intake.chaser.scanned() < @announced_pause
  idle_since = max(@intake.progress.progressed_at, @pause_moved_at)
  if may_scan { idle_since + @idle_timeout } else { MonotonicTime.distant_future() }
}

// The most that one hold-up of the worker costs the scanner: a tenth of the shortest timeout that
// may be running.
fn Scanner.max_step(self, is_intake_waiting: Bool) -> Duration {
  is_timeout_running = is_intake_waiting or not @unsent.is_empty()
  shortest = if is_timeout_running { min(@timeout, @idle_timeout) } else { @idle_timeout }
  max(shortest / 10, 10ms)
}

// When to give up on a scanner that neither reads what's waiting for it nor sends.
fn Scanner.write_deadline(self) -> MonotonicTime {
  if @unsent.is_empty() { MonotonicTime.distant_future() } else { @stuck_since + @timeout }
}

// Sends what's unsent, and waits for bytes from the scanner, for more room, or for the next
// deadline. If the connection is full, it waits for room there instead of in the pipeline.
fn Scanner.wait_for_event(edit self, joined: Size) {
  if not @unsent.is_empty() and Net.write_some(@connection, @unsent.buffered()) is :sent(count) {
    @note_written(count)
  }

  due = @intake.next_deadline()
  gives_up_at = min(@idle_deadline(), @write_deadline())
  deadline = min(due else gives_up_at, gives_up_at)
  max_step = @max_step(is_intake_waiting: due is not none)
  (outcome, count) = tasks.limit_waits(min(deadline - @clock.now, max_step / 2), () => {
    tasks.race(
      () => @decoder.push_with((edit bytes) => Net.read(@connection, edit bytes, 1 << 20)),
      () => {
        if not @unsent.is_empty() { return write_or_drop(@connection, @unsent.buffered()) }
        belt.wait_for_join(joined)
        0
      },
    )
  })

  @clock.tick(Clock.monotonic(), max_step)
  @note_written(count)
  match outcome {
    :ok(_) => @stuck_since = @clock.now
    :timed_out | :canceled => if @clock.now >= @write_deadline() {
      fail error.failed("the peer timed out", :timed_out, :peer)
    }
    :closed | :malformed => fail Trouble.hung_up
  }
}

// Returns how many of the bytes are done with. A scanner that has hung up may have sent slices
// first, so it's left to a read to report that, after those.
fn write_or_drop(connection: net.Conn, bytes: [u8]) -> Int {
  (outcome, count) = net.write_counted(connection, bytes, forever)
  if outcome is :closed | :malformed { bytes.size } else { count }
}

fn Scanner.note_written(edit self, count: Int) {
  @unsent.skip(count)
  if count > 0 or @unsent.is_empty() { @stuck_since = @clock.now }
}
