// A scanner that serves a core on the simulated network, and has mishaps.
import crc
import net
import random
import streams
import tasks
import ../model { Core }
import ./messages { frame }

// What happens when a slice is sent.
pub type Attempt = good | corrupted | truncated | skipped | slow | repeated

pub data Habits {
  // For each slice, how its sendings go in turn. Those that aren't listed are good.
  attempts: List<List<Attempt>> = [],
  // It scans the first of these that's left and that its pause allows. With none, it goes in order.
  order: List<Int> = [],
  pace: Duration = 0s,            // How long it takes over each sending.
  percent_early: Int = 0,         // How much of the sending goes at the start of that time.
  answers_at_once: Bool = false,  // If not, it reads requests only when it's paused or has ended.
  is_endless: Bool = false,       // Whether empty slices follow the core's, with no END.
}

// A scanner that answers every request, and takes less than 300 ms over each sending. It doesn't
// repeat an answer, since the copy couldn't be told from the answer to the next request.
pub fn random_habits(seed: u32, depth: Int) -> Habits {
  var rng = random.new(seed)
  answers: List<Attempt> = [:good, :corrupted, :truncated]
  first_sendings = answers + [:skipped, :repeated]
  attempts = List.filled_by(depth, _ => {
    [first_sendings[rng.below(5)]] + List.filled_by(3, _ => answers[rng.below(3)])
  })

  Habits {
    attempts,
    pace: Duration.from_ms(rng.below(299)),
    percent_early: rng.below(101),
    answers_at_once: rng.below(2) == 0,
  }
}

// What the scanner has been asked to send again.
pub shared port Resends = ResendCounts { note, count }

pub data ResendCounts { by_slice: Map<Int, Int> = Map() }

fn ResendCounts.note(edit self, z: Int) { @by_slice.increment(z) }

fn ResendCounts.count(self, z: Int) -> Int { @by_slice.get(z) else 0 }

fn send(worker: net.Conn, z: Int, cells: [u8], attempt: Attempt, habits: Habits) {
  checksum = crc.crc32(0, cells)
  if attempt is :slow { _ = tasks.sleep(1500ms) }
  bytes = match attempt {
    :good | :slow | :repeated => frame(z, cells)
    :corrupted => frame(z, cells.map(cell => ~cell), checksum)
    :truncated => frame(z, cells[1..], checksum)
    :skipped => return
  }

  early = bytes.size * habits.percent_early / 100
  if early > 0 { worker.add(bytes[..early]) }
  if habits.pace > 0s { _ = tasks.sleep(habits.pace) }
  worker.add(bytes[early..])
  if attempt is :repeated { worker.add(bytes) }
}

// Serves one worker at port 7000. A slice that the core lacks is damaged if its number is even, and
// otherwise never sent.
pub fn serve(core: Core, habits: Habits) {
  listener = net.listen("127.0.0.1", 7000)
  :ok(worker) = Net.accept(listener) else return
  worker.add("CORE {core.width} {core.height}\n")

  depth = if habits.is_endless { Int.max_value() } else { core.slices.size }
  var requests = streams.LineReader.new(80), scanned = 0, pause = 0
  var unsent = copy habits.order, sendings = Map<Int, Int>(), furthest = -1
  loop {
    is_scanning = scanned < min(pause, depth)
    if not is_scanning {
      if not worker.next_line(edit requests) { return }
    } else if not (habits.answers_at_once and has_line(worker, edit requests)) {
      z = if unsent.find_where(it => it < pause) is some(at) { unsent.remove(at) } else { scanned }
      furthest = max(furthest, z)
      scan(worker, core, z, habits, edit sendings)
      scanned += 1
      say_if_stopped(worker, depth, scanned, pause)
      continue
    }

    (verb, some(digits)) = requests.line().cut(' ') else panic("a request has two words")
    number = digits.to_int() else panic("a request ends with a number")
    if verb == "RESEND" {
      expect number <= furthest
      Resends.note(number)
      scan(worker, core, number, habits, edit sendings)
      continue
    }

    expect verb == "PAUSE-AT" and number > pause
    pause = number
    say_if_stopped(worker, depth, scanned, pause)
  }
}

// Sends some text to one worker at port 7000, and then only reads, once in each `interval`.
pub fn say_and_listen(text: Str, interval: Duration) {
  listener = net.listen("127.0.0.1", 7000)
  :ok(worker) = Net.accept(listener) else return
  worker.add(text)
  while tasks.sleep(interval) is :woke and worker.next() is not none {}
}

// Sends one worker at port 7000 each text after its wait, and never reads.
pub fn say_without_listening(script: [(Duration, Text)]) {
  listener = net.listen("127.0.0.1", 7000)
  :ok(worker) = Net.accept(listener) else return
  for (delay, text) in script {
    _ = tasks.sleep(delay)
    worker.add(text)
  }

  _ = tasks.sleep(forever)
}

fn has_line(worker: net.Conn, edit requests: streams.LineReader) -> Bool {
  tasks.limit_waits(1ms, () => worker.next_line(edit requests)) catch _ { false }
}

fn say_if_stopped(worker: net.Conn, depth: Int, scanned: Int, pause: Int) {
  if scanned == depth { return worker.add("END {scanned}\n") }
  if scanned == pause { worker.add("PAUSED {scanned}\n") }
}

fn scan(worker: net.Conn, core: Core, z: Int, habits: Habits, edit sendings: Map<Int, Int>) {
  attempt = habits.attempts.get(z)?.get(sendings.get(z) else 0) else :good
  sendings.increment(z)
  blank = List.filled(core.width * core.height, u8(0))
  if z >= core.slices.size { return send(worker, z, blank, attempt, habits) }
  if core.slices[z] is some(cells) { return send(worker, z, cells, attempt, habits) }
  send(worker, z, blank, if z % 2 == 0 { :corrupted } else { :skipped }, habits)
}
