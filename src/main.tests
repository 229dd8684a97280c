// These tests run the real main on a simulated machine. Most play the scanner by hand.
import fake_net { Network }
import random
import sim
import unix
import server/scenarios {
  CommandResult, HostProcess, close, listen_at, main_host, run_command, start_command, wait, write,
  write_bytes,
}
import ./model { Core, branches, straight_bone }
import ./scenes/answers {
  expected_output, expected_report, expected_run, expected_screening, hung_up, line, missing,
  no_objects, no_specks, outputs_when_cut_off, past_the_end, stopped_after, stopped_scanning,
  used_by_stop,
}
import ./scenes/fake_scanner { Attempt, Habits, ResendCounts, Resends, random_habits }
import ./scenes/messages { bone, damaged, drawn, ended_scan_of, frame, one_damaged, scan_of, slice }

// A small setting, for a test to draw.
pub type Few = Int where 1 <= it <= 5

// The options that the models in scenes/answers.tests assume.
pub fn options_for(sieve: Sieve) -> Text {
  "--densities --summary --min-volume {sieve.min_volume} "
    + "--min-peak {sieve.min_peak} --min-fragment {sieve.min_fragment}"
}

pub fn start_worker(options: Str) -> HostProcess {
  start_command("--scanner 127.0.0.1:7000 {options}")
}

pub fn run_worker(options: Str) -> CommandResult {
  run_command("--scanner 127.0.0.1:7000 {options}")
}

// Runs the worker with no scanner there.
pub fn run_alone(arguments: Str) -> CommandResult {
  var outcome = CommandResult {}
  scenarios.run(main, autostart: false, () => { outcome = run_command(arguments) })
  outcome
}

// Starts the worker, with the test as its scanner.
pub fn with_plain_worker(options: Str, scene: fn(HostProcess)) {
  scenarios.run(main, autostart: false, () => {
    listen_at("scanner", 7000)
    scene(start_worker(options))
  })
}

// The same, for slices that are drawn as text.
pub fn with_worker(options: Str, scene: fn(HostProcess)) {
  with_plain_worker("{drawn} {options}", scene)
}

// A scanner with these habits serves the core.
pub fn with_fake_scanner(core: Core, habits: Habits, scene: fn()) {
  scenarios.run(
    main,
    autostart: false,
    // A write fails once the worker has gone, and the tests judge the worker by its output.
    beside: () => fake_scanner.serve(core, habits) catch _ {},
    scene,
  )
}

// The scanner sends `sent`, and then only reads, once in each interval.
pub fn with_mute_scanner(sent: Str, read_interval: Duration, scene: fn()) {
  scenarios.run(
    main,
    autostart: false,
    beside: () => fake_scanner.say_and_listen(sent, read_interval) catch _ {},
    scene,
  )
}

// Sends as the scanner, and returns what the worker has sent by a moment later.
pub fn say(text: Str) -> Text {
  write("scanner", text, 200ms).map(reply => reply.body).join("")
}

// Sends the pieces as the scanner, each after a wait, for as long as the worker runs.
pub fn say_slowly(worker: HostProcess, interval: Duration, pieces: [Text]) {
  for piece in pieces {
    if worker.wait_for_exit(interval) is not none { return }
    _ = write("scanner", piece, 0s)
  }
}

pub fn expect_exit(worker: HostProcess, time_limit: Duration, expected: CommandResult) {
  expect worker.wait_for_exit(time_limit) == expected.exit_code
  expect worker.stdout() == expected.stdout and worker.stderr() == expected.stderr
}

// The scanner makes each of the writes, stays for a while, and hangs up.
pub fn expect_run(writes: [[u8]], options: Str, expected: CommandResult, stays_for: Duration = 0s) {
  with_plain_worker(options, worker => {
    for bytes in writes {
      if worker.exit_code() is none { _ = write_bytes("scanner", bytes, 50ms) }
    }

    if worker.wait_for_exit(stays_for) is none { close("scanner") }
    expect_exit(worker, 1s, expected)
  })
}

test "an object is reported while the scan goes on" with scenarios {
  with_worker("--slab-size 2", worker => {
    expect say("CORE 3 1\n") == "PAUSE-AT 12\n"
    _ = say(slice(0, "# #") + slice(1, "# #") + slice(2, "###"))
    expect worker.stdout() == ""

    _ = say(slice(3, "   "))
    expect worker.stdout() == line(7, "0,2", "0,2")

    _ = say(slice(4, " # ") + "END 5\n")
    expect worker.wait_for_exit(1s) == 0 and worker.stderr() == ""
    expect worker.stdout() == line(7, "0,2", "0,2") + line(1, "1,1", "4,4")
  })
}

test "a scanner that goes quiet doesn't hold back an object that has ended" with scenarios {
  with_worker("--slab-size 100", worker => {
    _ = say("CORE 3 1\n" + slice(0, "# #") + slice(1, "  #"))
    wait(1s)
    expect worker.stdout() == line(1, "0,0", "0,0")
    wait(5m)
    expect worker.stdout() == line(1, "0,0", "0,0") and worker.exit_code() is none
  })
}

test "a short slab waits for --flush-after" with scenarios {
  with_worker("--flush-after 1m", worker => {
    _ = say("CORE 1 1\n" + slice(0, "#") + slice(1, " "))
    wait(59s)
    expect worker.stdout() == ""
    wait(2s)
    expect worker.stdout() == line(1, "0,0", "0,0")
  })
}

test "there's room for two more slabs than there are workers" with scenarios {
  with_worker("--workers 7 --slab-size 10", _ => { expect say("CORE 1 1\n") == "PAUSE-AT 90\n" })
}

test "the pause moves on only as slabs are joined" with scenarios {
  with_worker("--slab-size 2 --max-slabs 1", _ => {
    expect say("CORE 1 1\n") == "PAUSE-AT 2\n"
    expect say(slice(0, "#")) == ""
    expect say(slice(1, "#") + "PAUSED 2\n") == "PAUSE-AT 4\n"
  })
}

test "when the scanner fails, what's open is cut off" with scenarios {
  (last_words, complaint) = each(
    ("SLICE 2 3 0\n#", "closed the connection"),
    ("OOPS\n", "sent a line that isn't a message"),
    ("PAUSED 97\n", "scanned past where it was told to pause"),
    ("END 1\n", "scanned past the end that it gave"),
  )

  with_worker("", worker => {
    _ = say("CORE 3 1\n")
    _ = say(slice(0, "# #") + slice(1, "  #") + last_words)
    close("scanner")
    expect worker.wait_for_exit(1s) == 1
    expect worker.stderr() == "fossils: the scanner {complaint}\n"
    expect worker.stdout() == line(1, "0,0", "0,0") + line(2, "2,2", "0,1", is_incomplete: true)
  })
}

test "a scanner that hangs is given up on" with scenarios {
  with_worker("--idle-timeout 1m", worker => {
    _ = say("CORE 1 1\n" + slice(0, "#"))
    expect worker.wait_for_exit(59s) is none
    expect worker.wait_for_exit(5s) == 1 and worker.stderr() == stopped_scanning
    expect worker.stdout() == line(1, "0,0", "0,0", is_incomplete: true)
  })
}

test "the scanner has the idle timeout for its greeting" with scenarios {
  with_worker("--idle-timeout 1m", worker => {
    _ = say("CORE")
    expect worker.wait_for_exit(59s) is none
    expect worker.wait_for_exit(2s) == 1 and worker.stdout() == ""
  })
}

test "a scanner that hangs up during its greeting has failed" with scenarios {
  with_worker("", worker => {
    _ = say("CORE")
    close("scanner")
    expect worker.wait_for_exit(1s) == 1
    expect worker.stderr() == "fossils: the scanner closed the connection\n"
  })
}

test "the end of a new slice's header starts the idle clock again, as does each cell"
    with scenarios {
  with_worker("--idle-timeout 1m", worker => {
    _ = say("CORE 3 1\n")

    // No slice is finished, so the pause doesn't move.
    _ = say("SLICE 0")
    for part in [" 3 0\n", "#", "#"] {
      expect worker.wait_for_exit(50s) is none
      expect say(part) == ""
    }

    expect worker.wait_for_exit(59s) is none
    expect worker.wait_for_exit(2s) == 1 and worker.stderr() == stopped_scanning
  })
}

test "a scanner that was paused for long has the whole idle timeout to go on" with scenarios {
  options = "--slab-size 1 --max-slabs 1 --retries 1 --timeout 5m --idle-timeout 1m"
  with_worker(options, worker => {
    _ = say("CORE 3 1\n")
    expect say(damaged(0) + "PAUSED 1\n") == "RESEND 0\n"

    // After five minutes the slice is given up, which moves the pause with no word from the
    // scanner.
    expect worker.wait_for_exit(5m + 59s) is none
    expect worker.wait_for_exit(2s) == 1
    expect worker.stderr() == missing(0) + stopped_scanning
  })
}

test "the worker stops if its output is lost" with scenarios {
  with_worker("--slab-size 1", worker => {
    worker.close_output()
    _ = say("CORE 1 1\n" + slice(0, "#") + slice(1, " "))
    expect worker.wait_for_exit(1s) == 3
  })
}

test "a damaged slice that's sent again leaves no trace" with scenarios {
  with_worker("", worker => {
    _ = say("CORE 3 1\n")
    expect say(slice(0, "#  ") + damaged(1) + slice(2, "#  ") + "END 3\n") == "RESEND 1\n"
    _ = say(slice(1, "#  "))
    expect worker.wait_for_exit(1s) == 0 and worker.stdout() == line(3, "0,0", "0,2")
  })
}

test "a slice that never comes makes what touches it incomplete" with scenarios {
  with_worker("--timeout 3s --retries 1", worker => {
    _ = say("CORE 3 1\n")
    _ = say(slice(0, "# #") + slice(1, "#  ") + damaged(2) + slice(3, "#  ") + "END 4\n")
    wait(2s)
    expect worker.stdout() == line(1, "2,2", "0,0") and worker.exit_code() is none

    expect worker.wait_for_exit(2s) == 4 and worker.stderr() == missing(2)
    expect worker.stdout()
      == line(1, "2,2", "0,0")
        + line(2, "0,0", "0,1", is_incomplete: true)
        + line(1, "0,0", "3,3", is_incomplete: true)
  })
}

test "a paused scanner may be silent for any time" with scenarios {
  with_worker("--slab-size 1 --max-slabs 1 --timeout 1h --idle-timeout 1m", worker => {
    _ = say("CORE 3 1\n" + damaged(0) + "PAUSED 1\n")
    expect worker.wait_for_exit(5m) is none
    expect say(slice(0, "#  ")) == "PAUSE-AT 2\n"
  })
}

test "so may one that has ended, and it's told of no more pauses" with scenarios {
  with_worker("--slab-size 1 --timeout 1h --idle-timeout 1m", worker => {
    _ = say("CORE 3 1\n")
    expect say(slice(0, "#  ") + damaged(1) + "END 2\n") == "RESEND 1\n"
    expect worker.wait_for_exit(5m) is none
    _ = say(slice(1, "#  "))
    expect worker.wait_for_exit(1s) == 0 and worker.stdout() == line(2, "0,0", "0,1")
  })
}

test "by default, a slice is given up after two requests of five seconds" with scenarios {
  with_worker("", worker => {
    _ = say("CORE 3 1\n" + damaged(0) + "END 1\n")
    expect worker.wait_for_exit(9500ms) is none
    expect worker.wait_for_exit(1s) == 4
  })
}

test "a scanner that fails after it has given the end cuts nothing off" with scenarios {
  with_worker("", worker => {
    _ = say("CORE 3 1\n" + damaged(0) + slice(1, "   ") + slice(2, "#  ") + "END 3\n")
    close("scanner")
    expect worker.wait_for_exit(1s) == 1 and worker.stdout() == line(1, "0,0", "2,2")
  })
}

test "a signal drains the worker, and only what's still open is incomplete" with scenarios {
  (signal, exit_code) = each((unix.SignalKind.hup, 129), (:int, 130), (:term, 143))
  with_worker("--flush-after 1h", worker => {
    _ = say("CORE 3 1\n" + slice(0, "# #") + slice(1, "  #"))
    expect worker.stdout() == ""

    worker.signal(signal)
    expect worker.wait_for_exit(1s) == exit_code and worker.stderr() == ""
    expect worker.stdout() == line(1, "0,0", "0,0") + line(2, "2,2", "0,1", is_incomplete: true)
  })
}

test "draining doesn't wait for a requested slice, and keeps those after it" with scenarios {
  with_worker("--timeout 1h", worker => {
    _ = say("CORE 3 1\n" + damaged(0) + slice(1, "#  ") + slice(2, "  #") + "END 3\n")
    worker.signal(:int)
    expect worker.wait_for_exit(1s) == 4 and worker.stderr() == missing(0)
    expect worker.stdout() == line(1, "0,0", "1,1", is_incomplete: true) + line(1, "2,2", "2,2")
  })
}

test "a signal before the scanner's greeting ends the worker quietly" with scenarios {
  with_worker("", worker => {
    _ = say("CORE")
    worker.signal(:term)
    expect worker.wait_for_exit(1s) == 143 and worker.stdout() + worker.stderr() == ""
  })
}

with Resends = ResendCounts {}

test "whatever the settings and the mishaps, the output is the flood fill's" (
  seed: u32,
  attempts: List<Attempt>,
  slab_size: Few,
  workers: Few,
  max_slabs: Few,
) with scenarios {
  core = model.random_core(seed, percent_missing: 10)
  options = "--slab-size {slab_size} --workers {workers} --max-slabs {max_slabs} --timeout 30s"
  with_fake_scanner(core, Habits { attempts: attempts.map(first => [first]) }, () => {
    expect run_worker(options) == expected_run(core)
  })
}

test "a scanner that answers every request loses only the slices that it always damages" (
  core_seed: u32,
  scanner_seed: u32,
  slab_size: Few,
  workers: Few,
  max_slabs: Few,
) with scenarios {
  core = model.random_core(core_seed, percent_missing: 0)
  habits = random_habits(scanner_seed, core.slices.size)
  expect_fewest_losses(core, habits, retries: each(0..=3), slab_size, workers, max_slabs)
}

// A slice is lost just if its first sending and an answer to each retry all go wrong.
fn expect_fewest_losses(
  core: Core,
  habits: Habits,
  retries: Size,
  slab_size: Few,
  workers: Few,
  max_slabs: Few,
) {
  var received = copy core
  for z, attempts in habits.attempts {
    if not attempts[..retries + 1].any(it => it is :good | :repeated) { received.slices[z] = none }
  }

  options = "--slab-size {slab_size} --workers {workers} --max-slabs {max_slabs}"

  // Each slice has to arrive within the timeout. The network takes up to 1 ms each way. Looking for
  // a request takes 1 ms, even before a slice that isn't sent, which counts toward the next.
  looking = if habits.answers_at_once { 1ms * core.slices.size } else { 0s }
  with_fake_scanner(core, Habits { ..habits, pace: min(habits.pace, 297ms - looking) }, () => {
    outcome = run_worker("{options} --timeout 300ms --retries {retries}")
    expect outcome == expected_run(received)
  })
}

test "so does one that sends what its pause allows in any order" (
  core_seed: u32,
  scanner_seed: u32,
  slab_size: Few,
  workers: Few,
  max_slabs: Few,
) with scenarios {
  core = model.random_core(core_seed, percent_missing: 0)
  var habits = random_habits(scanner_seed, core.slices.size), rng = random.new(scanner_seed)
  habits.order = List.filled_by(core.slices.size, z => z)
  rng.shuffle(edit habits.order)

  // A late slice has been requested, so a copy of it couldn't be told from the answer.
  for edit attempts in habits.attempts {
    if attempts[0] is :repeated { attempts[0] = :good }
  }

  expect_fewest_losses(core, habits, retries: each(0..=3), slab_size, workers, max_slabs)
}

test "in any order of the tasks, the output is the same" with scenarios {
  core = model.drawn_core(branches)
  with_fake_scanner(core, Habits { attempts: [[], [:corrupted], [], [:skipped]] }, () => {
    outcome = simulate(only: [], () => run_worker("--slab-size 1 --max-slabs 4"))
    expect outcome.stdout == expected_output(core, is_cut_off: false) and outcome.exit_code == 0
  })
}

test "whatever fails, the output is right for the slices that came" with scenarios {
  core = model.drawn_core(branches)
  with_fake_scanner(core, Habits {}, () => {
    outcome = simulate(() => run_worker("--slab-size 1 --max-slabs 2"))

    whole = expected_output(core, is_cut_off: false)
    if outcome.exit_code == 137 {  // The simulation killed it.
      expect whole.starts_with(outcome.stdout)
    } else if outcome.exit_code == 143 {  // The simulation sent SIGTERM, perhaps after the END.
      expect outputs_when_cut_off(core).has(outcome.stdout) or outcome.stdout == whole
    } else if outcome.stderr.contains("output was lost") {
      expect outcome.exit_code == 3 and whole.starts_with(outcome.stdout)
    } else if outcome.stderr.contains("the scanner") {
      expect outcome.exit_code == 1 and outputs_when_cut_off(core).has(outcome.stdout)
    } else {
      expect outcome.exit_code == 0 and outcome.stdout == whole
    }
  })
}

test "draining after any slice, with any slab size, reports all that came" with scenarios {
  count = each(0..=branches.size)
  core = model.drawn_core(branches)
  with_worker("--flush-after 1h --slab-size {each(1..=4)}", worker => {
    _ = say("CORE 5 1\n")
    _ = say(List.filled_by(count, z => slice(z, branches[z].replace(".", " "))).join(""))
    worker.signal(:term)
    expect worker.wait_for_exit(1s) == 143 and worker.stdout() == outputs_when_cut_off(core)[count]
  })
}

test "a signal amid the scan, in any order of the tasks, cuts it off at some slice" with scenarios {
  core = model.drawn_core(branches)
  with_fake_scanner(core, Habits { pace: 100ms }, () => {
    worker = start_worker("--slab-size 1 --max-slabs 3")
    wait(50ms)
    simulate(only: [], () => {
      sim.set_max_delay(10ms)
      wait(Duration.from_ms(Sim.below(400)))
      worker.signal(:term)
      expect worker.wait_for_exit(1m) == 143 and worker.stderr() == ""
    })

    expect outputs_when_cut_off(core).has(worker.stdout())
  })
}

// The scanner takes 20 ms over each sending, and answers in turn.
fn expect_slow_scan(core: Core, habits: Habits, options: Str, expected: CommandResult) {
  with_fake_scanner(core, Habits { ..habits, pace: 20ms }, () => {
    expect run_worker(options) == expected
  })
}

// The scanner takes much longer than 300 ms to reach its pause in this.
const long_bone = straight_bone("#", 120)

// The sendings of slice `z` go this way, and all others are good.
fn at_slice(z: Size, attempts: List<Attempt>, order: List<Int> = []) -> Habits {
  Habits { attempts: List.filled(z, List<Attempt>()) + [attempts], order }
}

const whole_bone = CommandResult { exit_code: 0, stdout: line(120, "0,0", "0,119") }

const split_bone = CommandResult {
  exit_code: 4,
  stdout: line(3, "0,0", "0,2", is_incomplete: true)
    + line(116, "0,0", "4,119", is_incomplete: true),
  stderr: missing(3),
}

test "a slow scanner's bone is whole, whatever the slabs and workers" with scenarios {
  options = each("", "--slab-size 1", "--slab-size 100", "--workers 1")
  expect_slow_scan(long_bone, at_slice(3, [:corrupted]), "--timeout 300ms {options}", whole_bone)
}

test "a slice that a slow scanner never sends is requested twice" with scenarios {
  habits = at_slice(3, [:skipped, :skipped, :skipped])
  expect_slow_scan(long_bone, habits, "--timeout 300ms", split_bone)
  expect Resends.count(3) == 2
}

test "a slow scanner's answer to the last request is used" with scenarios {
  expect_slow_scan(long_bone, at_slice(3, [:corrupted, :corrupted]), "--timeout 300ms", whole_bone)
}

test "a slow scanner gets no more requests than --retries" with scenarios {
  habits = at_slice(3, [:corrupted, :corrupted])
  expect_slow_scan(long_bone, habits, "--timeout 300ms --retries 1", split_bone)
  expect Resends.count(3) == 1
}

test "a request waits its turn behind many others" with scenarios {
  habits = Habits { attempts: List.filled_by(63, z => if z >= 3 { [:corrupted] } else { [] }) }
  expect_slow_scan(long_bone, habits, "--timeout 300ms", whole_bone)
}

// The simulated network holds 64 KB, which is about 5,500 requests.
test "more requests than the connection holds wait for the scanner to read them" with scenarios {
  core = straight_bone("#", 6003)
  attempts: List<List<Attempt>> =
    List.filled_by(6003, z => [if z < 6000 { :skipped } else { :slow }])
  with_fake_scanner(core, Habits { attempts }, () => {
    expect run_worker("--timeout 2s --slab-size 2000")
      == CommandResult { exit_code: 0, stdout: line(6003, "0,0", "0,6002") }
  })
}

test "a scanner that neither reads nor sends can't be reached" with scenarios {
  with_mute_scanner("CORE 1 1\nPAUSED 6000\n", forever, () => {
    outcome = run_worker("--timeout 2s --slab-size 2000")
    expect outcome.exit_code == 1
    expect outcome.stderr.ends_with("fossils: can't reach the scanner: the peer timed out\n")
  })
}

test "a scanner that only reads has the timeout for each read" with scenarios {
  (interval, exit_code) = each((1800ms, 4), (2200ms, 1))
  with_mute_scanner("CORE 1 1\nEND 12000\n", interval, () => {
    outcome = run_worker("--timeout 2s --slab-size 2000")
    expect outcome.exit_code == exit_code
  })
}

test "a full connection doesn't hold back an object that has ended" with scenarios {
  sent = "CORE 1 1\n" + slice(0, "#") + slice(1, " ") + "PAUSED 6000\n"
  with_mute_scanner(sent, forever, () => {
    worker = start_worker("{drawn} --timeout 1h --slab-size 2000")
    wait(2s)
    expect worker.stdout() == line(1, "0,0", "0,0")
  })
}

test "objects are printed on time, however the requests back up" with scenarios {
  sent = "CORE 1 1\n" + slice(0, "#") + slice(1, " ") + "PAUSED {each(3, 6000, 20_000)}\n"
  interval = each(10ms, 1500ms, forever)
  flush_after = each(500ms, 2s, 4s)
  with_mute_scanner(sent, interval, () => {
    options = "{drawn} --timeout 1h --slab-size 4000 --flush-after {flush_after}"
    worker = start_worker(options)
    wait(flush_after - 100ms)
    expect worker.stdout() == ""
    wait(200ms)
    expect worker.stdout() == line(1, "0,0", "0,0")
  })
}

test "a slice of the wrong size is delivered when its last byte comes" with scenarios {
  with_worker("--timeout 3s --retries 1", worker => {
    _ = say("CORE 3 1\n")
    expect say(damaged(0) + "SLICE 1 2 0\n#") == "RESEND 0\nRESEND 1\n"
    wait(2s)
    _ = say("#END 2\n")
    wait(2s)
    _ = say(slice(0, "#  ") + slice(1, "#  "))
    expect worker.wait_for_exit(1s) == 0 and worker.stdout() == line(2, "0,0", "0,1")
  })
}

test "copies that nobody asked for don't hold up the scan" with scenarios {
  with_worker("--timeout 300ms", worker => {
    _ = say("CORE 1 1\n")
    began = Clock.monotonic()
    _ = say(slice(0, "#") + slice(1, "#") + "SLICE 2 1 0\n#" + slice(3, "#") + "END 4\n")
    while worker.wait_for_exit(20ms) is none {
      expect Clock.monotonic() - began < 2s
      _ = write("scanner", slice(0, "#"), 0s)
    }

    expect worker.exit_code() == 4 and worker.stderr() == missing(2)
    expect worker.stdout()
      == line(2, "0,0", "0,1", is_incomplete: true) + line(1, "0,0", "3,3", is_incomplete: true)
  })
}

// A core whose slices are more than the simulated network holds, so each takes several reads.
fn wide_core(depth: Size) -> Core { straight_bone("#" + ".".repeat(65_534), depth) }

test "a worker that was stopped for a while still takes the answer that was sent" with scenarios {
  with_fake_scanner(wide_core(3), Habits { attempts: [[], [:corrupted]], pace: 200ms }, () => {
    worker = start_worker("--timeout 300ms --retries 1")
    wait(700ms)
    main_host().pause(1s)
    expect worker.wait_for_exit(1m) == 0 and worker.stdout() == line(3, "0,0", "0,2")
  })
}

test "wherever the worker is stopped, and for however long, it loses nothing" (
  seed: u32,
  slab_size: Few,
  max_slabs: Few,
) with scenarios {
  var rng = random.new(seed)
  first_sendings: List<Attempt> = [:good, :corrupted, :truncated, :skipped]
  attempts: List<List<Attempt>> = List.filled_by(4, _ => [first_sendings[rng.below(4)]])
  options = "--slab-size {slab_size} --max-slabs {max_slabs} --retries {1 + rng.below(2)}"
  with_fake_scanner(wide_core(4), Habits { ..random_habits(seed, 4), attempts }, () => {
    worker = start_worker("--timeout 400ms --idle-timeout 400ms {options}")
    for _ in 0..2 {
      wait(Duration.from_ms(rng.below(800)))
      stop = Duration.from_ms(1 + rng.below(1500))
      main_host().pause(stop)
      wait(stop)
    }

    expect worker.wait_for_exit(1m) == 0 and worker.stdout() == line(4, "0,0", "0,3")
  })
}

fn fail_next_write() {
  Net.write_some.answer_next(:closed)
  Net.write_counted.answer_next(:closed(0))
}

test "a write that fails loses no slice that has yet to be read" with scenarios {
  with_worker("--slab-size 1", worker => {
    _ = say("CORE 1 1\n")
    fail_next_write()
    _ = say(slice(0, "#"))
    _ = say(slice(1, "#") + "END 2\n")
    expect worker.wait_for_exit(1s) == 0 and worker.stdout() == line(2, "0,0", "0,1")
  })
}

test "whichever write fails, all that came before the scanner hung up is reported" with scenarios {
  fails_after = each(0..branches.size)
  count = each(fails_after + 1..=branches.size)
  with_worker("--slab-size 1", worker => {
    _ = say("CORE 5 1\n")
    for z in 0..count {
      if z == fails_after { fail_next_write() }
      _ = say(slice(z, branches[z].replace(".", " ")))
    }

    close("scanner")
    expect worker.wait_for_exit(1s) == 1
    expect worker.stdout() == outputs_when_cut_off(model.drawn_core(branches))[count]
  })
}

test "a slice that's read in the instant of a signal is kept" with scenarios {
  with_worker("", worker => {
    _ = say("CORE 1 1\n")
    simulate(only: [], () => {
      sim.set_max_delay(0s)
      main_host().pause(1s)
      _ = say(slice(0, "#"))
      worker.signal(:term)
      expect worker.wait_for_exit(2s) == 143
    })

    expect worker.stdout() == line(1, "0,0", "0,0", is_incomplete: true)
  })
}

test "draining waits an hour for its output to be read" with scenarios {
  with_worker("--flush-after 1h", worker => {
    _ = say("CORE 1 1\n" + slice(0, "#") + slice(1, " "))
    simulate(replay: "slow(Stdout.write_unbuffered, 1, 1h)", () => {
      worker.signal(:term)
      expect worker.wait_for_exit(59m) is none
      expect worker.wait_for_exit(2m) == 143 and worker.stdout() == line(1, "0,0", "0,0")
    })
  })
}

const short_idle = "--idle-timeout 1s --flush-after 0s --timeout 10s"

// The scanner has just made its last progress, and goes on with a piece every 100 ms.
fn expect_stopped(worker: HostProcess, pieces: [Text]) {
  began = Clock.monotonic()
  say_slowly(worker, 100ms, pieces)
  expect worker.exit_code() == 1 and worker.stderr() == stopped_scanning
  expect 1s <= Clock.monotonic() - began < 2s
}

test "a jammed scanner is given up on, whatever it repeats" with scenarios {
  chatter: Text = each("PAUSED 3\n", slice(0, "#"), "SLICE 0 1 0\n#", "SLICE 0 2 0\n##", "")
  with_worker(short_idle, worker => {
    _ = say("CORE 1 1\n")
    _ = write("scanner", slice(0, "#") + slice(1, "#") + slice(2, "#"), 0s)
    expect_stopped(worker, List.filled(80, chatter))
    expect worker.stdout() == line(3, "0,0", "0,2", is_incomplete: true)
  })
}

// Slice 0 of a core that's 30 by 1, as its header and then its cells one by one.
fn slice_by_cells() -> List<Text> {
  [slice(0, "#".repeat(30)).replace("#", "")] + List.filled(30, Text("#"))
}

test "a slice may take longer than the idle timeout" with scenarios {
  with_worker(short_idle, worker => {
    _ = say("CORE 30 1\n")
    say_slowly(worker, 100ms, slice_by_cells() + ["END 1\n"])
    expect worker.wait_for_exit(1s) == 0 and worker.stdout() == line(30, "0,29", "0,0")
  })
}

test "a slow copy that nobody asked for isn't progress" with scenarios {
  with_worker(short_idle, worker => {
    _ = say("CORE 30 1\n")
    _ = write("scanner", slice(0, "#".repeat(30)), 0s)
    expect_stopped(worker, slice_by_cells())
    expect worker.stdout() == line(30, "0,29", "0,0", is_incomplete: true)
  })
}

test "answers are progress, even when they don't move the pause" with scenarios {
  with_worker(short_idle, worker => {
    _ = say("CORE 1 1\n" + List.filled_by(4, z => "SLICE {z} 1 0\n#").join(""))
    say_slowly(worker, 600ms, List.filled_by(4, index => slice(3 - index, "#")) + ["END 4\n"])
    expect worker.wait_for_exit(1s) == 0 and worker.stdout() == line(4, "0,0", "0,3")
  })
}

test "a PAUSED that tells of more slices is progress" with scenarios {
  with_worker(short_idle, worker => {
    _ = say("CORE 1 1\n")
    say_slowly(worker, 600ms, List.filled_by(4, z => "PAUSED {z + 1}\n"))
    say_slowly(worker, 600ms, [List.filled_by(4, z => slice(z, "#")).join("") + "END 4\n"])
    expect worker.wait_for_exit(1s) == 0 and worker.stdout() == line(4, "0,0", "0,3")
  })
}

test "a scanner that's paused or has ended may repeat itself" with scenarios {
  (options, chatter) = each(("--slab-size 1 --max-slabs 1", "PAUSED 1\n"), ("", "END 1\n"))
  with_worker("{short_idle} {options}", worker => {
    _ = say("CORE 1 1\nSLICE 0 1 0\n#")
    say_slowly(worker, 100ms, List.filled(25, Text(chatter)) + [slice(0, "#") + "END 1\n"])
    expect worker.wait_for_exit(1s) == 0 and worker.stdout() == line(1, "0,0", "0,0")
  })
}

test "progress counts wherever it is in a read" with scenarios {
  (first, second) = each(
    (Text("SLICE 1 3 0\n#"), Text("##PAUSED 2\nSLICE 0 3 0\n#")),
    ("SLICE 1 5 0\n#", "####SLICE 0 5 0\n#"),
    ("SLICE 0 3 0\n#", "##SLICE 1 3 0\n"),
    ("SLICE 0 5 0\n#", "####SLICE 1 3 0\n"),
  )

  with_worker("--idle-timeout 1m --timeout 1h --flush-after 1h", worker => {
    _ = say("CORE 3 1\n" + slice(0, "###") + first)
    wait(50s)
    _ = write("scanner", second, 0s)
    expect_stopped_at(worker, Clock.monotonic() + 1m)
  })
}

test "a scanner that gives a slice an absurd size, and babbles, is given up on" with scenarios {
  with_worker(short_idle, worker => {
    _ = say("CORE 1 1\n" + slice(0, "#"))
    began = Clock.monotonic()
    _ = write("scanner", "SLICE 1 1000000000 0\n", 0s)
    say_slowly(worker, 100ms, List.filled(80, Text("PAUSED 2\n")))
    expect worker.exit_code() == 1 and 1s <= Clock.monotonic() - began < 2s
    expect worker.stderr() == missing(1) + stopped_scanning
    expect worker.stdout() == line(1, "0,0", "0,0", is_incomplete: true)
  })
}

test "a slice that's too long is progress up to the right size, and at its last byte"
    with scenarios {
  first = each(0..6)
  total = each(first + 1..=6)
  with_worker("--idle-timeout 1m --timeout 1h", worker => {
    began = Clock.monotonic()
    _ = say("CORE 3 1\nSLICE 0 6 0\n" + "#".repeat(first))
    wait(50s)
    _ = write("scanner", "#".repeat(total - first), 0s)
    progressed_at = if first < 3 or total == 6 { Clock.monotonic() } else { began }
    expect_stopped_at(worker, progressed_at + 1m)
  })
}

test "a skipped slice's first sending is progress, even once it's given up" with scenarios {
  with_worker("--idle-timeout 1s --retries 0 --timeout 100ms", worker => {
    _ = say("CORE 1 1\nPAUSED 4\n")
    say_slowly(worker, 600ms, List.filled_by(4, z => slice(z, "#")))
    expect worker.exit_code() is none
    _ = say("END 4\n")
    expect worker.wait_for_exit(1s) == 4 and worker.stdout() == ""
  })
}

// What has passed between a scanner and the worker, as the scanner sees it.
data Ledger { scanned: Int = 0, deliveries: List<Int> = [], requests: List<Int> = [] }

// Draws any message but END. Returns it, and the positions of the bytes in it that are progress.
fn Ledger.draw(edit self, edit rng: random.Rng) -> (Text, List<Int>) {
  z = max(@scanned + 1 - rng.below(7), 0)
  if rng.below(4) == 0 {
    message = "PAUSED {z}\n"
    is_progress = z > @scanned
    @scanned = max(@scanned, z)
    return (message, if is_progress { [message.size - 1] } else { [] })
  }

  // Each slice may come once, besides an answer to each request.
  is_progress = @deliveries.count(it => it == z) <= @requests.count(it => it == z)
  if is_progress { @deliveries.push(z) }
  @scanned = max(@scanned, z + 1)
  too_long = slice(z, "#".repeat(4 + rng.below(4)))
  too_short = slice(z, "#".repeat(rng.below(3)))
  message = [slice(z, "###"), damaged(z), too_long, too_short][rng.below(4)]
  if not is_progress { return (message, []) }

  header_end = message.bytes.find_or_end('\n')
  positions = List.filled_by(message.size, at => at)
  (message, positions.filter(at => header_end <= at <= header_end + 3 or at == message.size - 1))
}

fn Ledger.hear(edit self, lines: Str) {
  for request in lines.lines() {
    @requests.push(request.trim_prefix("RESEND ").to_int() else panic("the pause doesn't move"))
  }
}

test "the worker stops just when there's been no progress for the idle timeout" (seed: u32)
    with scenarios {
  var rng = random.new(seed), ledger = Ledger {}
  options = "--idle-timeout 1h --timeout 1000h --flush-after 1000h --slab-size 1000"
  with_worker("{options} --retries {each(0..=2)}", worker => {
    var deadline = Clock.monotonic() + 1h
    _ = say("CORE 3 1\n")
    for _ in 0..30 {
      (message, progress) = ledger.draw(edit rng)
      var done = 0
      while done < message.size {
        // An hour isn't near a multiple of seven minutes, so no piece comes just at the deadline.
        gap = 7m * rng.below(5)
        if Clock.monotonic() + gap > deadline { return expect_stopped_at(worker, deadline) }
        expect worker.wait_for_exit(gap) is none

        end = max(done + 1, message.size - rng.below(6))
        if progress.any(at => done <= at < end) { deadline = Clock.monotonic() + 1h }
        ledger.hear(say(message[done..end]))
        done = end
      }
    }

    expect_stopped_at(worker, deadline)
  })
}

fn expect_stopped_at(worker: HostProcess, deadline: MonotonicTime) {
  expect worker.wait_for_exit(deadline - Clock.monotonic() - 1s) is none
  expect worker.wait_for_exit(2s) == 1 and worker.stderr().ends_with(stopped_scanning)
}

test "the scanner has the whole timeout to read, from when a request finds no room" with scenarios {
  with_worker("--timeout 1s", worker => {
    _ = say("CORE 1 1\n")
    _ = write("scanner", one_damaged + "END 3\n", 0s)

    // The first request has just filled the connection, and the second is due in a second.
    Network.set_faults(fake_net.Faults { ..fake_net.no_faults, buffer_bytes: "RESEND 1\n".size })
    expect worker.wait_for_exit(1500ms) is none
    expect Net.write_some.calls.last()?.result == :sent(0)

    _ = say(slice(1, "#"))
    expect worker.wait_for_exit(1s) == 0 and worker.stdout() == line(3, "0,0", "0,2")
  })
}

test "a hold-up costs the scanner a tenth of the shorter timeout, or 10 ms" with scenarios {
  (options, delay) = each(
    ("--timeout 20s --idle-timeout 1s", 300ms),
    ("--timeout 20s --idle-timeout 1s", 890ms),
    ("--timeout 100ms --retries 1", 40ms),
    ("--timeout 100ms --retries 1", 88ms),
    ("--timeout 30ms --retries 1", 18ms),
  )

  with_worker(options, worker => {
    _ = say("CORE 1 1\n")
    _ = write("scanner", one_damaged, 0s)
    wait(1ms)
    expect Net.write_some.calls.last()?.args.bytes == "RESEND 1\n".bytes

    main_host().pause(2s)
    wait(2s + delay)
    _ = say(slice(1, "#") + "END 3\n")
    expect worker.wait_for_exit(1s) == 0 and worker.stdout() == line(3, "0,0", "0,2")
  })
}

test "a signal is followed by the summary, once the scanner has greeted" with scenarios {
  (sent, stdout) = each(
    (Text("CORE 3"), Text("")),
    ("CORE 3 1\n", `{"slices":0,"missing":0,"cut_off":true,` + no_objects + "\n"),
    (
      "CORE 3 1\n" + slice(0, "# #") + slice(1, "  #"),
      line(2, "2,2", "0,1", is_incomplete: true)
        + `{"slices":2,"missing":0,"cut_off":true,"finds":1,"find_cells":2,`
        + `"specks":1,"speck_cells":1,"largest_speck":1}`
        + "\n",
    ),
  )

  with_worker("--min-volume 5 --summary", worker => {
    _ = say(sent)
    simulate(only: [], () => {
      worker.signal(:term)
      expect worker.wait_for_exit(1m) == 143
    })

    expect worker.stdout() == stdout and worker.stderr() == ""
  })
}

test "so it is if the greeting is read in the instant of the signal" with scenarios {
  with_worker("--summary", worker => {
    _ = say("CORE")
    simulate(only: [], () => {
      sim.set_max_delay(0s)
      main_host().pause(1s)
      _ = say(" 1 1\n")
      worker.signal(:term)
      expect worker.wait_for_exit(2s) == 143
    })

    expect worker.stdout() == `{"slices":0,"missing":0,"cut_off":true,` + no_objects + "\n"
  })
}

test "wherever a signal cuts off the scan, the summary says what was used" with scenarios {
  core = model.drawn_core(branches)
  sieve = Sieve { min_volume: 5, min_fragment: 2 }
  with_fake_scanner(core, Habits { pace: 100ms }, () => {
    worker = start_worker("{options_for(sieve)} --slab-size {each(1, 3)}")
    wait(50ms)
    simulate(only: [], () => {
      sim.set_max_delay(10ms)
      wait(Duration.from_ms(Sim.below(400)))
      worker.signal(:term)
      expect worker.wait_for_exit(1m) == 143
    })

    summary = worker.stdout().cut_text(`"slices":`).1 else panic("there's a summary")
    count = summary.cut(',').0.to_int() else panic("it starts with a number")
    used = Core { ..core, slices: core.slices[..count] }
    expect worker.stdout() == expected_report(used, sieve, is_cut_off: true)
  })
}

test "a failure that costs a slice before the stop is reported" with scenarios {
  options = "--stop-after 1 --min-volume {each(1, 100)}"
  expect_run(["CORE 3 1\n", bone(0) + damaged(1) + bone(2)], "{drawn} {options}", CommandResult {
    exit_code: 1,
    stdout: line(1, "0,0", "0,0", is_incomplete: true),
    stderr: missing(1) + stopped_after(1) + hung_up,
  })
}

test "one that only costs a slice beyond the stop isn't" with scenarios {
  expected = CommandResult { stdout: line(1, "0,0", "0,0"), stderr: stopped_after(1) }
  sent = bone(0) + slice(1, "   ") + damaged(2) + bone(3)
  expect_run(["CORE 3 1\n", sent], "{drawn} --stop-after 1", expected)
}

test "lost output doesn't hide a failure that cost a slice" with scenarios {
  with_worker(each("--stop-after 1", ""), worker => {
    worker.close_output()
    _ = say("CORE 3 1\n" + bone(0) + damaged(1) + bone(2))
    close("scanner")
    expect worker.wait_for_exit(1s) == 3
    expect worker.stderr().starts_with("fossils: slice 1 is missing\nfossils: output was lost")
    expect worker.stderr().ends_with(hung_up)
  })
}

test "an END that's contradicted doesn't count" with scenarios {
  later: Text = each(bone(2) + "END 3\n", "PAUSED 3\n", "END 3\n", "END 1\n", "SLICE 2 3 0\n")
  summary = `{"slices":2,"missing":0,"cut_off":true,"finds":1,"find_cells":2,` + no_specks
  stdout = line(2, "0,0", "0,1", is_incomplete: true) + summary
  expected = CommandResult { exit_code: 1, stdout, stderr: past_the_end }
  sent = bone(0) + bone(1) + "END 2\n" + later
  expect_run(["CORE 3 1\n", sent], "{drawn} --min-volume 3 --summary", expected)
}

test "any other failure leaves an END standing" with scenarios {
  sent = slice(0, "   ") + damaged(1) + slice(2, "   ") + bone(3) + "END 4\n"
  summary = `{"slices":4,"missing":1,"cut_off":false,"finds":1,"find_cells":1,` + no_specks
  expect_run(["CORE 3 1\n", sent], "{drawn} --summary", CommandResult {
    exit_code: 1,
    stdout: line(1, "0,0", "3,3") + summary,
    stderr: missing(1) + hung_up,
  })
}

test "the worker doesn't wait to see what follows an END" with scenarios {
  expected = CommandResult { stdout: line(2, "0,0", "0,1") }
  expect_run(["CORE 3 1\n", bone(0) + bone(1) + "END 2\n", bone(2) + "END 3\n"], drawn, expected)
}

// What a scanner may say after its END.
type Afterword =
  | same_end
  | same_pause
  | earlier_end
  | later_end
  | later_pause
  | good_slice
  | damaged_slice
  | short_slice
  | half_a_slice
  | bad_line

fn Afterword.spoken(self, core: Core) -> Text {
  depth = core.slices.size
  size = core.width * core.height
  match self {
    :same_end => "END {depth}\n"
    :same_pause => "PAUSED {depth}\n"
    :earlier_end => "END {depth - 1}\n"
    :later_end => "END {depth + 1}\n"
    :later_pause => "PAUSED {depth + 1}\n"
    :good_slice => slice(depth, "#".repeat(size))
    :damaged_slice => "SLICE {depth + 1} {size} 0\n" + "#".repeat(size)
    :short_slice => slice(depth, "")
    :half_a_slice => "SLICE {depth} {size} 0\n" + "#".repeat(size / 2)
    :bad_line => "OOPS\n"
  }
}

test "the scan is cut off just if the worker has read something that contradicts the END" (
  seed: u32,
  afterwords: List<Afterword>,
  slab_size: Few,
) with scenarios {
  var core = model.random_core(seed, percent_missing: 0)

  // A slice that's still awaited keeps the worker reading. Without one, it's all one write.
  is_waiting = each(false, true)
  blank = List.filled(core.width * core.height, u8(0))
  core.slices.insert(0, if is_waiting { none } else { some(blank) })
  scan = ended_scan_of(core.width, core.height, core.slices.map(cells => cells else []))
  later = afterwords.first_items(3).map(word => word.spoken(core)).join("")
  fault = afterwords.first_items(3).first_where(word => word is not :same_end | :same_pause)
  is_contradicted = fault is some(word) and word is not :bad_line

  with_plain_worker("{options_for(Sieve {})} --slab-size {slab_size} --max-slabs 20", worker => {
    _ = write_bytes("scanner", if is_waiting { scan } else { concat([scan, later]) }, 2s)
    if is_waiting { _ = say(later) }
    close("scanner")
    expect worker.wait_for_exit(1s) == if is_waiting or fault is not none { 1 } else { 0 }
    expect worker.stdout() == expected_report(core, Sieve {}, is_cut_off: is_contradicted)
    expect worker.stderr().ends_with(past_the_end) == is_contradicted
  })
}

test "a late slice has as many sendings as any other" with scenarios {
  retries = each(2, 1, 0)
  options = each("", "--workers 1", "--slab-size 8")
  order = List.filled_by(47, z => z) + [48, 47, 49]
  habits = at_slice(47, List.filled(retries, Attempt.corrupted), order)
  whole = CommandResult { stdout: line(50, "0,0", "0,49") }
  expect_slow_scan(straight_bone("#..", 50), habits, "--retries {retries} {options}", whole)
}

test "a request waits its turn behind the answers for slices that came late" with scenarios {
  order = List.filled_by(96, z => if z % 2 == 0 { z + 1 } else { z - 1 })
  options = "--timeout 300ms {each("", "--slab-size 1")}"
  whole = CommandResult { stdout: line(96, "0,0", "0,95") }
  expect_slow_scan(straight_bone("#..", 96), at_slice(95, [:corrupted], order), options, whole)
}

test "copies of a late slice don't hold up the scan" with scenarios {
  with_worker("--timeout 300ms", worker => {
    _ = say("CORE 3 1\n")
    began = Clock.monotonic()
    _ = write("scanner", bone(0) + bone(2) + "END 4\n", 0s)
    say_slowly(worker, 20ms, List.filled(150, bone(1)))
    expect worker.exit_code() == 4 and Clock.monotonic() - began < 2s
    expect worker.stderr() == missing(3)
    expect worker.stdout() == line(3, "0,0", "0,2", is_incomplete: true)
  })
}

const without_slice_1 = CommandResult {
  exit_code: 4,
  stdout: line(1, "0,0", "0,0", is_incomplete: true) + line(1, "0,0", "2,2", is_incomplete: true),
  stderr: missing(1),
}

test "with no retries, a late slice is used if it's good and in time, and isn't requested"
    with scenarios {
  (later, options, expected) = each(
    (bone(1), "", CommandResult { stdout: line(3, "0,0", "0,2") }),
    (damaged(1), "", without_slice_1),
    (damaged(1) + bone(1), "", without_slice_1),
    (Text(""), "--timeout 300ms", without_slice_1),
  )

  // Slice 1 comes in the same write as the others, or in the next.
  first = bone(0) + bone(2)
  last = later + "END 3\n"
  writes: List<Text> = ["CORE 3 1\n"]
    + if each(false, true) { [first + last] } else { [first, last] }
  expect_run(
    writes.map(text => text.bytes),
    "{drawn} --retries 0 {options}",
    expected,
    stays_for: 2s,
  )

  written = Net.write_some.calls.flat_map(call => call.args.bytes)
  expect written.starts_with("PAUSE-AT") and not written.contains("RESEND")
}

test "with no retries, a slice's first sending decides, however the reads fall" (seed: u32)
    with scenarios {
  var rng = random.new(seed), pieces: List<Text> = ["CORE 3 1\n", ""], sent = Set<Int>()
  var core = straight_bone("#..", 4)
  while sent.size < 4 {
    z = rng.below(4)
    is_good = rng.below(3) > 0
    if sent.add(z) and not is_good { core.slices[z] = none }
    if rng.below(3) == 0 { pieces.push("") }
    pieces[pieces.size - 1].add(if is_good { bone(z) } else { damaged(z) })
  }

  pieces.push("END 4\n")
  expect_run(pieces.map(text => text.bytes), "{drawn} --retries 0", expected_run(core))
}

// The ways that a scanner can fail. After its last words, it's silent for a while and hangs up.
table Failure | last_words: Str | silence: Duration | complaint: Str {
  hang_up     | ""              | 0s                | "closed the connection"
  jam         | ""              | 2m                | "stopped scanning"
  bad_line    | "OOPS\n"        | 0s                | "sent a line that isn't a message"
  overrun     | "PAUSED 1000\n" | 0s                | "scanned past where it was told to pause"
  low_end     | "END 0\n"       | 0s                | "scanned past the end that it gave"
}

test "a failure that costs a slice that's logged is reported last, however the run ends" (
  seed: u32,
  failure: Failure,
  count: Few,
  slab_size: Few,
) with scenarios {
  var core = model.random_core(seed, percent_missing: 30), rng = random.new(seed)
  core.slices.push(none)  // So there's always a slice for `END 0` to contradict.

  // With no retries, a damaged slice is given up at once, and a skipped one is still awaited.
  awaited = List
    .filled_by(core.slices.size, z => z)
    .filter(z => { core.slices[z] is none and rng.below(2) == 0 })

  var stream = scan_of(core.width, core.height, [])
  for z, cells in core.slices {
    if not awaited.has(z) { stream.append(frame(z, cells else [])) }
  }

  stream.extend("PAUSED {core.slices.size}\n{failure.last_words}")
  waits = "--retries 0 --timeout 1h --idle-timeout 1m"
  options = "{waits} --stop-after {count} --slab-size {slab_size} --max-slabs 20"
  is_output_lost = each(false, true)
  with_plain_worker("{options_for(Sieve {})} {options}", worker => {
    if is_output_lost { worker.close_output() }
    _ = write_bytes("scanner", stream, 200ms)
    _ = worker.wait_for_exit(failure.silence)
    close("scanner")

    exit_code = worker.wait_for_exit(1s)
    complaint = "fossils: the scanner {failure.complaint}\n"
    has_cost = awaited.any(z => worker.stderr().contains("slice {z} is missing"))
    if is_output_lost {
      expect exit_code == 3 and worker.stderr().ends_with(complaint) == has_cost
      return
    }

    used = used_by_stop(core, Sieve {}, count)
    var expected = expected_screening(core, Sieve {}, count)
    if has_cost or used is none {
      expected.exit_code = 1
      expected.stderr.add(complaint)
    }

    expect exit_code == expected.exit_code and worker.stderr() == expected.stderr
    expect worker.stdout() == expected_report(used else core, Sieve {}, is_cut_off: true)
  })
}
