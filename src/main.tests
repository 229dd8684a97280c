// These tests run the real main on a simulated machine. Most play the scanner by hand.
import random
import sim
import unix
import server/scenarios {
  CommandResult, HostProcess, close, listen_at, main_host, run_command, start_command, wait, write,
  write_bytes,
}
import ./model { Core, branches }
import ./scenes/answers {
  expected_output, expected_report, expected_run, expected_screening, hung_up, line, missing,
  no_objects, no_specks, outputs_when_cut_off, past_the_end, stopped_after, used_by_stop,
}
import ./scenes/fake_scanner { Attempt, Habits, ResendCounts, Resends }
import ./scenes/messages { bone, damaged, drawn, ended_scan_of, frame, scan_of, slice }

// A small setting, for a test to draw.
pub type Few = Int where 1 <= it <= 5

// The options that the models in scenes/answers.tests assume.
pub fn options_for(sieve: Sieve) -> Text {
  "--densities --summary --min-volume {sieve.min_volume} "
    + "--min-peak {sieve.min_peak} --min-fragment {sieve.min_fragment}"
}

pub fn start_worker(options: Str) -> HostProcess {
  start_command("--scanner 127.0.0.1:7000 {options}")
}

pub fn run_worker(options: Str) -> CommandResult {
  run_command("--scanner 127.0.0.1:7000 {options}")
}

// Runs the worker with no scanner there.
pub fn run_alone(arguments: Str) -> CommandResult {
  var outcome = CommandResult {}
  scenarios.run(main, autostart: false, () => { outcome = run_command(arguments) })
  outcome
}

// Starts the worker, with the test as its scanner.
pub fn with_plain_worker(options: Str, scene: fn(HostProcess)) {
  scenarios.run(main, autostart: false, () => {
    listen_at("scanner", 7000)
    scene(start_worker(options))
  })
}

// The same, for slices that are drawn as text.
pub fn with_worker(options: Str, scene: fn(HostProcess)) {
  with_plain_worker("{drawn} {options}", scene)
}

// A scanner with these habits serves the core.
pub fn with_fake_scanner(core: Core, habits: Habits, scene: fn()) {
  scenarios.run(
    main,
    autostart: false,
    // A write fails once the worker has gone, and the tests judge the worker by its output.
    beside: () => fake_scanner.serve(core, habits) catch _ {},
    scene,
  )
}

// The scanner sends `sent`, and then only reads, once in each interval.
pub fn with_mute_scanner(sent: Str, read_interval: Duration, scene: fn()) {
  scenarios.run(
    main,
    autostart: false,
    beside: () => fake_scanner.say_and_listen(sent, read_interval) catch _ {},
    scene,
  )
}

// Sends as the scanner, and returns what the worker has sent by a moment later.
pub fn say(text: Str) -> Text {
  write("scanner", text, 200ms).map(reply => reply.body).join("")
}

// Sends the pieces as the scanner, each after a wait, for as long as the worker runs.
pub fn say_slowly(worker: HostProcess, interval: Duration, pieces: [Text]) {
  for piece in pieces {
    if worker.wait_for_exit(interval) is not none { return }
    _ = write("scanner", piece, 0s)
  }
}

pub fn expect_exit(worker: HostProcess, time_limit: Duration, expected: CommandResult) {
  expect worker.wait_for_exit(time_limit) == expected.exit_code
  expect worker.stdout() == expected.stdout and worker.stderr() == expected.stderr
}

// The scanner makes each of the writes, stays for a while, and hangs up.
pub fn expect_run(writes: [[u8]], options: Str, expected: CommandResult, stays_for: Duration = 0s) {
  with_plain_worker(options, worker => {
    for bytes in writes {
      if worker.exit_code() is none { _ = write_bytes("scanner", bytes, 50ms) }
    }

    if worker.wait_for_exit(stays_for) is none { close("scanner") }
    expect_exit(worker, 1s, expected)
  })
}

test "an object is reported while the scan goes on" with scenarios {
  with_worker("--slab-size 2", worker => {
    expect say("CORE 3 1\n") == "PAUSE-AT 12\n"
    _ = say(slice(0, "# #") + slice(1, "# #") + slice(2, "###"))
    expect worker.stdout() == ""

    _ = say(slice(3, "   "))
    expect worker.stdout() == line(7, "0,2", "0,2")

    _ = say(slice(4, " # ") + "END 5\n")
    expect worker.wait_for_exit(1s) == 0 and worker.stderr() == ""
    expect worker.stdout() == line(7, "0,2", "0,2") + line(1, "1,1", "4,4")
  })
}

test "a scanner that goes quiet doesn't hold back an object that has ended" with scenarios {
  with_worker("--slab-size 100", worker => {
    _ = say("CORE 3 1\n" + slice(0, "# #") + slice(1, "  #"))
    wait(1s)
    expect worker.stdout() == line(1, "0,0", "0,0")
    wait(5m)
    expect worker.stdout() == line(1, "0,0", "0,0") and worker.exit_code() is none
  })
}

test "a short slab waits for --flush-after" with scenarios {
  with_worker("--flush-after 1m", worker => {
    _ = say("CORE 1 1\n" + slice(0, "#") + slice(1, " "))
    wait(59s)
    expect worker.stdout() == ""
    wait(2s)
    expect worker.stdout() == line(1, "0,0", "0,0")
  })
}

test "there's room for two more slabs than there are workers" with scenarios {
  with_worker("--workers 7 --slab-size 10", _ => { expect say("CORE 1 1\n") == "PAUSE-AT 90\n" })
}

test "the pause moves on only as slabs are joined" with scenarios {
  with_worker("--slab-size 2 --max-slabs 1", _ => {
    expect say("CORE 1 1\n") == "PAUSE-AT 2\n"
    expect say(slice(0, "#")) == ""
    expect say(slice(1, "#") + "PAUSED 2\n") == "PAUSE-AT 4\n"
  })
}

test "when the scanner fails, what's open is cut off" with scenarios {
  (last_words, complaint) = each(
    ("SLICE 2 3 0\n#", "closed the connection"),
    ("OOPS\n", "sent a line that isn't a message"),
    ("PAUSED 97\n", "scanned past where it was told to pause"),
    ("END 1\n", "scanned past the end that it gave"),
  )

  with_worker("", worker => {
    _ = say("CORE 3 1\n")
    _ = say(slice(0, "# #") + slice(1, "  #") + last_words)
    close("scanner")
    expect worker.wait_for_exit(1s) == 1
    expect worker.stderr() == "fossils: the scanner {complaint}\n"
    expect worker.stdout() == line(1, "0,0", "0,0") + line(2, "2,2", "0,1", is_incomplete: true)
  })
}

test "a scanner that hangs up during its greeting has failed" with scenarios {
  with_worker("", worker => {
    _ = say("CORE")
    close("scanner")
    expect worker.wait_for_exit(1s) == 1
    expect worker.stderr() == "fossils: the scanner closed the connection\n"
  })
}

test "the worker stops if its output is lost" with scenarios {
  with_worker("--slab-size 1", worker => {
    worker.close_output()
    _ = say("CORE 1 1\n" + slice(0, "#") + slice(1, " "))
    expect worker.wait_for_exit(1s) == 3
  })
}

test "a scanner that fails after it has given the end cuts nothing off" with scenarios {
  with_worker("", worker => {
    _ = say("CORE 3 1\n" + damaged(0) + slice(1, "   ") + slice(2, "#  ") + "END 3\n")
    close("scanner")
    expect worker.wait_for_exit(1s) == 1 and worker.stdout() == line(1, "0,0", "2,2")
  })
}

test "a signal drains the worker, and only what's still open is incomplete" with scenarios {
  (signal, exit_code) = each((unix.SignalKind.hup, 129), (:int, 130), (:term, 143))
  with_worker("--flush-after 1h", worker => {
    _ = say("CORE 3 1\n" + slice(0, "# #") + slice(1, "  #"))
    expect worker.stdout() == ""

    worker.signal(signal)
    expect worker.wait_for_exit(1s) == exit_code and worker.stderr() == ""
    expect worker.stdout() == line(1, "0,0", "0,0") + line(2, "2,2", "0,1", is_incomplete: true)
  })
}

test "draining doesn't wait for a requested slice, and keeps those after it" with scenarios {
  with_worker("--timeout 1h", worker => {
    _ = say("CORE 3 1\n" + damaged(0) + slice(1, "#  ") + slice(2, "  #") + "END 3\n")
    worker.signal(:int)
    expect worker.wait_for_exit(1s) == 4 and worker.stderr() == missing(0)
    expect worker.stdout() == line(1, "0,0", "1,1", is_incomplete: true) + line(1, "2,2", "2,2")
  })
}

test "a signal before the scanner's greeting ends the worker quietly" with scenarios {
  with_worker("", worker => {
    _ = say("CORE")
    worker.signal(:term)
    expect worker.wait_for_exit(1s) == 143 and worker.stdout() + worker.stderr() == ""
  })
}

with Resends = ResendCounts {}

test "whatever the settings and the mishaps, the output is the flood fill's" (
  seed: u32,
  attempts: List<Attempt>,
  slab_size: Few,
  workers: Few,
  max_slabs: Few,
) with scenarios {
  core = model.random_core(seed, percent_missing: 10)
  options = "--slab-size {slab_size} --workers {workers} --max-slabs {max_slabs} --timeout 30s"
  with_fake_scanner(core, Habits { attempts: attempts.map(first => [first]) }, () => {
    expect run_worker(options) == expected_run(core)
  })
}

test "in any order of the tasks, the output is the same" with scenarios {
  core = model.drawn_core(branches)
  with_fake_scanner(core, Habits { attempts: [[], [:corrupted], [], [:skipped]] }, () => {
    outcome = simulate(only: [], () => run_worker("--slab-size 1 --max-slabs 4"))
    expect outcome.stdout == expected_output(core, is_cut_off: false) and outcome.exit_code == 0
  })
}

test "whatever fails, the output is right for the slices that came" with scenarios {
  core = model.drawn_core(branches)
  with_fake_scanner(core, Habits {}, () => {
    outcome = simulate(() => run_worker("--slab-size 1 --max-slabs 2"))

    whole = expected_output(core, is_cut_off: false)
    if outcome.exit_code == 137 {  // The simulation killed it.
      expect whole.starts_with(outcome.stdout)
    } else if outcome.exit_code == 143 {  // The simulation sent SIGTERM, perhaps after the END.
      expect outputs_when_cut_off(core).has(outcome.stdout) or outcome.stdout == whole
    } else if outcome.stderr.contains("output was lost") {
      expect outcome.exit_code == 3 and whole.starts_with(outcome.stdout)
    } else if outcome.stderr.contains("the scanner") {
      expect outcome.exit_code == 1 and outputs_when_cut_off(core).has(outcome.stdout)
    } else {
      expect outcome.exit_code == 0 and outcome.stdout == whole
    }
  })
}

test "draining after any slice, with any slab size, reports all that came" with scenarios {
  count = each(0..=branches.size)
  core = model.drawn_core(branches)
  with_worker("--flush-after 1h --slab-size {each(1..=4)}", worker => {
    _ = say("CORE 5 1\n")
    _ = say(List.filled_by(count, z => slice(z, branches[z].replace(".", " "))).join(""))
    worker.signal(:term)
    expect worker.wait_for_exit(1s) == 143 and worker.stdout() == outputs_when_cut_off(core)[count]
  })
}

test "a signal amid the scan, in any order of the tasks, cuts it off at some slice" with scenarios {
  core = model.drawn_core(branches)
  with_fake_scanner(core, Habits { pace: 100ms }, () => {
    worker = start_worker("--slab-size 1 --max-slabs 3")
    wait(50ms)
    simulate(only: [], () => {
      sim.set_max_delay(10ms)
      wait(Duration.from_ms(Sim.below(400)))
      worker.signal(:term)
      expect worker.wait_for_exit(1m) == 143 and worker.stderr() == ""
    })

    expect outputs_when_cut_off(core).has(worker.stdout())
  })
}

test "a slice that's read in the instant of a signal is kept" with scenarios {
  with_worker("", worker => {
    _ = say("CORE 1 1\n")
    simulate(only: [], () => {
      sim.set_max_delay(0s)
      main_host().pause(1s)
      _ = say(slice(0, "#"))
      worker.signal(:term)
      expect worker.wait_for_exit(2s) == 143
    })

    expect worker.stdout() == line(1, "0,0", "0,0", is_incomplete: true)
  })
}

test "draining waits an hour for its output to be read" with scenarios {
  with_worker("--flush-after 1h", worker => {
    _ = say("CORE 1 1\n" + slice(0, "#") + slice(1, " "))
    simulate(replay: "slow(Stdout.write_unbuffered, 1, 1h)", () => {
      worker.signal(:term)
      expect worker.wait_for_exit(59m) is none
      expect worker.wait_for_exit(2m) == 143 and worker.stdout() == line(1, "0,0", "0,0")
    })
  })
}

test "a signal is followed by the summary, once the scanner has greeted" with scenarios {
  (sent, stdout) = each(
    (Text("CORE 3"), Text("")),
    ("CORE 3 1\n", `{"slices":0,"missing":0,"cut_off":true,` + no_objects + "\n"),
    (
      "CORE 3 1\n" + slice(0, "# #") + slice(1, "  #"),
      line(2, "2,2", "0,1", is_incomplete: true)
        + `{"slices":2,"missing":0,"cut_off":true,"finds":1,"find_cells":2,`
        + `"specks":1,"speck_cells":1,"largest_speck":1}`
        + "\n",
    ),
  )

  with_worker("--min-volume 5 --summary", worker => {
    _ = say(sent)
    simulate(only: [], () => {
      worker.signal(:term)
      expect worker.wait_for_exit(1m) == 143
    })

    expect worker.stdout() == stdout and worker.stderr() == ""
  })
}

test "so it is if the greeting is read in the instant of the signal" with scenarios {
  with_worker("--summary", worker => {
    _ = say("CORE")
    simulate(only: [], () => {
      sim.set_max_delay(0s)
      main_host().pause(1s)
      _ = say(" 1 1\n")
      worker.signal(:term)
      expect worker.wait_for_exit(2s) == 143
    })

    expect worker.stdout() == `{"slices":0,"missing":0,"cut_off":true,` + no_objects + "\n"
  })
}

test "wherever a signal cuts off the scan, the summary says what was used" with scenarios {
  core = model.drawn_core(branches)
  sieve = Sieve { min_volume: 5, min_fragment: 2 }
  with_fake_scanner(core, Habits { pace: 100ms }, () => {
    worker = start_worker("{options_for(sieve)} --slab-size {each(1, 3)}")
    wait(50ms)
    simulate(only: [], () => {
      sim.set_max_delay(10ms)
      wait(Duration.from_ms(Sim.below(400)))
      worker.signal(:term)
      expect worker.wait_for_exit(1m) == 143
    })

    summary = worker.stdout().cut_text(`"slices":`).1 else panic("there's a summary")
    count = summary.cut(',').0.to_int() else panic("it starts with a number")
    used = Core { ..core, slices: core.slices[..count] }
    expect worker.stdout() == expected_report(used, sieve, is_cut_off: true)
  })
}

test "a failure that costs a slice before the stop is reported" with scenarios {
  options = "--stop-after 1 --min-volume {each(1, 100)}"
  expect_run(["CORE 3 1\n", bone(0) + damaged(1) + bone(2)], "{drawn} {options}", CommandResult {
    exit_code: 1,
    stdout: line(1, "0,0", "0,0", is_incomplete: true),
    stderr: missing(1) + stopped_after(1) + hung_up,
  })
}

test "one that only costs a slice beyond the stop isn't" with scenarios {
  expected = CommandResult { stdout: line(1, "0,0", "0,0"), stderr: stopped_after(1) }
  sent = bone(0) + slice(1, "   ") + damaged(2) + bone(3)
  expect_run(["CORE 3 1\n", sent], "{drawn} --stop-after 1", expected)
}

test "lost output doesn't hide a failure that cost a slice" with scenarios {
  with_worker(each("--stop-after 1", ""), worker => {
    worker.close_output()
    _ = say("CORE 3 1\n" + bone(0) + damaged(1) + bone(2))
    close("scanner")
    expect worker.wait_for_exit(1s) == 3
    expect worker.stderr().starts_with("fossils: slice 1 is missing\nfossils: output was lost")
    expect worker.stderr().ends_with(hung_up)
  })
}

test "an END that's contradicted doesn't count" with scenarios {
  later: Text = each(bone(2) + "END 3\n", "PAUSED 3\n", "END 3\n", "END 1\n", "SLICE 2 3 0\n")
  summary = `{"slices":2,"missing":0,"cut_off":true,"finds":1,"find_cells":2,` + no_specks
  stdout = line(2, "0,0", "0,1", is_incomplete: true) + summary
  expected = CommandResult { exit_code: 1, stdout, stderr: past_the_end }
  sent = bone(0) + bone(1) + "END 2\n" + later
  expect_run(["CORE 3 1\n", sent], "{drawn} --min-volume 3 --summary", expected)
}

test "any other failure leaves an END standing" with scenarios {
  sent = slice(0, "   ") + damaged(1) + slice(2, "   ") + bone(3) + "END 4\n"
  summary = `{"slices":4,"missing":1,"cut_off":false,"finds":1,"find_cells":1,` + no_specks
  expect_run(["CORE 3 1\n", sent], "{drawn} --summary", CommandResult {
    exit_code: 1,
    stdout: line(1, "0,0", "3,3") + summary,
    stderr: missing(1) + hung_up,
  })
}

test "the worker doesn't wait to see what follows an END" with scenarios {
  expected = CommandResult { stdout: line(2, "0,0", "0,1") }
  expect_run(["CORE 3 1\n", bone(0) + bone(1) + "END 2\n", bone(2) + "END 3\n"], drawn, expected)
}

// What a scanner may say after its END.
type Afterword =
  | same_end
  | same_pause
  | earlier_end
  | later_end
  | later_pause
  | good_slice
  | damaged_slice
  | short_slice
  | half_a_slice
  | bad_line

fn Afterword.spoken(self, core: Core) -> Text {
  depth = core.slices.size
  size = core.width * core.height
  match self {
    :same_end => "END {depth}\n"
    :same_pause => "PAUSED {depth}\n"
    :earlier_end => "END {depth - 1}\n"
    :later_end => "END {depth + 1}\n"
    :later_pause => "PAUSED {depth + 1}\n"
    :good_slice => slice(depth, "#".repeat(size))
    :damaged_slice => "SLICE {depth + 1} {size} 0\n" + "#".repeat(size)
    :short_slice => slice(depth, "")
    :half_a_slice => "SLICE {depth} {size} 0\n" + "#".repeat(size / 2)
    :bad_line => "OOPS\n"
  }
}

test "the scan is cut off just if the worker has read something that contradicts the END" (
  seed: u32,
  afterwords: List<Afterword>,
  slab_size: Few,
) with scenarios {
  var core = model.random_core(seed, percent_missing: 0)

  // A slice that's still awaited keeps the worker reading. Without one, it's all one write.
  is_waiting = each(false, true)
  blank = List.filled(core.width * core.height, u8(0))
  core.slices.insert(0, if is_waiting { none } else { some(blank) })
  scan = ended_scan_of(core.width, core.height, core.slices.map(cells => cells else []))
  later = afterwords.first_items(3).map(word => word.spoken(core)).join("")
  fault = afterwords.first_items(3).first_where(word => word is not :same_end | :same_pause)
  is_contradicted = fault is some(word) and word is not :bad_line

  with_plain_worker("{options_for(Sieve {})} --slab-size {slab_size} --max-slabs 20", worker => {
    _ = write_bytes("scanner", if is_waiting { scan } else { concat([scan, later]) }, 2s)
    if is_waiting { _ = say(later) }
    close("scanner")
    expect worker.wait_for_exit(1s) == if is_waiting or fault is not none { 1 } else { 0 }
    expect worker.stdout() == expected_report(core, Sieve {}, is_cut_off: is_contradicted)
    expect worker.stderr().ends_with(past_the_end) == is_contradicted
  })
}

// The ways that a scanner can fail. After its last words, it's silent for a while and hangs up.
table Failure | last_words: Str | silence: Duration | complaint: Str {
  hang_up     | ""              | 0s                | "closed the connection"
  jam         | ""              | 2m                | "stopped scanning"
  bad_line    | "OOPS\n"        | 0s                | "sent a line that isn't a message"
  overrun     | "PAUSED 1000\n" | 0s                | "scanned past where it was told to pause"
  low_end     | "END 0\n"       | 0s                | "scanned past the end that it gave"
}

test "a failure that costs a slice that's logged is reported last, however the run ends" (
  seed: u32,
  failure: Failure,
  count: Few,
  slab_size: Few,
) with scenarios {
  var core = model.random_core(seed, percent_missing: 30), rng = random.new(seed)
  core.slices.push(none)  // So there's always a slice for `END 0` to contradict.

  // With no retries, a damaged slice is given up at once, and a skipped one is still awaited.
  awaited = List
    .filled_by(core.slices.size, z => z)
    .filter(z => { core.slices[z] is none and rng.below(2) == 0 })

  var stream = scan_of(core.width, core.height, [])
  for z, cells in core.slices {
    if not awaited.has(z) { stream.append(frame(z, cells else [])) }
  }

  stream.extend("PAUSED {core.slices.size}\n{failure.last_words}")
  waits = "--retries 0 --timeout 1h --idle-timeout 1m"
  options = "{waits} --stop-after {count} --slab-size {slab_size} --max-slabs 20"
  is_output_lost = each(false, true)
  with_plain_worker("{options_for(Sieve {})} {options}", worker => {
    if is_output_lost { worker.close_output() }
    _ = write_bytes("scanner", stream, 200ms)
    _ = worker.wait_for_exit(failure.silence)
    close("scanner")

    exit_code = worker.wait_for_exit(1s)
    complaint = "fossils: the scanner {failure.complaint}\n"
    has_cost = awaited.any(z => worker.stderr().contains("slice {z} is missing"))
    if is_output_lost {
      expect exit_code == 3 and worker.stderr().ends_with(complaint) == has_cost
      return
    }

    used = used_by_stop(core, Sieve {}, count)
    var expected = expected_screening(core, Sieve {}, count)
    if has_cost or used is none {
      expected.exit_code = 1
      expected.stderr.add(complaint)
    }

    expect exit_code == expected.exit_code and worker.stderr() == expected.stderr
    expect worker.stdout() == expected_report(used else core, Sieve {}, is_cut_off: true)
  })
}
