// Slices that are damaged, skipped or late, and how --retries and --timeout decide their fate.
import random
import server/scenarios { CommandResult, wait, write }
import ../main {
  Few, expect_exit, expect_run, run_worker, say, say_slowly, with_fake_scanner, with_worker,
}
import ../model { Core, straight_bone }
import ./answers { expected_run, line, missing }
import ./fake_scanner { Attempt, Habits, ResendCounts, Resends, random_habits }
import ./messages { bone, damaged, drawn, slice }

with Resends = ResendCounts {}

test "a damaged slice that's sent again leaves no trace" with scenarios {
  with_worker("", worker => {
    _ = say("CORE 3 1\n")
    expect say(slice(0, "#  ") + damaged(1) + slice(2, "#  ") + "END 3\n") == "RESEND 1\n"
    _ = say(slice(1, "#  "))
    expect worker.wait_for_exit(1s) == 0 and worker.stdout() == line(3, "0,0", "0,2")
  })
}

test "a slice that never comes makes what touches it incomplete" with scenarios {
  with_worker("--timeout 3s --retries 1", worker => {
    _ = say("CORE 3 1\n")
    _ = say(slice(0, "# #") + slice(1, "#  ") + damaged(2) + slice(3, "#  ") + "END 4\n")
    wait(2s)
    expect worker.stdout() == line(1, "2,2", "0,0") and worker.exit_code() is none

    expect worker.wait_for_exit(2s) == 4 and worker.stderr() == missing(2)
    expect worker.stdout()
      == line(1, "2,2", "0,0")
        + line(2, "0,0", "0,1", is_incomplete: true)
        + line(1, "0,0", "3,3", is_incomplete: true)
  })
}

test "by default, a slice is given up after two requests of five seconds" with scenarios {
  with_worker("", worker => {
    _ = say("CORE 3 1\n" + damaged(0) + "END 1\n")
    expect worker.wait_for_exit(9500ms) is none
    expect worker.wait_for_exit(1s) == 4
  })
}

test "a slice of the wrong size is delivered when its last byte comes" with scenarios {
  with_worker("--timeout 3s --retries 1", worker => {
    _ = say("CORE 3 1\n")
    expect say(damaged(0) + "SLICE 1 2 0\n#") == "RESEND 0\nRESEND 1\n"
    wait(2s)
    _ = say("#END 2\n")
    wait(2s)
    _ = say(slice(0, "#  ") + slice(1, "#  "))
    expect worker.wait_for_exit(1s) == 0 and worker.stdout() == line(2, "0,0", "0,1")
  })
}

const without_slice_1 = CommandResult {
  exit_code: 4,
  stdout: line(1, "0,0", "0,0", is_incomplete: true) + line(1, "0,0", "2,2", is_incomplete: true),
  stderr: missing(1),
}

test "a damaged copy can use up a retry, and a good answer is then too late" with scenarios {
  with_worker("--retries 1", worker => {
    _ = say("CORE 3 1\n")
    expect say(bone(0) + damaged(1)) == "RESEND 1\n"
    _ = say(damaged(1) + bone(1) + bone(2) + "END 3\n")
    expect_exit(worker, 1s, without_slice_1)
  })
}

test "copies that nobody asked for don't hold up the scan" with scenarios {
  with_worker("--timeout 300ms", worker => {
    _ = say("CORE 1 1\n")
    began = Clock.monotonic()
    _ = say(slice(0, "#") + slice(1, "#") + "SLICE 2 1 0\n#" + slice(3, "#") + "END 4\n")
    while worker.wait_for_exit(20ms) is none {
      expect Clock.monotonic() - began < 2s
      _ = write("scanner", slice(0, "#"), 0s)
    }

    expect worker.exit_code() == 4 and worker.stderr() == missing(2)
    expect worker.stdout()
      == line(2, "0,0", "0,1", is_incomplete: true) + line(1, "0,0", "3,3", is_incomplete: true)
  })
}

test "copies of a late slice don't hold up the scan" with scenarios {
  with_worker("--timeout 300ms", worker => {
    _ = say("CORE 3 1\n")
    began = Clock.monotonic()
    _ = write("scanner", bone(0) + bone(2) + "END 4\n", 0s)
    say_slowly(worker, 20ms, List.filled(150, bone(1)))
    expect worker.exit_code() == 4 and Clock.monotonic() - began < 2s
    expect worker.stderr() == missing(3)
    expect worker.stdout() == line(3, "0,0", "0,2", is_incomplete: true)
  })
}

// The scanner takes 20 ms over each sending, and answers in turn.
fn expect_slow_scan(core: Core, habits: Habits, options: Str, expected: CommandResult) {
  with_fake_scanner(core, Habits { ..habits, pace: 20ms }, () => {
    expect run_worker(options) == expected
  })
}

// The sendings of slice `z` go this way, and all others are good.
fn at_slice(z: Size, attempts: List<Attempt>, order: List<Int> = []) -> Habits {
  Habits { attempts: List.filled(z, List<Attempt>()) + [attempts], order }
}

// The scanner takes much longer than 300 ms to reach its pause in this.
const long_bone = straight_bone("#", 120)
const whole_bone = CommandResult { exit_code: 0, stdout: line(120, "0,0", "0,119") }

const split_bone = CommandResult {
  exit_code: 4,
  stdout: line(3, "0,0", "0,2", is_incomplete: true)
    + line(116, "0,0", "4,119", is_incomplete: true),
  stderr: missing(3),
}

test "a slow scanner's bone is whole, whatever the slabs and workers" with scenarios {
  options = each("", "--slab-size 1", "--slab-size 100", "--workers 1")
  expect_slow_scan(long_bone, at_slice(3, [:corrupted]), "--timeout 300ms {options}", whole_bone)
}

test "a slice that a slow scanner never sends is requested twice" with scenarios {
  habits = at_slice(3, [:skipped, :skipped, :skipped])
  expect_slow_scan(long_bone, habits, "--timeout 300ms", split_bone)
  expect Resends.count(3) == 2
}

test "a slow scanner's answer to the last request is used" with scenarios {
  expect_slow_scan(long_bone, at_slice(3, [:corrupted, :corrupted]), "--timeout 300ms", whole_bone)
}

test "a slow scanner gets no more requests than --retries" with scenarios {
  habits = at_slice(3, [:corrupted, :corrupted])
  expect_slow_scan(long_bone, habits, "--timeout 300ms --retries 1", split_bone)
  expect Resends.count(3) == 1
}

test "a request waits its turn behind many others" with scenarios {
  habits = Habits { attempts: List.filled_by(63, z => if z >= 3 { [:corrupted] } else { [] }) }
  expect_slow_scan(long_bone, habits, "--timeout 300ms", whole_bone)
}

test "a request waits its turn behind the answers for slices that came late" with scenarios {
  order = List.filled_by(96, z => if z % 2 == 0 { z + 1 } else { z - 1 })
  options = "--timeout 300ms {each("", "--slab-size 1")}"
  whole = CommandResult { stdout: line(96, "0,0", "0,95") }
  expect_slow_scan(straight_bone("#..", 96), at_slice(95, [:corrupted], order), options, whole)
}

test "a late slice has as many sendings as any other" with scenarios {
  retries = each(2, 1, 0)
  options = each("", "--workers 1", "--slab-size 8")
  order = List.filled_by(47, z => z) + [48, 47, 49]
  habits = at_slice(47, List.filled(retries, Attempt.corrupted), order)
  whole = CommandResult { stdout: line(50, "0,0", "0,49") }
  expect_slow_scan(straight_bone("#..", 50), habits, "--retries {retries} {options}", whole)
}

test "with no retries, a late slice is used if it's good and in time, and isn't requested"
    with scenarios {
  (later, options, expected) = each(
    (bone(1), "", CommandResult { stdout: line(3, "0,0", "0,2") }),
    (damaged(1), "", without_slice_1),
    (damaged(1) + bone(1), "", without_slice_1),
    (Text(""), "--timeout 300ms", without_slice_1),
  )

  // Slice 1 comes in the same write as the others, or in the next.
  first = bone(0) + bone(2)
  last = later + "END 3\n"
  writes: List<Text> = ["CORE 3 1\n"]
    + if each(false, true) { [first + last] } else { [first, last] }
  expect_run(
    writes.map(text => text.bytes),
    "{drawn} --retries 0 {options}",
    expected,
    stays_for: 2s,
  )

  written = Net.write_some.calls.flat_map(call => call.args.bytes)
  expect written.starts_with("PAUSE-AT") and not written.contains("RESEND")
}

test "with no retries, a slice's first sending decides, however the reads fall" (seed: u32)
    with scenarios {
  var rng = random.new(seed), pieces: List<Text> = ["CORE 3 1\n", ""], sent = Set<Int>()
  var core = straight_bone("#..", 4)
  while sent.size < 4 {
    z = rng.below(4)
    is_good = rng.below(3) > 0
    if sent.add(z) and not is_good { core.slices[z] = none }
    if rng.below(3) == 0 { pieces.push("") }
    pieces[pieces.size - 1].add(if is_good { bone(z) } else { damaged(z) })
  }

  pieces.push("END 4\n")
  expect_run(pieces.map(text => text.bytes), "{drawn} --retries 0", expected_run(core))
}

// A slice is lost just if its first sending and an answer to each retry all go wrong.
fn expect_fewest_losses(
  core: Core,
  habits: Habits,
  retries: Size,
  slab_size: Few,
  workers: Few,
  max_slabs: Few,
) {
  var received = copy core
  for z, attempts in habits.attempts {
    if not attempts[..retries + 1].any(it => it is :good | :repeated) { received.slices[z] = none }
  }

  options = "--slab-size {slab_size} --workers {workers} --max-slabs {max_slabs}"

  // Each slice has to arrive within the timeout. The network takes up to 1 ms each way. Looking for
  // a request takes 1 ms, even before a slice that isn't sent, which counts toward the next.
  looking = if habits.answers_at_once { 1ms * core.slices.size } else { 0s }
  with_fake_scanner(core, Habits { ..habits, pace: min(habits.pace, 297ms - looking) }, () => {
    outcome = run_worker("{options} --timeout 300ms --retries {retries}")
    expect outcome == expected_run(received)
  })
}

test "a scanner that answers every request loses only the slices that it always damages" (
  core_seed: u32,
  scanner_seed: u32,
  slab_size: Few,
  workers: Few,
  max_slabs: Few,
) with scenarios {
  core = model.random_core(core_seed, percent_missing: 0)
  habits = random_habits(scanner_seed, core.slices.size)
  expect_fewest_losses(core, habits, retries: each(0..=3), slab_size, workers, max_slabs)
}

test "so does one that sends what its pause allows in any order" (
  core_seed: u32,
  scanner_seed: u32,
  slab_size: Few,
  workers: Few,
  max_slabs: Few,
) with scenarios {
  core = model.random_core(core_seed, percent_missing: 0)
  var habits = random_habits(scanner_seed, core.slices.size), rng = random.new(scanner_seed)
  habits.order = List.filled_by(core.slices.size, z => z)
  rng.shuffle(edit habits.order)

  // A late slice has been requested, so a copy of it couldn't be told from the answer.
  for edit attempts in habits.attempts {
    if attempts[0] is :repeated { attempts[0] = :good }
  }

  expect_fewest_losses(core, habits, retries: each(0..=3), slab_size, workers, max_slabs)
}
