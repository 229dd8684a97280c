// Screening a core with --stop-after.
import server/scenarios { CommandResult, close }
import ../main {
  Few, expect_exit, options_for, run_worker, say, start_worker, with_fake_scanner,
  with_mute_scanner, with_worker,
}
import ../model { Core, branches }
import ../sifting { Sieve }
import ./answers { expected_report, expected_screening, line, missing, no_specks, stopped_after }
import ./fake_scanner { Habits, ResendCounts, Resends }
import ./messages { damaged, drawn, slice }

with Resends = ResendCounts {}

// Runs the worker with several sizes of slab, and expects it to end within three seconds.
fn expect_screening(core: Core, habits: Habits, options: Str, expected: CommandResult) {
  slab_options = each("", "--slab-size 1 --max-slabs 1", "--slab-size 3 --workers 1")
  with_fake_scanner(core, habits, () => {
    worker = start_worker("{slab_options} {options}")
    expect_exit(worker, 3s, expected)
  })
}

const endless = Habits { is_endless: true }
const two_bones: [Str] = ["#..", "...", ".##", "..#"]
const both_bones = line(1, "0,0", "0,0") + line(3, "1,2", "2,3")

// One object ends while another goes on, and this is what `--stop-after 1 --summary` makes of it.
const one_ended = "CORE 3 1\n" + slice(0, "# #") + slice(1, "  #")

const one_ended_report = line(1, "0,0", "0,0")
  + line(2, "2,2", "0,1", is_incomplete: true)
  + `{"slices":2,"missing":0,"cut_off":true,"finds":2,"find_cells":3,`
  + no_specks

test "the worker stops in an endless core, once it has enough finds" with scenarios {
  expected = CommandResult { stdout: both_bones, stderr: stopped_after(2) }
  expect_screening(model.drawn_core(two_bones), endless, "--stop-after 2", expected)
}

test "specks don't count toward the stop" with scenarios {
  found = `{"volume":3,"x":[1,2],"y":[0,0],"z":[2,3],"incomplete":false,"peak":200,"mean":200}`
  expected = CommandResult { stdout: found + "\n", stderr: stopped_after(1) }
  options = "--stop-after 1 --min-volume 2 --densities"
  expect_screening(model.drawn_core(two_bones), endless, options, expected)
}

test "there's no stop with too few finds, or if the last reaches the core's end" with scenarios {
  summary = `{"slices":4,"missing":0,"cut_off":false,"finds":2,"find_cells":4,` + no_specks
  expected = CommandResult { stdout: both_bones + summary }
  options = "--summary --stop-after {each(2, 3, Int.max_value())}"
  expect_screening(model.drawn_core(two_bones), Habits {}, options, expected)
}

test "an incomplete find counts toward the stop" with scenarios {
  core = Core { width: 3, height: 1, slices: [some([0, 0, 0]), none, some([200, 200, 0])] }
  expect_screening(core, endless, "--stop-after 1 --timeout 100ms", CommandResult {
    exit_code: 4,
    stdout: line(2, "0,1", "2,2", is_incomplete: true),
    stderr: missing(1) + stopped_after(1),
  })
}

test "the stop cuts off what's open, and doesn't wait for a quiet scanner" with scenarios {
  with_worker("--stop-after 1 --summary", worker => {
    _ = say(one_ended)
    expect worker.wait_for_exit(2s) == 0 and worker.stderr() == stopped_after(1)
    expect worker.stdout() == one_ended_report
  })
}

test "whatever the slabs, a screening is the model's, and starts with the whole core's finds" (
  seed: u32,
  min_volume: Few,
  min_fragment: Few,
  slab_size: Few,
  workers: Few,
  max_slabs: Few,
) with scenarios {
  core = model.random_core(seed, percent_missing: 10)
  sieve = Sieve { min_volume, min_fragment }
  count = each(1, 3, 10)
  options = "--slab-size {slab_size} --workers {workers} --max-slabs {max_slabs}"
  with_fake_scanner(core, Habits {}, () => {
    outcome = run_worker("{options_for(sieve)} {options} --stop-after {count}")
    expect outcome == expected_screening(core, sieve, count)

    whole = expected_report(core, sieve, is_cut_off: false)
    expect outcome.stdout.lines().first_items(count) == whole.lines().first_items(count)
  })
}

test "in any order of the tasks, the stop is the same" with scenarios {
  core = model.drawn_core(branches)
  options = "{options_for(Sieve {})} --stop-after 2 --slab-size {each(1, 3)}"
  with_fake_scanner(core, Habits { ..endless, attempts: [[], [:corrupted]] }, () => {
    expect simulate(only: [], () => run_worker(options)) == expected_screening(core, Sieve {}, 2)
  })
}

test "nothing that the scanner does beyond the stop makes a difference" with scenarios {
  later: Text = each("", "END 2\n", slice(2, "# #") + "END 3\n", damaged(2), "PAUSED 5\n", "OOPS\n")
  with_worker("--stop-after 1 --summary --retries 0 --slab-size {each(1, 16)}", worker => {
    _ = say(one_ended + later)
    close("scanner")
    expect worker.wait_for_exit(1s) == 0 and worker.stderr() == stopped_after(1)
    expect worker.stdout() == one_ended_report
  })
}

test "a find that a failure cuts off isn't a stop" with scenarios {
  with_worker("--stop-after 2 --summary", worker => {
    _ = say(one_ended)
    close("scanner")
    expect worker.wait_for_exit(1s) == 1 and worker.stdout() == one_ended_report
    expect worker.stderr() == "fossils: the scanner closed the connection\n"
  })
}

test "a drain stops at the same slice, and still ends by its signal" with scenarios {
  (count, later, stderr) = each((1, slice(2, "# #"), stopped_after(1)), (2, "", ""))
  with_worker("--stop-after {count} --summary --flush-after 1h", worker => {
    _ = say(one_ended + later)
    worker.signal(:term)
    expect worker.wait_for_exit(1s) == 143 and worker.stderr() == stderr
    expect worker.stdout() == one_ended_report
  })
}

test "output that's lost at the stop is a failure" with scenarios {
  with_worker("--stop-after 1", worker => {
    worker.close_output()
    _ = say(one_ended)
    expect worker.wait_for_exit(2s) == 3
  })
}

test "the stop waits for a slow reader, and asks no more of the scanner" with scenarios {
  with_worker("--stop-after 1 --summary --slab-size 2", worker => {
    simulate(replay: "slow(Stdout.write_unbuffered, 1, 1h)", () => {
      expect say(one_ended) == "PAUSE-AT 12\n"
      expect say(damaged(2)) == ""
      expect worker.wait_for_exit(59m) is none
      expect worker.wait_for_exit(2m) == 0 and worker.stdout() == one_ended_report
    })
  })
}

test "a full connection doesn't hold back the stop" with scenarios {
  with_mute_scanner(one_ended + "PAUSED 6000\n", forever, () => {
    options = "{drawn} --timeout 1h --slab-size 2000 --stop-after 1 --summary"
    worker = start_worker(options)
    expect worker.wait_for_exit(1100ms) == 0 and worker.stdout() == one_ended_report
  })
}
