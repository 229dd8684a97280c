// What comes of a scanner that fails, and when its failure is logged.
import random
import server/scenarios { CommandResult, close, wait, write_bytes }
import ../main {
  Few, expect_run, options_for, run_worker, say, start_worker, with_fake_scanner, with_plain_worker,
  with_worker,
}
import ../model { branches }
import ../sifting { Sieve }
import ./answers {
  expected_output, expected_report, expected_screening, hung_up, line, missing, no_greeting,
  outputs_when_cut_off, stopped_after, used_by_stop,
}
import ./fake_scanner { Habits, ResendCounts, Resends }
import ./messages { bone, damaged, drawn, frame, scan_of, slice }

with Resends = ResendCounts {}

test "a scanner that hangs up during its greeting has failed" with scenarios {
  with_worker("", worker => {
    _ = say("CORE")
    close("scanner")
    expect worker.wait_for_exit(1s) == 1
    expect worker.stderr() == "fossils: the scanner closed the connection\n"
  })
}

test "so has one whose slices have no cells" with scenarios {
  expect_run(["CORE 3 0\n"], "--summary", CommandResult { exit_code: 1, stderr: no_greeting })
}

test "when the scanner fails, what's open is cut off" with scenarios {
  (last_words, complaint) = each(
    ("SLICE 2 3 0\n#", "closed the connection"),
    ("OOPS\n", "sent a line that isn't a message"),
    ("PAUSED 97\n", "scanned past where it was told to pause"),
    ("END 1\n", "scanned past the end that it gave"),
  )

  with_worker("", worker => {
    _ = say("CORE 3 1\n")
    _ = say(slice(0, "# #") + slice(1, "  #") + last_words)
    close("scanner")
    expect worker.wait_for_exit(1s) == 1
    expect worker.stderr() == "fossils: the scanner {complaint}\n"
    expect worker.stdout() == line(1, "0,0", "0,0") + line(2, "2,2", "0,1", is_incomplete: true)
  })
}

test "a byte that's lost from a slice after its header was written ends the scan" with scenarios {
  sent = bone(0) + bone(1).trim_suffix(" ") + bone(2) + "END 3\n"
  expect_run(["CORE 3 1\n", sent], drawn, CommandResult {
    exit_code: 1,
    stdout: line(1, "0,0", "0,0", is_incomplete: true),
    stderr: missing(1) + "fossils: the scanner sent a line that isn't a message\n",
  })
}

test "a failure that costs a slice before the stop is reported" with scenarios {
  options = "--stop-after 1 --min-volume {each(1, 100)}"
  expect_run(["CORE 3 1\n", bone(0) + damaged(1) + bone(2)], "{drawn} {options}", CommandResult {
    exit_code: 1,
    stdout: line(1, "0,0", "0,0", is_incomplete: true),
    stderr: missing(1) + stopped_after(1) + hung_up,
  })
}

test "one that only costs a slice beyond the stop isn't" with scenarios {
  expected = CommandResult { stdout: line(1, "0,0", "0,0"), stderr: stopped_after(1) }
  sent = bone(0) + slice(1, "   ") + damaged(2) + bone(3)
  expect_run(["CORE 3 1\n", sent], "{drawn} --stop-after 1", expected)
}

test "lost output doesn't hide a failure that cost a slice" with scenarios {
  with_worker(each("--stop-after 1", ""), worker => {
    worker.close_output()
    _ = say("CORE 3 1\n" + bone(0) + damaged(1) + bone(2))
    close("scanner")
    expect worker.wait_for_exit(1s) == 3
    expect worker.stderr().starts_with("fossils: slice 1 is missing\nfossils: output was lost")
    expect worker.stderr().ends_with(hung_up)
  })
}

// The ways that a scanner can fail. After its last words, it's silent for a while and hangs up.
table Failure | last_words: Str | silence: Duration | complaint: Str {
  hang_up     | ""              | 0s                | "closed the connection"
  jam         | ""              | 2m                | "stopped scanning"
  bad_line    | "OOPS\n"        | 0s                | "sent a line that isn't a message"
  overrun     | "PAUSED 1000\n" | 0s                | "scanned past where it was told to pause"
  low_end     | "END 0\n"       | 0s                | "scanned past the end that it gave"
}

test "a failure that costs a slice that's logged is reported last, however the run ends" (
  seed: u32,
  failure: Failure,
  count: Few,
  slab_size: Few,
) with scenarios {
  var core = model.random_core(seed, percent_missing: 30), rng = random.new(seed)
  core.slices.push(none)  // So there's always a slice for `END 0` to contradict.

  // With no retries, a damaged slice is given up at once, and a skipped one is still awaited.
  awaited = List
    .filled_by(core.slices.size, z => z)
    .filter(z => { core.slices[z] is none and rng.below(2) == 0 })

  var stream = scan_of(core.width, core.height, [])
  for z, cells in core.slices {
    if not awaited.has(z) { stream.append(frame(z, cells else [])) }
  }

  stream.extend("PAUSED {core.slices.size}\n{failure.last_words}")
  waits = "--retries 0 --timeout 1h --idle-timeout 1m"
  options = "{waits} --stop-after {count} --slab-size {slab_size} --max-slabs 20"
  is_output_lost = each(false, true)
  with_plain_worker("{options_for(Sieve {})} {options}", worker => {
    if is_output_lost { worker.close_output() }
    _ = write_bytes("scanner", stream, 200ms)
    _ = worker.wait_for_exit(failure.silence)
    close("scanner")

    exit_code = worker.wait_for_exit(1s)
    complaint = "fossils: the scanner {failure.complaint}\n"
    has_cost = awaited.any(z => worker.stderr().contains("slice {z} is missing"))
    if is_output_lost {
      expect exit_code == 3 and worker.stderr().ends_with(complaint) == has_cost
      return
    }

    used = used_by_stop(core, Sieve {}, count)
    var expected = expected_screening(core, Sieve {}, count)
    if has_cost or used is none {
      expected.exit_code = 1
      expected.stderr.add(complaint)
    }

    expect exit_code == expected.exit_code and worker.stderr() == expected.stderr
    expect worker.stdout() == expected_report(used else core, Sieve {}, is_cut_off: true)
  })
}

test "whatever fails, the output is right for the slices that came" with scenarios {
  with_fake_scanner(model.drawn_core(branches), Habits {}, () => {
    outcome = simulate(() => run_worker("--slab-size 1 --max-slabs 2"))
    expect_right_for_what_came(outcome)
  })
}

test "so it is if a signal comes too" with scenarios {
  with_fake_scanner(model.drawn_core(branches), Habits { pace: 100ms }, () => {
    worker = start_worker("--slab-size 1 --max-slabs 2")
    wait(each(150ms, 450ms))
    simulate(() => {
      wait(100ms)
      worker.signal(:term)
      _ = worker.wait_for_exit(1h)
    })

    exit_code = worker.exit_code() else panic("a drain ends")
    outcome = CommandResult { exit_code, stdout: worker.stdout(), stderr: worker.stderr() }

    // The simulation may kill it once it has printed what the drain cut off.
    is_drained = outputs_when_cut_off(model.drawn_core(branches)).has(outcome.stdout)
    if not (exit_code == 137 and is_drained) { expect_right_for_what_came(outcome) }
  })
}

fn expect_right_for_what_came(outcome: CommandResult) {
  core = model.drawn_core(branches)
  whole = expected_output(core, is_cut_off: false)
  if outcome.exit_code == 137 {  // The simulation killed it.
    expect whole.starts_with(outcome.stdout)
  } else if outcome.exit_code == 143 {  // SIGTERM drained it, perhaps after the END.
    expect outputs_when_cut_off(core).has(outcome.stdout) or outcome.stdout == whole
  } else if outcome.stderr.contains("output was lost") {
    expect outcome.exit_code == 3 and whole.starts_with(outcome.stdout)
  } else if outcome.stderr.contains("the scanner") {
    expect outcome.exit_code == 1 and outputs_when_cut_off(core).has(outcome.stdout)
  } else {
    expect outcome.exit_code == 0 and outcome.stdout == whole
  }
}
