// A connection that's full, or that can't be written to.
import fake_net { Network }
import server/scenarios { CommandResult, close, wait, write }
import ../main { run_worker, say, start_worker, with_fake_scanner, with_mute_scanner, with_worker }
import ../model { branches, straight_bone }
import ./answers { line, outputs_when_cut_off }
import ./fake_scanner { Attempt, Habits, ResendCounts, Resends }
import ./messages { drawn, one_damaged, slice }

with Resends = ResendCounts {}

// The simulated network holds 64 KB, which is about 5,500 requests.
test "more requests than the connection holds wait for the scanner to read them" with scenarios {
  core = straight_bone("#", 6003)
  attempts: List<List<Attempt>> =
    List.filled_by(6003, z => [if z < 6000 { :skipped } else { :slow }])
  with_fake_scanner(core, Habits { attempts }, () => {
    expect run_worker("--timeout 2s --slab-size 2000")
      == CommandResult { exit_code: 0, stdout: line(6003, "0,0", "0,6002") }
  })
}

test "a scanner that neither reads nor sends can't be reached" with scenarios {
  with_mute_scanner("CORE 1 1\nPAUSED 6000\n", forever, () => {
    outcome = run_worker("--timeout 2s --slab-size 2000")
    expect outcome.exit_code == 1
    expect outcome.stderr.ends_with("fossils: can't reach the scanner: the peer timed out\n")
  })
}

test "a scanner that only reads has the timeout for each read" with scenarios {
  (interval, exit_code) = each((1800ms, 4), (2200ms, 1))
  with_mute_scanner("CORE 1 1\nEND 12000\n", interval, () => {
    outcome = run_worker("--timeout 2s --slab-size 2000")
    expect outcome.exit_code == exit_code
  })
}

test "the scanner has the whole timeout to read, from when a request finds no room" with scenarios {
  with_worker("--timeout 1s", worker => {
    _ = say("CORE 1 1\n")
    _ = write("scanner", one_damaged + "END 3\n", 0s)

    // The first request has just filled the connection, and the second is due in a second.
    Network.set_faults(fake_net.Faults { ..fake_net.no_faults, buffer_bytes: "RESEND 1\n".size })
    expect worker.wait_for_exit(1500ms) is none
    expect Net.write_some.calls.last()?.result == :sent(0)

    _ = say(slice(1, "#"))
    expect worker.wait_for_exit(1s) == 0 and worker.stdout() == line(3, "0,0", "0,2")
  })
}

test "a full connection doesn't hold back an object that has ended" with scenarios {
  sent = "CORE 1 1\n" + slice(0, "#") + slice(1, " ") + "PAUSED 6000\n"
  with_mute_scanner(sent, forever, () => {
    worker = start_worker("{drawn} --timeout 1h --slab-size 2000")
    wait(2s)
    expect worker.stdout() == line(1, "0,0", "0,0")
  })
}

test "objects are printed on time, however the requests back up" with scenarios {
  sent = "CORE 1 1\n" + slice(0, "#") + slice(1, " ") + "PAUSED {each(3, 6000, 20_000)}\n"
  interval = each(10ms, 1500ms, forever)
  flush_after = each(500ms, 2s, 4s)
  with_mute_scanner(sent, interval, () => {
    options = "{drawn} --timeout 1h --slab-size 4000 --flush-after {flush_after}"
    worker = start_worker(options)
    wait(flush_after - 100ms)
    expect worker.stdout() == ""
    wait(200ms)
    expect worker.stdout() == line(1, "0,0", "0,0")
  })
}

fn fail_next_write() {
  Net.write_some.answer_next(:closed)
  Net.write_counted.answer_next(:closed(0))
}

test "a write that fails loses no slice that has yet to be read" with scenarios {
  with_worker("--slab-size 1", worker => {
    _ = say("CORE 1 1\n")
    fail_next_write()
    _ = say(slice(0, "#"))
    _ = say(slice(1, "#") + "END 2\n")
    expect worker.wait_for_exit(1s) == 0 and worker.stdout() == line(2, "0,0", "0,1")
  })
}

test "whichever write fails, all that came before the scanner hung up is reported" with scenarios {
  fails_after = each(0..branches.size)
  count = each(fails_after + 1..=branches.size)
  with_worker("--slab-size 1", worker => {
    _ = say("CORE 5 1\n")
    for z in 0..count {
      if z == fails_after { fail_next_write() }
      _ = say(slice(z, branches[z].replace(".", " ")))
    }

    close("scanner")
    expect worker.wait_for_exit(1s) == 1
    expect worker.stdout() == outputs_when_cut_off(model.drawn_core(branches))[count]
  })
}
