// What a signal does to the worker.
import sim
import unix
import server/scenarios { main_host, wait }
import ../main { options_for, say, start_worker, with_fake_scanner, with_worker }
import ../model { Core, branches }
import ../sifting { Sieve }
import ./answers { expected_report, line, missing, no_objects, outputs_when_cut_off }
import ./fake_scanner { Habits, ResendCounts, Resends }
import ./messages { damaged, slice }

with Resends = ResendCounts {}

test "a signal drains the worker, and only what's still open is incomplete" with scenarios {
  (signal, exit_code) = each((unix.SignalKind.hup, 129), (:int, 130), (:term, 143))
  with_worker("--flush-after 1h", worker => {
    _ = say("CORE 3 1\n" + slice(0, "# #") + slice(1, "  #"))
    expect worker.stdout() == ""

    worker.signal(signal)
    expect worker.wait_for_exit(1s) == exit_code and worker.stderr() == ""
    expect worker.stdout() == line(1, "0,0", "0,0") + line(2, "2,2", "0,1", is_incomplete: true)
  })
}

test "draining doesn't wait for a requested slice, and keeps those after it" with scenarios {
  with_worker("--timeout 1h", worker => {
    _ = say("CORE 3 1\n" + damaged(0) + slice(1, "#  ") + slice(2, "  #") + "END 3\n")
    worker.signal(:int)
    expect worker.wait_for_exit(1s) == 4 and worker.stderr() == missing(0)
    expect worker.stdout() == line(1, "0,0", "1,1", is_incomplete: true) + line(1, "2,2", "2,2")
  })
}

test "draining waits an hour for its output to be read" with scenarios {
  with_worker("--flush-after 1h", worker => {
    _ = say("CORE 1 1\n" + slice(0, "#") + slice(1, " "))
    simulate(replay: "slow(Stdout.write_unbuffered, 1, 1h)", () => {
      worker.signal(:term)
      expect worker.wait_for_exit(59m) is none
      expect worker.wait_for_exit(2m) == 143 and worker.stdout() == line(1, "0,0", "0,0")
    })
  })
}

test "a signal before the scanner's greeting ends the worker quietly" with scenarios {
  with_worker("", worker => {
    _ = say("CORE")
    worker.signal(:term)
    expect worker.wait_for_exit(1s) == 143 and worker.stdout() + worker.stderr() == ""
  })
}

test "draining after any slice, with any slab size, reports all that came" with scenarios {
  count = each(0..=branches.size)
  core = model.drawn_core(branches)
  with_worker("--flush-after 1h --slab-size {each(1..=4)}", worker => {
    _ = say("CORE 5 1\n")
    _ = say(List.filled_by(count, z => slice(z, branches[z].replace(".", " "))).join(""))
    worker.signal(:term)
    expect worker.wait_for_exit(1s) == 143 and worker.stdout() == outputs_when_cut_off(core)[count]
  })
}

test "a signal amid the scan, in any order of the tasks, cuts it off at some slice" with scenarios {
  core = model.drawn_core(branches)
  with_fake_scanner(core, Habits { pace: 100ms }, () => {
    worker = start_worker("--slab-size 1 --max-slabs 3")
    wait(50ms)
    simulate(only: [], () => {
      sim.set_max_delay(10ms)
      wait(Duration.from_ms(Sim.below(400)))
      worker.signal(:term)
      expect worker.wait_for_exit(1m) == 143 and worker.stderr() == ""
    })

    expect outputs_when_cut_off(core).has(worker.stdout())
  })
}

test "a slice that's read in the instant of a signal is kept" with scenarios {
  with_worker("", worker => {
    _ = say("CORE 1 1\n")
    simulate(only: [], () => {
      sim.set_max_delay(0s)
      main_host().pause(1s)
      _ = say(slice(0, "#"))
      worker.signal(:term)
      expect worker.wait_for_exit(2s) == 143
    })

    expect worker.stdout() == line(1, "0,0", "0,0", is_incomplete: true)
  })
}

test "a signal is followed by the summary, once the scanner has greeted" with scenarios {
  (sent, stdout) = each(
    (Text("CORE 3"), Text("")),
    ("CORE 3 1\n", `{"slices":0,"missing":0,"cut_off":true,` + no_objects + "\n"),
    (
      "CORE 3 1\n" + slice(0, "# #") + slice(1, "  #"),
      line(2, "2,2", "0,1", is_incomplete: true)
        + `{"slices":2,"missing":0,"cut_off":true,"finds":1,"find_cells":2,`
        + `"specks":1,"speck_cells":1,"largest_speck":1}`
        + "\n",
    ),
  )

  with_worker("--min-volume 5 --summary", worker => {
    _ = say(sent)
    simulate(only: [], () => {
      worker.signal(:term)
      expect worker.wait_for_exit(1m) == 143
    })

    expect worker.stdout() == stdout and worker.stderr() == ""
  })
}

test "so it is if the greeting is read in the instant of the signal" with scenarios {
  with_worker("--summary", worker => {
    _ = say("CORE")
    simulate(only: [], () => {
      sim.set_max_delay(0s)
      main_host().pause(1s)
      _ = say(" 1 1\n")
      worker.signal(:term)
      expect worker.wait_for_exit(2s) == 143
    })

    expect worker.stdout() == `{"slices":0,"missing":0,"cut_off":true,` + no_objects + "\n"
  })
}

test "wherever a signal cuts off the scan, the summary says what was used" with scenarios {
  core = model.drawn_core(branches)
  sieve = Sieve { min_volume: 5, min_fragment: 2 }
  with_fake_scanner(core, Habits { pace: 100ms }, () => {
    worker = start_worker("{options_for(sieve)} --slab-size {each(1, 3)}")
    wait(50ms)
    simulate(only: [], () => {
      sim.set_max_delay(10ms)
      wait(Duration.from_ms(Sim.below(400)))
      worker.signal(:term)
      expect worker.wait_for_exit(1m) == 143
    })

    summary = worker.stdout().cut_text(`"slices":`).1 else panic("there's a summary")
    count = summary.cut(',').0.to_int() else panic("it starts with a number")
    used = Core { ..core, slices: core.slices[..count] }
    expect worker.stdout() == expected_report(used, sieve, is_cut_off: true)
  })
}
