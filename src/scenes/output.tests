// What's printed and when, and how the pause follows it.
import server/scenarios { wait }
import ../main { Few, run_worker, say, with_fake_scanner, with_worker }
import ../model { branches }
import ./answers { expected_output, expected_run, line }
import ./fake_scanner { Attempt, Habits, ResendCounts, Resends }
import ./messages { slice }

with Resends = ResendCounts {}

test "an object is reported while the scan goes on" with scenarios {
  with_worker("--slab-size 2", worker => {
    expect say("CORE 3 1\n") == "PAUSE-AT 12\n"
    _ = say(slice(0, "# #") + slice(1, "# #") + slice(2, "###"))
    expect worker.stdout() == ""

    _ = say(slice(3, "   "))
    expect worker.stdout() == line(7, "0,2", "0,2")

    _ = say(slice(4, " # ") + "END 5\n")
    expect worker.wait_for_exit(1s) == 0 and worker.stderr() == ""
    expect worker.stdout() == line(7, "0,2", "0,2") + line(1, "1,1", "4,4")
  })
}

test "a scanner that goes quiet doesn't hold back an object that has ended" with scenarios {
  with_worker("--slab-size 100", worker => {
    _ = say("CORE 3 1\n" + slice(0, "# #") + slice(1, "  #"))
    wait(1s)
    expect worker.stdout() == line(1, "0,0", "0,0")
    wait(5m)
    expect worker.stdout() == line(1, "0,0", "0,0") and worker.exit_code() is none
  })
}

test "a short slab waits for --flush-after" with scenarios {
  with_worker("--flush-after 1m", worker => {
    _ = say("CORE 1 1\n" + slice(0, "#") + slice(1, " "))
    wait(59s)
    expect worker.stdout() == ""
    wait(2s)
    expect worker.stdout() == line(1, "0,0", "0,0")
  })
}

test "there's room for two more slabs than there are workers" with scenarios {
  with_worker("--workers 7 --slab-size 10", _ => { expect say("CORE 1 1\n") == "PAUSE-AT 90\n" })
}

test "the pause moves on only as slabs are joined" with scenarios {
  with_worker("--slab-size 2 --max-slabs 1", _ => {
    expect say("CORE 1 1\n") == "PAUSE-AT 2\n"
    expect say(slice(0, "#")) == ""
    expect say(slice(1, "#") + "PAUSED 2\n") == "PAUSE-AT 4\n"
  })
}

test "the worker stops if its output is lost" with scenarios {
  with_worker("--slab-size 1", worker => {
    worker.close_output()
    _ = say("CORE 1 1\n" + slice(0, "#") + slice(1, " "))
    expect worker.wait_for_exit(1s) == 3
  })
}

test "whatever the settings and the mishaps, the output is the flood fill's" (
  seed: u32,
  attempts: List<Attempt>,
  slab_size: Few,
  workers: Few,
  max_slabs: Few,
) with scenarios {
  core = model.random_core(seed, percent_missing: 10)
  options = "--slab-size {slab_size} --workers {workers} --max-slabs {max_slabs} --timeout 30s"
  with_fake_scanner(core, Habits { attempts: attempts.map(first => [first]) }, () => {
    expect run_worker(options) == expected_run(core)
  })
}

test "in any order of the tasks, the output is the same" with scenarios {
  core = model.drawn_core(branches)
  with_fake_scanner(core, Habits { attempts: [[], [:corrupted], [], [:skipped]] }, () => {
    outcome = simulate(only: [], () => run_worker("--slab-size 1 --max-slabs 4"))
    expect outcome.stdout == expected_output(core, is_cut_off: false) and outcome.exit_code == 0
  })
}
