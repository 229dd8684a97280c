// Time when the worker is held up, as by Ctrl-Z, mustn't count against the scanner.
import random
import server/scenarios { CommandResult, main_host, wait, write }
import ../main { Few, expect_exit, say, start_worker, with_fake_scanner, with_scanner, with_worker }
import ../model { Core, straight_bone }
import ./answers { line }
import ./fake_scanner { Attempt, Habits, ResendCounts, Resends, random_habits }
import ./messages { bone, drawn, one_damaged, slice }

with Resends = ResendCounts {}

// A core whose slices are more than the simulated network holds, so each takes several reads.
fn wide_core(depth: Size) -> Core { straight_bone("#" + ".".repeat(65_534), depth) }

test "a worker that was stopped for a while still takes the answer that was sent" with scenarios {
  with_fake_scanner(wide_core(3), Habits { attempts: [[], [:corrupted]], pace: 200ms }, () => {
    worker = start_worker("--timeout 300ms --retries 1")
    wait(700ms)
    main_host().pause(1s)
    expect worker.wait_for_exit(1m) == 0 and worker.stdout() == line(3, "0,0", "0,2")
  })
}

test "wherever the worker is stopped, and for however long, it loses nothing" (
  seed: u32,
  slab_size: Few,
  max_slabs: Few,
) with scenarios {
  var rng = random.new(seed)
  first_sendings: List<Attempt> = [:good, :corrupted, :truncated, :skipped]
  attempts: List<List<Attempt>> = List.filled_by(4, _ => [first_sendings[rng.below(4)]])
  options = "--slab-size {slab_size} --max-slabs {max_slabs} --retries {1 + rng.below(2)}"
  with_fake_scanner(wide_core(4), Habits { ..random_habits(seed, 4), attempts }, () => {
    worker = start_worker("--timeout 400ms --idle-timeout 400ms {options}")

    // Hold-ups are excused only once the scanner has greeted, and the worker's first write shows
    // that.
    while Net.write_some.calls.is_empty() { expect worker.wait_for_exit(1ms) is none }
    for _ in 0..2 {
      wait(Duration.from_ms(rng.below(800)))
      stop = Duration.from_ms(1 + rng.below(1500))
      main_host().pause(stop)
      wait(stop)
    }

    expect worker.wait_for_exit(1m) == 0 and worker.stdout() == line(4, "0,0", "0,3")
  })
}

test "a hold-up costs the scanner a tenth of the shorter timeout, or 10 ms" with scenarios {
  (options, delay) = each(
    ("--timeout 20s --idle-timeout 1s", 300ms),
    ("--timeout 20s --idle-timeout 1s", 890ms),
    ("--timeout 100ms --retries 1", 40ms),
    ("--timeout 100ms --retries 1", 88ms),
    ("--timeout 30ms --retries 1", 18ms),
  )

  with_worker(options, worker => {
    _ = say("CORE 1 1\n")
    _ = write("scanner", one_damaged, 0s)
    wait(1ms)
    expect Net.write_some.calls.last()?.args.bytes == "RESEND 1\n".bytes

    main_host().pause(2s)
    wait(2s + delay)
    _ = say(slice(1, "#") + "END 3\n")
    expect worker.wait_for_exit(1s) == 0 and worker.stdout() == line(3, "0,0", "0,2")
  })
}

// The simulated network holds about 5,500 requests. No slice is awaited during the hold-up, so the
// only timeout that's running is the one for the scanner to read the rest.
test "a hold-up costs no more while requests are unsent" with scenarios {
  slices = List.filled_by(6000, z => bone(z)).join("")
  script: List<(Duration, Text)> = [
    (0s, "CORE 3 1\nPAUSED 6000\n"),
    (1s, slices),
    (8s, "END 6000\n"),
  ]
  with_scanner(
    () => fake_scanner.say_without_listening(script),
    () => {
      worker = start_worker("{drawn} --timeout 3s --flush-after 0s --slab-size 6000")
      wait(2500ms)
      main_host().pause(6s)
      expect_exit(worker, 7s, CommandResult { stdout: line(6000, "0,0", "0,5999") })
    },
  )
}
