// When --idle-timeout gives up on a scanner, and what counts as progress.
import random
import server/scenarios { HostProcess, wait, write }
import ../main { say, say_slowly, with_worker }
import ./answers { line, missing, stopped_scanning }
import ./messages { damaged, slice }

const short_idle = "--idle-timeout 1s --flush-after 0s --timeout 10s"

// The scanner has just made its last progress, and goes on with a piece every 100 ms.
fn expect_stopped(worker: HostProcess, pieces: [Text]) {
  began = Clock.monotonic()
  say_slowly(worker, 100ms, pieces)
  expect worker.exit_code() == 1 and worker.stderr() == stopped_scanning
  expect 1s <= Clock.monotonic() - began < 2s
}

fn expect_stopped_at(worker: HostProcess, deadline: MonotonicTime) {
  expect worker.wait_for_exit(deadline - Clock.monotonic() - 1s) is none
  expect worker.wait_for_exit(2s) == 1 and worker.stderr().ends_with(stopped_scanning)
}

test "a scanner that hangs is given up on" with scenarios {
  with_worker("--idle-timeout 1m", worker => {
    _ = say("CORE 1 1\n" + slice(0, "#"))
    expect worker.wait_for_exit(59s) is none
    expect worker.wait_for_exit(5s) == 1 and worker.stderr() == stopped_scanning
    expect worker.stdout() == line(1, "0,0", "0,0", is_incomplete: true)
  })
}

test "the scanner has the idle timeout for its greeting" with scenarios {
  with_worker("--idle-timeout 1m", worker => {
    _ = say("CORE")
    expect worker.wait_for_exit(59s) is none
    expect worker.wait_for_exit(2s) == 1 and worker.stdout() == ""
  })
}

test "a jammed scanner is given up on, whatever it repeats" with scenarios {
  chatter: Text = each("PAUSED 3\n", slice(0, "#"), "SLICE 0 1 0\n#", "SLICE 0 2 0\n##", "")
  with_worker(short_idle, worker => {
    _ = say("CORE 1 1\n")
    _ = write("scanner", slice(0, "#") + slice(1, "#") + slice(2, "#"), 0s)
    expect_stopped(worker, List.filled(80, chatter))
    expect worker.stdout() == line(3, "0,0", "0,2", is_incomplete: true)
  })
}

test "a paused scanner may be silent for any time" with scenarios {
  with_worker("--slab-size 1 --max-slabs 1 --timeout 1h --idle-timeout 1m", worker => {
    _ = say("CORE 3 1\n" + damaged(0) + "PAUSED 1\n")
    expect worker.wait_for_exit(5m) is none
    expect say(slice(0, "#  ")) == "PAUSE-AT 2\n"
  })
}

test "so may one that has ended, and it's told of no more pauses" with scenarios {
  with_worker("--slab-size 1 --timeout 1h --idle-timeout 1m", worker => {
    _ = say("CORE 3 1\n")
    expect say(slice(0, "#  ") + damaged(1) + "END 2\n") == "RESEND 1\n"
    expect worker.wait_for_exit(5m) is none
    _ = say(slice(1, "#  "))
    expect worker.wait_for_exit(1s) == 0 and worker.stdout() == line(2, "0,0", "0,1")
  })
}

test "a scanner that's paused or has ended may repeat itself" with scenarios {
  (options, chatter) = each(("--slab-size 1 --max-slabs 1", "PAUSED 1\n"), ("", "END 1\n"))
  with_worker("{short_idle} {options}", worker => {
    _ = say("CORE 1 1\nSLICE 0 1 0\n#")
    say_slowly(worker, 100ms, List.filled(25, Text(chatter)) + [slice(0, "#") + "END 1\n"])
    expect worker.wait_for_exit(1s) == 0 and worker.stdout() == line(1, "0,0", "0,0")
  })
}

test "a scanner that was paused for long has the whole idle timeout to go on" with scenarios {
  options = "--slab-size 1 --max-slabs 1 --retries 1 --timeout 5m --idle-timeout 1m"
  with_worker(options, worker => {
    _ = say("CORE 3 1\n")
    expect say(damaged(0) + "PAUSED 1\n") == "RESEND 0\n"

    // After five minutes the slice is given up, which moves the pause with no word from the
    // scanner.
    expect worker.wait_for_exit(5m + 59s) is none
    expect worker.wait_for_exit(2s) == 1
    expect worker.stderr() == missing(0) + stopped_scanning
  })
}

test "the end of a new slice's header starts the idle clock again, as does each cell"
    with scenarios {
  with_worker("--idle-timeout 1m", worker => {
    _ = say("CORE 3 1\n")

    // No slice is finished, so the pause doesn't move.
    _ = say("SLICE 0")
    for part in [" 3 0\n", "#", "#"] {
      expect worker.wait_for_exit(50s) is none
      expect say(part) == ""
    }

    expect worker.wait_for_exit(59s) is none
    expect worker.wait_for_exit(2s) == 1 and worker.stderr() == stopped_scanning
  })
}

// Slice 0 of a core that's 30 by 1, as its header and then its cells one by one.
fn slice_by_cells() -> List<Text> {
  [slice(0, "#".repeat(30)).replace("#", "")] + List.filled(30, Text("#"))
}

test "a slice may take longer than the idle timeout" with scenarios {
  with_worker(short_idle, worker => {
    _ = say("CORE 30 1\n")
    say_slowly(worker, 100ms, slice_by_cells() + ["END 1\n"])
    expect worker.wait_for_exit(1s) == 0 and worker.stdout() == line(30, "0,29", "0,0")
  })
}

test "a slow copy that nobody asked for isn't progress" with scenarios {
  with_worker(short_idle, worker => {
    _ = say("CORE 30 1\n")
    _ = write("scanner", slice(0, "#".repeat(30)), 0s)
    expect_stopped(worker, slice_by_cells())
    expect worker.stdout() == line(30, "0,29", "0,0", is_incomplete: true)
  })
}

test "answers are progress, even when they don't move the pause" with scenarios {
  with_worker(short_idle, worker => {
    _ = say("CORE 1 1\n" + List.filled_by(4, z => "SLICE {z} 1 0\n#").join(""))
    say_slowly(worker, 600ms, List.filled_by(4, index => slice(3 - index, "#")) + ["END 4\n"])
    expect worker.wait_for_exit(1s) == 0 and worker.stdout() == line(4, "0,0", "0,3")
  })
}

test "a PAUSED that tells of more slices is progress" with scenarios {
  with_worker(short_idle, worker => {
    _ = say("CORE 1 1\n")
    say_slowly(worker, 600ms, List.filled_by(4, z => "PAUSED {z + 1}\n"))
    say_slowly(worker, 600ms, [List.filled_by(4, z => slice(z, "#")).join("") + "END 4\n"])
    expect worker.wait_for_exit(1s) == 0 and worker.stdout() == line(4, "0,0", "0,3")
  })
}

test "a skipped slice's first sending is progress, even once it's given up" with scenarios {
  with_worker("--idle-timeout 1s --retries 0 --timeout 100ms", worker => {
    _ = say("CORE 1 1\nPAUSED 4\n")
    say_slowly(worker, 600ms, List.filled_by(4, z => slice(z, "#")))
    expect worker.exit_code() is none
    _ = say("END 4\n")
    expect worker.wait_for_exit(1s) == 4 and worker.stdout() == ""
  })
}

test "progress counts wherever it is in a read" with scenarios {
  (first, second) = each(
    (Text("SLICE 1 3 0\n#"), Text("##PAUSED 2\nSLICE 0 3 0\n#")),
    ("SLICE 1 5 0\n#", "####SLICE 0 5 0\n#"),
    ("SLICE 0 3 0\n#", "##SLICE 1 3 0\n"),
    ("SLICE 0 5 0\n#", "####SLICE 1 3 0\n"),
  )

  with_worker("--idle-timeout 1m --timeout 1h --flush-after 1h", worker => {
    _ = say("CORE 3 1\n" + slice(0, "###") + first)
    wait(50s)
    _ = write("scanner", second, 0s)
    expect_stopped_at(worker, Clock.monotonic() + 1m)
  })
}

test "a scanner that gives a slice an absurd size, and babbles, is given up on" with scenarios {
  with_worker(short_idle, worker => {
    _ = say("CORE 1 1\n" + slice(0, "#"))
    began = Clock.monotonic()
    _ = write("scanner", "SLICE 1 1000000000 0\n", 0s)
    say_slowly(worker, 100ms, List.filled(80, Text("PAUSED 2\n")))
    expect worker.exit_code() == 1 and 1s <= Clock.monotonic() - began < 2s
    expect worker.stderr() == missing(1) + stopped_scanning
    expect worker.stdout() == line(1, "0,0", "0,0", is_incomplete: true)
  })
}

test "a slice that's too long is progress up to the right size, and at its last byte"
    with scenarios {
  first = each(0..6)
  total = each(first + 1..=6)
  with_worker("--idle-timeout 1m --timeout 1h", worker => {
    began = Clock.monotonic()
    _ = say("CORE 3 1\nSLICE 0 6 0\n" + "#".repeat(first))
    wait(50s)
    _ = write("scanner", "#".repeat(total - first), 0s)
    progressed_at = if first < 3 or total == 6 { Clock.monotonic() } else { began }
    expect_stopped_at(worker, progressed_at + 1m)
  })
}

// What has passed between a scanner and the worker, as the scanner sees it.
data Ledger { scanned: Int = 0, deliveries: List<Int> = [], requests: List<Int> = [] }

// Draws any message but END. Returns it, and the positions of the bytes in it that are progress.
fn Ledger.draw(edit self, edit rng: random.Rng) -> (Text, List<Int>) {
  z = max(@scanned + 1 - rng.below(7), 0)
  if rng.below(4) == 0 {
    message = "PAUSED {z}\n"
    is_progress = z > @scanned
    @scanned = max(@scanned, z)
    return (message, if is_progress { [message.size - 1] } else { [] })
  }

  // Each slice may come once, besides an answer to each request.
  is_progress = @deliveries.count(it => it == z) <= @requests.count(it => it == z)
  if is_progress { @deliveries.push(z) }
  @scanned = max(@scanned, z + 1)
  too_long = slice(z, "#".repeat(4 + rng.below(4)))
  too_short = slice(z, "#".repeat(rng.below(3)))
  message = [slice(z, "###"), damaged(z), too_long, too_short][rng.below(4)]
  if not is_progress { return (message, []) }

  header_end = message.bytes.find_or_end('\n')
  positions = List.filled_by(message.size, at => at)
  (message, positions.filter(at => header_end <= at <= header_end + 3 or at == message.size - 1))
}

fn Ledger.hear(edit self, lines: Str) {
  for request in lines.lines() {
    @requests.push(request.trim_prefix("RESEND ").to_int() else panic("the pause doesn't move"))
  }
}

test "the worker stops just when there's been no progress for the idle timeout" (seed: u32)
    with scenarios {
  var rng = random.new(seed), ledger = Ledger {}
  options = "--idle-timeout 1h --timeout 1000h --flush-after 1000h --slab-size 1000"
  with_worker("{options} --retries {each(0..=2)}", worker => {
    var deadline = Clock.monotonic() + 1h
    _ = say("CORE 3 1\n")
    for _ in 0..30 {
      (message, progress) = ledger.draw(edit rng)
      var done = 0
      while done < message.size {
        // An hour isn't near a multiple of seven minutes, so no piece comes just at the deadline.
        gap = 7m * rng.below(5)
        if Clock.monotonic() + gap > deadline { return expect_stopped_at(worker, deadline) }
        expect worker.wait_for_exit(gap) is none

        end = max(done + 1, message.size - rng.below(6))
        if progress.any(at => done <= at < end) { deadline = Clock.monotonic() + 1h }
        ledger.hear(say(message[done..end]))
        done = end
      }
    }

    expect_stopped_at(worker, deadline)
  })
}
