// Runs the stages at once: something that feeds in slabs, the workers that label them, and the
// joiner, which puts them back in order and prints the finds.
import cores
import io
import tasks
import ./belt { Belt, Prepared }
import ./report { Contents }
import ./sifting { Tally }
import ./slabs { Ending, Front, Labeled, Slab }
import ./stopping { stopping_point }

pub type WorkerCount = Int where 1 <= it <= 256  // The runtime uses at most 256 cores.

// What the exit code depends on. A scan has stopped if `stop_after` cut it short.
pub data Outcome { slice_count: Size, missing_count: Int, has_stopped: Bool }

// The missing slices among the first `slice_count` had been logged by then.
pub data OutputLost { cause: io.Error, slice_count: Size }

// Prints the finds in the slabs that `feed` submits to the Belt, and cancels it once there are
// enough. It fails if they can't be printed.
pub fn run(
  workers: WorkerCount,
  width: Size,
  threshold: u8,
  contents: Contents,
  feed: fn() -> Ending,
) -> Outcome {
  require width > 0

  // The output and the log may share a pipe, where two tasks' lines would break into each other.
  claim never uses Stdout except [join_slabs]
  claim never uses Log except [join_slabs]

  (_, _, outcome) = tasks.all(
    () => Belt.close(tasks.cancel_when(feed, belt.wait_for_stop)),
    // A cancel only stops the feeder. The other stages finish what it has submitted.
    () => tasks.uncanceled(forever, () => run_workers(workers, width, threshold, contents)),
    () => tasks.uncanceled(forever, () => join_slabs(width, threshold, contents)),
  )

  outcome
}

fn run_workers(workers: WorkerCount, width: Size, threshold: u8, contents: Contents) {
  may_stop = contents.stop_after is not none
  tasks.cancel_when(
    () => tasks.each_index(workers, _ => label_slabs(width, threshold, may_stop)),
    belt.wait_for_stop,
  )
}

fn label_slabs(width: Size, threshold: u8, may_stop: Bool) {
  while take belt.wait_to_label() is some(slab) {
    labeled = label(slab, width, threshold) else return
    Belt.deliver(Prepared { labeled, original: if may_stop { slab } else { none } })
  }
}

// Labels on another thread. Returns none if the task is canceled.
fn label(slab: Slab, width: Size, threshold: u8) -> Frozen<Labeled>? {
  cores.compute(() => Frozen.of(slab.label(width, threshold)))
}

// What has come of the slabs that have been joined.
type Joined {
  front: Frozen<Front>,
  tally: Tally = Tally {},
  slice_count: Size = 0,
  missing_count: Int = 0,
}

// The result of joining one more slab. `lines` has the finds that ended in it. If that makes
// enough, `stop_at` is how many slices the scan is cut to.
type Step { joined: Joined, lines: Frozen<Text>, stop_at: Size? }

fn join_slabs(width: Size, threshold: u8, contents: Contents) -> Outcome {
  // A slab's room is freed only once its finds have been printed.
  claim before Belt.mark_joined(_) { Belt.mark_joined.calls.size < io.write_stdout.calls.size }

  // None is freed after the stop, since the scanner would be told to fill it.
  claim before Belt.mark_joined(_) { Belt.stop never called }

  var so_far = Joined { front: Frozen.of(Front.new()) }
  while take belt.wait_to_join() is some(turn) {
    prepared = match take turn {
      :work_on(next) => next
      :finish(ending) => return so_far.finish(ending, contents, has_stopped: false)
    }

    var slab = prepared.labeled, step = so_far.join(slab, contents)
    stop_at = step.stop_at
    if stop_at is some(end) {
      Belt.stop()

      // Labeling has merged the later slices into the objects, so it's done again without them.
      original = take prepared.original else panic("a scan that may stop keeps its slices")
      slab = label(original.up_to(end), width, threshold) else panic("the joiner is never canceled")
      step = so_far.join(slab, contents)
    }

    so_far = step.joined
    for z in slab.missing { Log.line("fossils: slice {z} is missing") }
    so_far.print(step.lines.value)
    if stop_at is not none { return so_far.finish(:cut_off, contents, has_stopped: true) }

    // This comes last, so that a slow reader pauses the scanner.
    Belt.mark_joined(so_far.slice_count)
  }

  panic("the joiner is never canceled")
}

// Joining is done on another thread too. A noisy slab can take seconds, and the feeder would take
// that for the scanner's delay.
fn Joined.join(self, slab: Frozen<Labeled>, contents: Contents) -> Step {
  cores.compute(() => {
    (front, ended) = @front.join(slab.value)
    (finds, tally) = contents.sieve.sift(ended, @tally)
    missing_count = @missing_count + slab.missing.size
    Step {
      joined: Joined { front: Frozen.of(front), tally, slice_count: slab.end, missing_count },
      stop_at: stopping_point(contents.stop_after, @tally.finds, finds),
      // This comes last, so that the finds can be freed before their lines are frozen.
      lines: Frozen.of(contents.lines(finds)),
    }
  }) else panic("the joiner is never canceled")
}

// Prints the finds that were still open, and the summary.
fn Joined.finish(self, ending: Ending, contents: Contents, has_stopped: Bool) -> Outcome {
  (finds, total) = contents.sieve.sift(@front.finish(ending), @tally)
  @print(contents.lines(finds))
  if has_stopped and contents.stop_after is some(count) {
    Log.line("fossils: stopped after find {count}")
  }

  if contents.has_summary {
    @print(report.summary(@slice_count, @missing_count, ending, total))
  }

  Outcome { slice_count: @slice_count, missing_count: @missing_count, has_stopped }
}

fn Joined.print(self, text: Str) {
  io.write_stdout(text) catch cause { fail OutputLost { cause, slice_count: @slice_count } }
}
