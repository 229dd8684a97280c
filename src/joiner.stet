// The pipeline's last stage, which joins the labeled slabs in order and prints the finds.
import cores
import io
import ./belt { Belt, Prepared }
import ./job { Job }
import ./report
import ./sifting { Tally }
import ./slabs { Ending, Front, Labeled }
import ./stopping { stopping_point }

// The first `slice_count` slices were joined, and the missing ones among them were logged.
pub data Outcome { end: End, slice_count: Size, missing_count: Int }

pub type End = all_joined | stopped | output_lost(io.Error)

// What has come of the slabs that have been joined.
type Joiner {
  job: Job,
  front: Frozen<Front>,
  tally: Tally = Tally {},
  slice_count: Size = 0,
  missing_count: Int = 0,
}

// What joining one more slab would give. `lines` has the finds that ended in it. If that makes
// enough, `stop_at` is how many slices the scan is cut to.
type Step { front: Frozen<Front>, tally: Tally, lines: Frozen<Text>, stop_at: Size? }

// Joins the Belt's slabs until they run out, there are enough finds or those can't be printed. Call
// it in a task that can't be canceled.
pub fn run(job: Job) -> Outcome {
  // A slab's room is freed only once its finds have been printed.
  claim before Belt.mark_joined(_) { Belt.mark_joined.calls.size < io.write_stdout.calls.size }

  // None is freed after the stop, since the scanner would be told to fill it.
  claim before Belt.mark_joined(_) { Belt.stop never called }

  var joiner = Joiner { job, front: Frozen.of(Front.new()) }
  end = joiner.join_slabs() catch cause {
    Belt.stop()
    End.output_lost(cause)
  }

  Outcome { end, slice_count: joiner.slice_count, missing_count: joiner.missing_count }
}

fn Joiner.join_slabs(edit self) -> End {
  loop {
    slab = match take not_canceled(belt.wait_to_join()) {
      :work_on(next) => next
      :finish(ending) => return @finish(ending)
    }

    step = @step_over(slab.labeled)
    if step.stop_at is some(end) { return @stop_within(slab, end) }
    @advance(slab.labeled, step)

    // This comes last, so that a slow reader pauses the scanner.
    Belt.mark_joined(@slice_count)
  }
}

fn not_canceled<T: Owned>(take value: T?) -> T { value else panic("the joiner is never canceled") }

// Joining is done on another thread too. A noisy slab can take seconds, and the feeder would take
// that for the scanner's delay.
fn Joiner.step_over(self, slab: Frozen<Labeled>) -> Step {
  not_canceled(cores.compute(() => {
    (front, ended) = @front.join(slab.value)
    (finds, tally) = @job.contents.sieve.sift(ended, @tally)
    Step {
      front: Frozen.of(front),
      tally,
      stop_at: stopping_point(@job.stop_after, @tally.finds, finds),
      // This comes last, so that the finds can be freed before their lines are frozen.
      lines: Frozen.of(@job.contents.lines(finds)),
    }
  }))
}

// Takes the step, and reports the slab's missing slices and its finds.
fn Joiner.advance(edit self, slab: Frozen<Labeled>, take step: Step) {
  @front = take step.front
  @tally = step.tally
  @slice_count = slab.end
  @missing_count += slab.missing.size
  for z in slab.missing { Log.line("fossils: slice {z} is missing") }
  io.write_stdout(step.lines.value)
}

// Ends a scan whose slabs have all been joined.
fn Joiner.finish(edit self, ending: Ending) -> End {
  @print_open_finds(ending)
  @print_summary(ending)
  :all_joined
}

// Ends the scan just before slice `end`, using only that much of the slab.
fn Joiner.stop_within(edit self, take slab: Prepared, end: Size) -> End {
  count = @job.stop_after else panic("only `stop_after` stops a scan")
  original = take slab.original else panic("a scan that may stop keeps its slices")
  Belt.stop()

  // Labeling has merged the later slices into the objects, so it's done again without them.
  used = not_canceled(@job.label(original.up_to(end)))
  @advance(used, @step_over(used))
  @print_open_finds(:cut_off)
  Log.line("fossils: stopped after find {count}")
  @print_summary(:cut_off)
  :stopped
}

fn Joiner.print_open_finds(edit self, ending: Ending) {
  (finds, tally) = @job.contents.sieve.sift(@front.finish(ending), @tally)
  @tally = tally
  io.write_stdout(@job.contents.lines(finds))
}

fn Joiner.print_summary(self, ending: Ending) {
  if not @job.contents.has_summary { return }
  io.write_stdout(report.summary(@slice_count, @missing_count, ending, @tally))
}
