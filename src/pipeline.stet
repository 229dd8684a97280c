// Runs the stages at once: something that feeds in slabs, the workers that label them, and the
// joiner, which puts them back in order and prints the finds.
import cores
import io
import tasks
import ./report { Contents }
import ./sifting { Tally }
import ./slabs { Ending, Front, Labeled, Slab }

pub type WorkerCount = Int where 1 <= it <= 256  // The runtime uses at most 256 cores.

const slab_submitted = tasks.Notify.new()
const slab_labeled = tasks.Notify.new()
const slab_joined = tasks.Notify.new()

// The slabs that are between stages. Nothing waits to add one, so the feeder is always free to talk
// to the scanner. It's the feeder that limits how many there are.
shared port Belt = Slabs {
  submit,
  close,
  next_to_label,
  deliver,
  next_to_join,
  mark_joined,
  joined,
}

type Slabs {
  unlabeled: Deque<Slab> = Deque(),
  labeled: Map<Size, Frozen<Labeled>> = Map(),  // By their first slice.
  submitted_count: Int = 0,
  joined_count: Size = 0,
  ending: Ending? = none,
}

// What a stage should do next.
type Turn<T> = work_on(T) | finish(Ending)

fn Slabs.submit(edit self, take slab: Slab) {
  @submitted_count += slab.slices.size
  @unlabeled.push_back(slab)
  slab_submitted.wake_all()
}

fn Slabs.close(edit self, ending: Ending) {
  @ending = ending
  slab_submitted.wake_all()
  slab_labeled.wake_all()
}

fn Slabs.next_to_label(edit self) -> Turn<Slab>? {
  if take @unlabeled.pop_front() is some(slab) { :work_on(slab) } else { :finish(try @ending) }
}

fn Slabs.deliver(edit self, take slab: Frozen<Labeled>) {
  @labeled.put(slab.start, slab)
  slab_labeled.wake_all()
}

fn Slabs.next_to_join(edit self) -> Turn<Frozen<Labeled>>? {
  if @joined_count == @submitted_count { return :finish(try @ending) }
  :work_on(try @labeled.swap_remove(@joined_count))
}

fn Slabs.mark_joined(edit self, count: Size) {
  @joined_count = count
  slab_joined.wake_all()
}

fn Slabs.joined(self) -> Size { @joined_count }

default Belt = Slabs {}

// Hands over the next slab. Call it from the `feed` of `run`.
pub fn submit(take slab: Slab) { Belt.submit(slab) }

// How many slices have been joined, and had their finds printed.
pub fn joined() -> Size { Belt.joined() }

// Waits until more than `count` slices have been joined, or the task is canceled or out of time.
pub fn wait_for_join(count: Size) {
  _ = slab_joined.wait_until(forever, () => Belt.joined() > count)
}

// What the exit code depends on.
pub data Outcome { missing_count: Int }

// Prints the finds in the slabs that `feed` submits. It fails if they can't be printed.
pub fn run(
  workers: WorkerCount,
  width: Size,
  threshold: u8,
  contents: Contents,
  feed: fn() -> Ending,
) -> Outcome {
  require width > 0

  // The output and the log may share a pipe, where two tasks' lines would break into each other.
  claim never uses Stdout except [join_slabs]
  claim never uses Log except [join_slabs]

  (_, _, outcome) = tasks.all(
    () => Belt.close(feed()),
    // A cancel only stops the feeder. The other stages finish what it has submitted.
    () => tasks.uncanceled(
      forever,
      () => tasks.each_index(workers, _ => label_slabs(width, threshold)),
    ),
    () => tasks.uncanceled(forever, () => join_slabs(contents)),
  )

  outcome
}

fn label_slabs(width: Size, threshold: u8) {
  while slab_submitted.wait_for_item(() => Belt.next_to_label()) is :ok(:work_on(slab)) {
    labeled = cores.compute(() => Frozen.of(slab.label(width, threshold)))
    Belt.deliver(labeled else panic("a worker is never canceled"))
  }
}

// What has come of the slabs that have been joined.
type Joined {
  front: Frozen<Front>,
  tally: Tally = Tally {},
  slice_count: Size = 0,
  missing_count: Int = 0,
}

// The result of joining one more slab. `lines` has the finds that ended in it.
type Step { joined: Joined, lines: Frozen<Text> }

fn join_slabs(contents: Contents) -> Outcome {
  // A slab's room is freed only once its finds have been printed.
  claim before Belt.mark_joined(_) { Belt.mark_joined.calls.size < io.write_stdout.calls.size }

  var so_far = Joined { front: Frozen.of(Front.new()) }
  while slab_labeled.wait_for_item(() => Belt.next_to_join()) is :ok(turn) {
    match turn {
      :work_on(slab) => {
        step = so_far.join(slab, contents)
        so_far = step.joined
        for z in slab.missing { Log.line("fossils: slice {z} is missing") }
        io.write_stdout(step.lines.value)

        // This comes last, so that a slow reader pauses the scanner.
        Belt.mark_joined(so_far.slice_count)
      }
      :finish(ending) => return so_far.finish(ending, contents)
    }
  }

  panic("the joiner is never canceled")
}

// Joining is done on another thread too. A noisy slab can take seconds, and the feeder would take
// that for the scanner's delay.
fn Joined.join(self, slab: Frozen<Labeled>, contents: Contents) -> Step {
  cores.compute(() => {
    (front, ended) = @front.join(slab.value)
    (finds, tally) = contents.sieve.sift(ended, @tally)
    missing_count = @missing_count + slab.missing.size
    Step {
      joined: Joined { front: Frozen.of(front), tally, slice_count: slab.end, missing_count },
      lines: Frozen.of(contents.lines(finds)),
    }
  }) else panic("the joiner is never canceled")
}

// Prints the finds that were still open, and the summary.
fn Joined.finish(self, ending: Ending, contents: Contents) -> Outcome {
  (finds, total) = contents.sieve.sift(@front.finish(ending), @tally)
  io.write_stdout(contents.lines(finds))
  if contents.has_summary {
    io.write_stdout(report.summary(@slice_count, @missing_count, ending, total))
  }

  Outcome { missing_count: @missing_count }
}
