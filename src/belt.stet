// Carries slabs from one stage of the pipeline to the next.
import tasks
import ./slabs { Ending, Labeled, Slab }

const slab_submitted = tasks.Notify.new()
const slab_labeled = tasks.Notify.new()
const slab_joined = tasks.Notify.new()
const scan_stopped = tasks.Notify.new()

// The slabs that are between stages. Nothing waits to add one, so the feeder is always free to talk
// to the scanner. It's the feeder that limits how many there are.
pub shared port Belt = Slabs {
  submit,
  close,
  next_to_label,
  deliver,
  next_to_join,
  mark_joined,
  joined,
  stop,
  has_stopped,
}

// A slab that's ready to join. Its slices are kept only if the scan might stop partway through it.
pub data Prepared { labeled: Frozen<Labeled>, original: Slab? = none }

type Slabs {
  unlabeled: Deque<Slab> = Deque(),
  labeled: Map<Size, Prepared> = Map(),  // By their first slice.
  submitted_count: Int = 0,
  joined_count: Size = 0,
  ending: Ending? = none,
  is_stopped: Bool = false,
}

// What a stage should do next.
pub type Turn<T> = work_on(T) | finish(Ending)

fn Slabs.submit(edit self, take slab: Slab) {
  @submitted_count += slab.slices.size
  @unlabeled.push_back(slab)
  slab_submitted.wake_all()
}

fn Slabs.close(edit self, ending: Ending) {
  @ending = ending
  slab_submitted.wake_all()
  slab_labeled.wake_all()
}

fn Slabs.next_to_label(edit self) -> Turn<Slab>? {
  if take @unlabeled.pop_front() is some(slab) { :work_on(slab) } else { :finish(try @ending) }
}

fn Slabs.deliver(edit self, take slab: Prepared) {
  @labeled.put(slab.labeled.start, slab)
  slab_labeled.wake_all()
}

fn Slabs.next_to_join(edit self) -> Turn<Prepared>? {
  if @joined_count == @submitted_count { return :finish(try @ending) }
  :work_on(try @labeled.swap_remove(@joined_count))
}

fn Slabs.mark_joined(edit self, count: Size) {
  @joined_count = count
  slab_joined.wake_all()
}

// How many slices have been joined, and had their finds printed.
fn Slabs.joined(self) -> Size { @joined_count }

fn Slabs.stop(edit self) {
  @is_stopped = true
  scan_stopped.wake_all()
}

fn Slabs.has_stopped(self) -> Bool { @is_stopped }

default Belt = Slabs {}

// Waits for a slab to label. Returns none if there will be no more, or the task is canceled.
pub fn wait_to_label() -> Slab? {
  :ok(:work_on(slab)) =
    take slab_submitted.wait_for_item(() => Belt.next_to_label()) else return none
  slab
}

// Waits for the slab that's next in order. Returns none if the task is canceled.
pub fn wait_to_join() -> Turn<Prepared>? {
  :ok(turn) = take slab_labeled.wait_for_item(() => Belt.next_to_join()) else return none
  turn
}

// Waits until more than `count` slices have been joined, or the task is canceled or out of time.
pub fn wait_for_join(count: Size) {
  _ = slab_joined.wait_until(forever, () => Belt.joined() > count)
}

pub fn wait_for_stop() {
  _ = scan_stopped.wait_until(forever, () => Belt.has_stopped())
}
