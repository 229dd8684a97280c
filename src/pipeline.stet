// Runs the stages at once: something that feeds in slabs, the workers that label them, and the
// joiner, which puts them back in order and prints the finds.
import tasks
import ./belt { Belt, Prepared }
import ./job { Job }
import ./joiner { Outcome }
import ./slabs { Ending }

pub type WorkerCount = Int where 1 <= it <= 256  // The runtime uses at most 256 cores.

// Prints the finds in the slabs that `feed` submits to the Belt, and cancels it once there are
// enough, or they can't be printed.
pub fn run(job: Job, workers: WorkerCount, feed: fn() -> Ending) -> Outcome {
  // The output and the log may share a pipe, where two tasks' lines would break into each other.
  claim never uses Stdout except [joiner.run]
  claim never uses Log except [joiner.run]

  (_, _, outcome) = tasks.all(
    () => Belt.close(tasks.cancel_when(feed, belt.wait_for_stop)),
    // A cancel only stops the feeder. The other stages finish what it has submitted.
    () => tasks.uncanceled(forever, () => run_workers(job, workers)),
    () => tasks.uncanceled(forever, () => joiner.run(job)),
  )

  outcome
}

fn run_workers(job: Job, workers: WorkerCount) {
  tasks.cancel_when(() => tasks.each_index(workers, _ => label_slabs(job)), belt.wait_for_stop)
}

fn label_slabs(job: Job) {
  while take belt.wait_to_label() is some(slab) {
    labeled = job.label(slab) else return
    Belt.deliver(Prepared { labeled, original: if job.stop_after is none { none } else { slab } })
  }
}
