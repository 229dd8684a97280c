// What the pipeline is to do with the slabs.
import cores
import ./report { Contents }
import ./slabs { Labeled, Slab }
import ./stopping { FindCount }

pub data Job {
  width: Size,
  threshold: u8,
  stop_after: FindCount? = none,
  contents: Contents = Contents {},
} where width > 0

// Labels on another thread. Returns none if the task is canceled.
pub fn Job.label(self, slab: Slab) -> Frozen<Labeled>? {
  cores.compute(() => Frozen.of(slab.label(@width, @threshold)))
}
