// Decides where a scan stops, once it has enough finds.
import ./objects { Region }

pub type FindCount = Int where it >= 1

// If the find numbered `stop_after` is among these, which follow `earlier_count` others, returns
// how many slices the scan is cut to. It takes the slice after a find's last to show that the find
// has ended. How many more have come depends on the slabs, so none of them is used.
pub fn stopping_point(stop_after: FindCount?, earlier_count: Int, finds: [Region]) -> Size? {
  wanted = try stop_after
  last = try finds.get(wanted - 1 - earlier_count)
  last.object.z.high + 2
}
