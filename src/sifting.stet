// Tells the finds from the specks.
import ./objects { Object, Region }

pub type Volume = Int where it >= 1

// What it takes to be a find. By default, every object is one.
pub data Sieve { min_volume: Volume = 1, min_peak: u8 = 0, min_fragment: Volume = 1 }

// The rule, for claims to use.
pub spec fn Sieve.is_find(self, object: Object) -> Bool {
  (object.volume >= @min_volume and object.peak >= @min_peak)
    or (object.is_incomplete and object.volume >= @min_fragment)
}

fn Sieve.keeps(self, object: Object) -> Bool {
  claim result == @is_find(object)

  // An incomplete object may be the tip of something larger or denser.
  if object.is_incomplete and object.volume >= @min_fragment { return true }
  object.volume >= @min_volume and object.peak >= @min_peak
}

// Returns the finds among objects that have ended, in the same order.
pub fn Sieve.sift(self, take ended: List<Region>) -> List<Region> {
  claim result == (old ended).filter(region => @is_find(region.object))

  ended.retain(region => @keeps(region.object))
  ended
}
