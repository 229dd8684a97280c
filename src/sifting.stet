// Tells the finds from the specks, and counts both.
import ./objects { Object, Region }

pub type Volume = Int where it >= 1

// What it takes to be a find. By default, every object is one.
pub data Sieve { min_volume: Volume = 1, min_peak: u8 = 0, min_fragment: Volume = 1 }

// The rule, for claims to use.
pub spec fn Sieve.is_find(self, object: Object) -> Bool {
  (object.volume >= @min_volume and object.peak >= @min_peak)
    or (object.is_incomplete and object.volume >= @min_fragment)
}

fn Sieve.keeps(self, object: Object) -> Bool {
  claim result == @is_find(object)

  // An incomplete object may be the tip of something larger or denser.
  if object.is_incomplete and object.volume >= @min_fragment { return true }
  object.volume >= @min_volume and object.peak >= @min_peak
}

// An account of the objects that have been sifted.
pub data Tally {
  finds: Int = 0,
  find_cells: Int = 0,
  specks: Int = 0,
  speck_cells: Int = 0,
  largest_speck: Int = 0,
}

// Returns the finds among objects that have ended, in the same order, and the tally with all of
// those objects added.
pub fn Sieve.sift(self, take ended: List<Region>, so_far: Tally) -> (List<Region>, Tally) {
  claim result.0 == (old ended).filter(region => @is_find(region.object))

  var tally = so_far
  for region in ended {
    volume = region.object.volume
    if @keeps(region.object) {
      tally.finds += 1
      tally.find_cells += volume
    } else {
      tally.specks += 1
      tally.speck_cells += volume
      tally.largest_speck = max(tally.largest_speck, volume)
    }
  }

  ended.retain(region => @keeps(region.object))
  (ended, tally)
}
