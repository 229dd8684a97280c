// Tells the finds from the specks, and counts both.
import ./objects { Object, Region, total_volume }

pub type Volume = Int where it >= 1

// What it takes to be a find. By default, every object is one.
pub data Sieve { min_volume: Volume = 1, min_peak: u8 = 0, min_fragment: Volume = 1 }

// The rule, for claims to use.
pub spec fn Sieve.is_find(self, object: Object) -> Bool {
  (object.volume >= @min_volume and object.peak >= @min_peak)
    or (object.is_incomplete and object.volume >= @min_fragment)
}

pub spec fn Sieve.finds_in(self, all: [Region]) -> [Region] {
  all.filter(region => @is_find(region.object))
}

pub spec fn Sieve.specks_in(self, all: [Region]) -> [Region] {
  all.filter(region => not @is_find(region.object))
}

fn Sieve.keeps(self, object: Object) -> Bool {
  claim result == @is_find(object)

  // An incomplete object may be the tip of something larger or denser.
  if object.is_incomplete and object.volume >= @min_fragment { return true }
  object.volume >= @min_volume and object.peak >= @min_peak
}

// An account of the objects that have been sifted.
pub data Tally {
  finds: Int = 0,
  find_cells: Int = 0,
  specks: Int = 0,
  speck_cells: Int = 0,
  largest_speck: Int = 0,
}

pub spec fn Tally.cells(self) -> Int { @find_cells + @speck_cells }

// The tally is of just these objects.
pub spec fn Tally.is_right_for(self, sieve: Sieve, all: [Region]) -> Bool {
  finds = sieve.finds_in(all)
  specks = sieve.specks_in(all)
  @finds == finds.size
    and @find_cells == total_volume(finds)
    and @specks == specks.size
    and @speck_cells == total_volume(specks)
    and (every speck in specks { speck.object.volume <= @largest_speck })
    and (@largest_speck == 0 or any speck in specks { speck.object.volume == @largest_speck })
}

// Returns the finds among objects that have ended, in the same order, and the tally with all of
// those objects added.
pub fn Sieve.sift(self, take ended: List<Region>, so_far: Tally) -> (List<Region>, Tally) {
  claim result.0 == @finds_in(old ended)
  claim every earlier: List<Region> {
    if so_far.is_right_for(self, earlier) { result.1.is_right_for(self, earlier + old ended) }
  }

  // Whatever the rule, no cell is dropped from the account, or counted twice.
  claim result.1.find_cells + result.1.speck_cells
    == so_far.find_cells + so_far.speck_cells + total_volume(old ended)

  var tally = so_far
  for done, region in ended {
    invariant every earlier: List<Region> {
      if so_far.is_right_for(self, earlier) { tally.is_right_for(self, earlier + ended[..done]) }
    }

    invariant tally.find_cells + tally.speck_cells
      == so_far.find_cells + so_far.speck_cells + total_volume(ended[..done])

    volume = region.object.volume
    if @keeps(region.object) {
      tally.finds += 1
      tally.find_cells += volume
    } else {
      tally.specks += 1
      tally.speck_cells += volume
      tally.largest_speck = max(tally.largest_speck, volume)
    }
  }

  ended.retain(region => @keeps(region.object))
  (ended, tally)
}
