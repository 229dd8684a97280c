// What's printed of the objects.
import ./objects { Object, Region }
import ./sifting { Sieve, Tally }
import ./slabs { Ending }

// What the user has asked to see.
pub data Contents {
  sieve: Sieve = Sieve {},
  has_densities: Bool = false,
  has_summary: Bool = false,
}

// Returns a line of JSON for each find.
pub fn Contents.lines(self, finds: [Region]) -> Text {
  var lines = ""
  for region in finds {
    Object { volume, x, y, z, peak, is_incomplete, .. } = region.object
    lines.add("\{\"volume\":{volume},\"x\":[{x.low},{x.high}],\"y\":[{y.low},{y.high}],")
    lines.add("\"z\":[{z.low},{z.high}],\"incomplete\":{is_incomplete}")
    if @has_densities {
      lines.add(",\"peak\":{peak},\"mean\":{region.object.mean()}")
    }

    lines.add("}\n")
  }

  lines
}

// Returns the line of JSON that follows the finds.
pub fn summary(slices: Int, missing: Int, ending: Ending, tally: Tally) -> Text {
  Tally { finds, find_cells, specks, speck_cells, largest_speck } = tally
  "\{\"slices\":{slices},\"missing\":{missing},\"cut_off\":{ending is :cut_off},"
    + "\"finds\":{finds},\"find_cells\":{find_cells},"
    + "\"specks\":{specks},\"speck_cells\":{speck_cells},\"largest_speck\":{largest_speck}}\n"
}
