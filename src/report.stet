// What's printed of the objects.
import ./objects { Object, Region }

// What the user has asked to see.
pub data Contents { has_densities: Bool = false }

// Returns a line of JSON for each object.
pub fn Contents.lines(self, regions: [Region]) -> Text {
  var lines = ""
  for region in regions {
    Object { volume, x, y, z, peak, is_incomplete, .. } = region.object
    lines.add("\{\"volume\":{volume},\"x\":[{x.low},{x.high}],\"y\":[{y.low},{y.high}],")
    lines.add("\"z\":[{z.low},{z.high}],\"incomplete\":{is_incomplete}")
    if @has_densities {
      lines.add(",\"peak\":{peak},\"mean\":{region.object.mean()}")
    }

    lines.add("}\n")
  }

  lines
}
