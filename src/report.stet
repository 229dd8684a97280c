// What's printed of the objects.
import ./objects { Object, Region }
import ./sifting { Sieve }

// What the user has asked to see.
pub data Contents { sieve: Sieve = Sieve {}, has_densities: Bool = false }

// Returns a line of JSON for each find.
pub fn Contents.lines(self, finds: [Region]) -> Text {
  var lines = ""
  for region in finds {
    Object { volume, x, y, z, peak, is_incomplete, .. } = region.object
    lines.add("\{\"volume\":{volume},\"x\":[{x.low},{x.high}],\"y\":[{y.low},{y.high}],")
    lines.add("\"z\":[{z.low},{z.high}],\"incomplete\":{is_incomplete}")
    if @has_densities {
      lines.add(",\"peak\":{peak},\"mean\":{region.object.mean()}")
    }

    lines.add("}\n")
  }

  lines
}
