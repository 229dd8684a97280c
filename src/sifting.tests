import ./objects { Span }

fn rod(volume: Volume, peak: u8, is_incomplete: Bool = false) -> Object {
  point = Span { low: 0, high: 0 }
  z = Span { low: 0, high: volume - 1 }
  Object { volume, x: point, y: point, z, peak, mass: volume * peak, is_incomplete }
}

test "a complete object needs both the volume and the peak" {
  sieve = Sieve { min_volume: 10, min_peak: 200 }
  expect sieve.keeps(rod(10, 200))
  expect not sieve.keeps(rod(9, 255)) and not sieve.keeps(rod(1000, 199))
}

test "an incomplete one needs only a fragment's volume" {
  sieve = Sieve { min_volume: 10, min_peak: 200, min_fragment: 3 }
  expect sieve.keeps(rod(3, 0, is_incomplete: true))
  expect not sieve.keeps(rod(2, 255, is_incomplete: true))
}

test "being incomplete never makes a speck of a find" {
  sieve = Sieve { min_volume: 10, min_peak: 200, min_fragment: 1000 }
  expect sieve.keeps(rod(10, 200, is_incomplete: true))
}
