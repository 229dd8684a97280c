fn cell(x: Size, y: Size, z: Size, density: u8 = 200) -> Region {
  object = Object {
    volume: 1,
    x: Span { low: x, high: x },
    y: Span { low: y, high: y },
    z: Span { low: z, high: z },
    peak: density,
    mass: density,
  }

  Region(object, proof_only([Cell { x, y, z }]))
}

test "pieces that are linked through another become one object" {
  pieces = [cell(1, 0, 4), cell(9, 9, 9), cell(0, 0, 5, 250), cell(1, 0, 5, 130)]
  merged = merge(pieces, [Link { from: 2, to: 3 }, Link { from: 3, to: 0 }])
  bent = Object {
    volume: 3,
    x: Span { low: 0, high: 1 },
    y: Span { low: 0, high: 0 },
    z: Span { low: 4, high: 5 },
    peak: 250,
    mass: 580,
  }

  expect merged.regions.map(region => region.object) == [bent, cell(9, 9, 9).object]
  expect merged.owners == [0, 1, 0, 0]
}

test "pieces that touch twice are counted once" {
  merged = merge([cell(0, 0, 0), cell(1, 0, 0)], [Link { from: 0, to: 1 }, Link { from: 1, to: 0 }])
  expect merged.regions.map(region => region.object.volume) == [2]
}

test "one incomplete piece makes its object incomplete" {
  var pieces = [cell(0, 0, 0), cell(1, 0, 0), cell(5, 0, 0)]
  pieces[each(0, 1)].object.is_incomplete = true
  merged = merge(pieces, [Link { from: 0, to: 1 }])
  expect merged.regions.map(region => region.object.is_incomplete) == [true, false]
}

test "the mean is rounded to the nearest whole number, and halves go up" {
  (mass, volume, mean) = each((281, 2, 141), (283, 2, 142), (460, 3, 153), (461, 3, 154), (0, 1, 0))
  expect Object { ..cell(0, 0, 0).object, mass, volume }.mean() == mean
}
