// Labels a slice that's drawn as its rows, with # for a dense cell.
fn drawn(z: Size, rows: [Str]) -> Block {
  cells = rows.join("").bytes.map(cell => if cell == '#' { u8(1) } else { u8(0) })
  Block.of_slice(:scanned(cells), z, rows[0].size, 1)
}

fn volumes(found: [Region]) -> List<Int> { found.map(region => region.object.volume) }

test "a slice's cells touch along a side, and not at a corner or around the end of a row" {
  block = drawn(7, ["#.#.#", "###..", "...#."])
  expect volumes(block.open) == [5, 1, 1]
  expect block.open[0].object == Object {
    volume: 5,
    x: Span { low: 0, high: 2 },
    y: Span { low: 0, high: 1 },
    z: Span { low: 7, high: 7 },
    peak: 1,
    mass: 5,
  }
}

test "a run of any length has the peak and the mass of just its own cells" {
  size = each(1, 2, 15, 16, 17, 33, 257, 65_533)
  var cells = [u8(99)] + List.filled(size, u8(254)) + [u8(99)]
  cells[each(1, 1 + size / 2, size)] = 255
  object = Block.of_slice(:scanned(cells), 0, cells.size, 100).open[0].object
  expect object.peak == 255 and object.mass == 254 * size + 1
}

test "two branches that meet in a later slice are one object" {
  var ended = List<Region>()
  var block = join(Block.empty(-1), drawn(0, ["#.#"]), edit ended)
  expect volumes(block.open) == [1, 1]

  block = join(block, drawn(1, ["###"]), edit ended)
  expect volumes(block.open) == [5] and ended.is_empty()
}

test "an object ends at the first slice that doesn't continue it" {
  var ended = List<Region>()
  var block = join(Block.empty(-1), drawn(0, ["##.#"]), edit ended)
  block = join(block, drawn(1, ["..##"]), edit ended)
  expect volumes(ended) == [2] and volumes(block.open) == [3]
}

test "an object that reaches a block's first face stays open" {
  var ended = List<Region>()
  block = join(drawn(4, ["#"]), drawn(5, ["."]), edit ended)
  expect volumes(block.open) == [1] and ended.is_empty()
}

test "only the objects on each side of a missing slice are incomplete" {
  var ended = List<Region>(), block = Block.empty(-1)
  for next in [drawn(0, ["#.#"]), drawn(1, ["#.."]), Block.unknown(2), drawn(3, ["###"])] {
    block = join(block, next, edit ended)
  }

  _ = join(block, Block.empty(4), edit ended)
  expect volumes(ended) == [1, 2, 3]
  expect ended.map(region => region.object.is_incomplete) == [false, true, true]
}
