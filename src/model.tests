// Small cores to test with, and a slow model of what's in them. It holds the whole core and floods
// it a cell at a time, and calls none of the program's code.
import random
import ./objects { Object, Span }

pub const threshold: u8 = 128

// A slice that's none is missing.
pub data Core { width: Size, height: Size, slices: List<List<u8>?> }

data Cell { x: Int, y: Int, z: Int }

// Returns a core of up to 7 by 6 by 14 cells, from nearly empty to nearly solid.
pub fn random_core(seed: u32, percent_missing: Int) -> Core {
  var rng = random.new(seed), slices = List<List<u8>?>()
  width = 1 + rng.below(7)
  height = 1 + rng.below(6)
  percent_dense = 10 + rng.below(60)
  spread = [3, 128][rng.below(2)]  // A narrow one makes ties, and cells just at the threshold.
  for _ in 0..rng.below(15) {
    cells = List.filled_by(width * height, _ => {
      u8(if rng.below(100) < percent_dense { 128 + rng.below(spread) } else { 127 - rng.below(3) })
    })

    slices.push(if rng.below(100) < percent_missing { none } else { some(cells) })
  }

  Core { width, height, slices }
}

// Returns a core that's one row high. Each slice is drawn with # for a dense cell.
pub fn drawn_core(rows: [Str]) -> Core {
  var slices = List<List<u8>?>()
  for row in rows {
    slices.push(row.bytes.map(cell => if cell == '#' { u8(200) } else { u8(20) }))
  }

  Core { width: rows[0].size, height: 1, slices }
}

// A drawing of a small core, with branches that meet.
pub const branches: [Str] = ["#.#.#", "#.#..", "###.#", "....#", "#..##", "#...."]

// A core that has the same row in every slice.
pub fn straight_bone(row: Str, depth: Size) -> Core { drawn_core(List.filled(depth, row)) }

fn Core.is_dense(self, cell: Cell) -> Bool {
  if not (0 <= cell.x < @width and 0 <= cell.y < @height and 0 <= cell.z < @slices.size) {
    return false
  }

  @slices[cell.z] is some(cells) and cells[cell.y * @width + cell.x] >= threshold
}

fn Core.density(self, cell: Cell) -> u8 {
  cells = @slices[cell.z] else panic("no object has a cell in a missing slice")
  cells[cell.y * @width + cell.x]
}

fn Core.is_unknown(self, z: Int, is_cut_off: Bool) -> Bool {
  if z >= @slices.size { is_cut_off } else { z >= 0 and @slices[z] is none }
}

fn Core.flood(self, first: Cell, edit seen: Set<Cell>) -> List<Cell> {
  var cells: List<Cell> = [first], at = 0
  while at < cells.size {
    cell = cells[at]
    for (x, y, z) in [(1, 0, 0), (-1, 0, 0), (0, 1, 0), (0, -1, 0), (0, 0, 1), (0, 0, -1)] {
      next = Cell { x: cell.x + x, y: cell.y + y, z: cell.z + z }
      if @is_dense(next) and seen.add(next) { cells.push(next) }
    }

    at += 1
  }

  cells
}

fn span_of(values: [Int]) -> Span {
  in_order = values.sorted()
  Span { low: in_order[0], high: in_order[values.size - 1] }
}

// Returns the core's objects, in the order that they should be reported.
pub fn Core.objects(self, is_cut_off: Bool) -> List<Object> {
  var found = List<Object>(), seen = Set<Cell>()
  for z in 0..@slices.size {
    for at in 0..@width * @height {
      first = Cell { x: at % @width, y: at / @width, z }
      if not @is_dense(first) or not seen.add(first) { continue }
      cells = @flood(first, edit seen)
      densities = cells.map(cell => @density(cell)).sorted()
      found.push(Object {
        volume: cells.size,
        x: span_of(cells.map(cell => cell.x)),
        y: span_of(cells.map(cell => cell.y)),
        z: span_of(cells.map(cell => cell.z)),
        peak: densities[cells.size - 1],
        mass: densities.sum(),
        is_incomplete: cells.any(cell => {
          @is_unknown(cell.z - 1, is_cut_off) or @is_unknown(cell.z + 1, is_cut_off)
        }),
      })
    }
  }

  found.sorted_by(o => {
    exact_mean = F64(o.mass) / F64(o.volume)
    ([o.z.high, o.z.low, o.y.low, o.x.low, o.y.high, o.x.high, o.volume], o.peak, exact_mean)
  })
}
