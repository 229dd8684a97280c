// What's known about a dense object, and how pieces that touch add up to one.
import graph
import ./scans { Scan }
import ./space { Cell }

// The lowest and the highest coordinate along one axis. Both are included.
pub data Span { low: Size, high: Size }

// An object, or a piece of one. Its volume is a count of cells, and z is the slice's number.
pub data Object {
  volume: Int,
  x: Span,
  y: Span,
  z: Span,
  peak: u8,   // The highest density among its cells.
  mass: Int,  // The sum of their densities. Unlike their mean, it adds up exactly from pieces.
  is_incomplete: Bool = false,
}

// The average density, to the nearest whole number, with halves going up.
pub fn Object.mean(self) -> Int {
  require @volume > 0

  claim (2 * result - 1) * @volume <= 2 * @mass < (2 * result + 1) * @volume

  (@mass + @volume / 2).floor_div(@volume)
}

// An object with the cells that it's made of, which only proofs can see and which take no memory.
pub type Region { pub readonly object: Object, pub readonly cells: ProofOnly<List<Cell>> }
  claim @object.measures(@cells)

// The volume is the number of these cells, and the box is the smallest that holds them.
pub spec fn Object.measures(self, cells: [Cell]) -> Bool {
  opaque

  @volume == cells.size
    and (every cell in cells { @x.has(cell.x) and @y.has(cell.y) and @z.has(cell.z) })
    and (any cell in cells { cell.x == @x.low })
    and (any cell in cells { cell.x == @x.high })
    and (any cell in cells { cell.y == @y.low })
    and (any cell in cells { cell.y == @y.high })
    and (any cell in cells { cell.z == @z.low })
    and (any cell in cells { cell.z == @z.high })
}

pub spec fn Span.has(self, at: Int) -> Bool { @low <= at <= @high }

pub fn Region.new(object: Object, cells: ProofOnly<List<Cell>>) -> Region {
  proved require object.measures(cells)

  Region { object, cells }
}

pub fn Region.marked_incomplete(self) -> Region {
  claim result.cells == @cells and result.object == Object { ..@object, is_incomplete: true }

  Region { object: Object { ..@object, is_incomplete: true }, cells: @cells }
}

// Says that the items at two positions touch.
pub data Link { from: Size, to: Size }

// `owners` has, for each piece, the position in `regions` of the one that it's now part of.
pub data Merged { regions: List<Region>, owners: List<Size> }

fn Span.cover(self, other: Span) -> Span {
  Span { low: min(@low, other.low), high: max(@high, other.high) }
}

fn Object.plus(self, other: Object) -> Object {
  Object {
    volume: @volume + other.volume,
    x: @x.cover(other.x),
    y: @y.cover(other.y),
    z: @z.cover(other.z),
    peak: max(@peak, other.peak),
    mass: @mass + other.mass,
    is_incomplete: @is_incomplete or other.is_incomplete,
  }
}

fn Region.plus(self, other: Region) -> Region {
  claim result.cells == @cells + other.cells and result.object == @object.plus(other.object)
  claim every scan: Scan {
    if scan.has_densities_of(self) and scan.has_densities_of(other) {
      scan.has_densities_of(result)
    }
  }

  Region { object: @object.plus(other.object), cells: proof_only(@cells + other.cells) }
}

pub spec fn total_volume(all: [Region]) -> Int { all.sum(region => region.object.volume) }

// How many times the cell is counted in these regions.
pub spec fn count_in(all: [Region], cell: Cell) -> Int {
  all.sum(region => region.cells.count_of(cell))
}

// A mark for some of the pieces.
pub spec data Marks { of: List<Bool> }

// No link crosses between the pieces that are marked and those that aren't.
pub spec fn is_divide(is_marked: [Bool], links: [Link]) -> Bool {
  every link in links { is_marked.get(link.from) == is_marked.get(link.to) }
}

// Pieces that are linked are in one region, and those on two sides of a divide never are.
pub spec fn Merged.follows(self, links: [Link]) -> Bool {
  opaque

  (every link in links { @owners.get(link.from) == @owners.get(link.to) }) and every marks: Marks {
    if is_divide(marks.of, links) {
      every a in 0..@owners.size {
        every b in 0..@owners.size {
          if @owners[a] == @owners[b] { marks.of.get(a) == marks.of.get(b) }
        }
      }
    }
  }
}

// Each region has its pieces' cells and no others, and it's incomplete just if one of them is.
pub spec fn Merged.has_cells_of(self, pieces: [Region]) -> Bool {
  opaque

  @owners.size == pieces.size
    and (every index, owner in @owners {
      owner < @regions.size
        and every cell in pieces[index].cells { @regions[owner].cells.has(cell) }
    })
    and (every position, region in @regions {
      every cell in region.cells {
        any index, owner in @owners { owner == position and pieces[index].cells.has(cell) }
      }
    })
    and every position, region in @regions {
      region.object.is_incomplete
        == any index, owner in @owners { owner == position and pieces[index].object.is_incomplete }
    }
}

// If the pieces have the right peaks and masses, so do the regions.
pub spec fn Merged.keeps_densities_of(self, pieces: [Region]) -> Bool {
  opaque

  every scan: Scan {
    if every piece in pieces { scan.has_densities_of(piece) } {
      every region in @regions { scan.has_densities_of(region) }
    }
  }
}

// Makes one object of each group of pieces that are linked, directly or through others.
pub fn merge(pieces: [Region], links: [Link]) -> Merged {
  require every link in links { link.from < pieces.size and link.to < pieces.size }

  claim total_volume(result.regions) == total_volume(pieces)
  claim every cell: Cell { count_in(result.regions, cell) == count_in(pieces, cell) }
  claim result.owners.size == pieces.size
  claim result.has_cells_of(pieces) and result.follows(links)
  claim result.keeps_densities_of(pieces)

  var groups = graph.UnionFind.new()
  for done, link in links {
    invariant every each in links[..done] {
      groups.smallest_in_set(each.from) == groups.smallest_in_set(each.to)
    }

    invariant every marks: Marks {
      if is_divide(marks.of, links) {
        every k in 0..pieces.size { marks.of.get(k) == marks.of.get(groups.smallest_in_set(k)) }
      }
    }

    _ = groups.union(link.from, link.to)
  }

  spec grouped = groups

  var regions = List<Region>(), owners = List<Size>()
  for index, piece in pieces {
    invariant every k in 0..pieces.size { groups.smallest_in_set(k) == grouped.smallest_in_set(k) }
    invariant owners.size == index and total_volume(regions) == total_volume(pieces[..index])
    invariant every k, owner in owners {
      owner < regions.size and every cell in pieces[k].cells { regions[owner].cells.has(cell) }
    }

    // A region has no cells but its pieces'.
    invariant every position, region in regions {
      every cell in region.cells {
        any k, owner in owners { owner == position and pieces[k].cells.has(cell) }
      }
    }

    invariant every a in 0..index {
      every b in 0..index {
        (owners[a] == owners[b]) == (grouped.smallest_in_set(a) == grouped.smallest_in_set(b))
      }
    }

    // `plus` keeps the peak and the mass right, in whatever order the pieces are added.
    invariant every scan: Scan {
      if every each in pieces { scan.has_densities_of(each) } {
        every region in regions { scan.has_densities_of(region) }
      }
    }

    // A group's root is its first piece, so any other piece finds its object already made.
    root = groups.find(index)
    if root == index {
      owners.push(regions.size)
      regions.push(piece)
    } else {
      owner = owners[root]
      owners.push(owner)
      regions[owner] = regions[owner].plus(piece)
    }
  }

  Merged { regions, owners }
}
