// A slice's dense cells as runs along its rows, which is far less to keep and to compare.
import ./objects { Link }

// The cells from `start` up to `end`, counted from the slice's first cell, row after row.
pub data Run { start: Size, end: Size }

// Returns the longest runs of cells that are at least `threshold`, in order. None crosses from one
// row to the next.
pub fn find_dense(cells: [u8], width: Size, threshold: u8) -> List<Run> {
  require width > 0

  var found = List<Run>(), at: Size = 0
  while at < cells.size {
    if cells[at] < threshold {
      at += 1
      continue
    }

    start = at
    row_end = min(start - start % width + width, cells.size)
    while at < row_end and cells[at] >= threshold { at += 1 }
    found.push(Run { start, end: at })
  }

  found
}

// Links each run of `earlier`, moved on by `shift` cells, to each run of `later` that it overlaps.
// Both lists have to be in order.
pub fn overlaps(earlier: [Run], later: [Run], shift: Size) -> List<Link> {
  var links = List<Link>(), from: Size = 0, to: Size = 0
  while from < earlier.size and to < later.size {
    moved_end = earlier[from].end + shift
    if earlier[from].start + shift < later[to].end and later[to].start < moved_end {
      links.push(Link { from, to })
    }

    // The run that ends first can't overlap anything further on.
    if moved_end <= later[to].end { from += 1 } else { to += 1 }
  }

  links
}
