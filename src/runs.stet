// A slice's dense cells as runs along its rows, which is far less to keep and to compare.
import ./objects { Link }

// The cells from `start` up to `end`, counted from the slice's first cell, row after row.
pub data Run { start: Size, end: Size }

pub spec fn are_in_order(all: [Run]) -> Bool {
  (every run in all { run.start < run.end }) and every b in 0..all.size {
    every a in 0..b { all[a].end <= all[b].start }
  }
}

pub spec fn Run.covers(self, at: Int) -> Bool { @start <= at < @end }

// The run lies in one row, and each of its ends is at an end of that row or beside a thin cell.
pub spec fn Run.is_whole(self, cells: [u8], width: Int, threshold: u8) -> Bool {
  require width > 0

  row_start = @start - @start % width
  @start < @end <= min(row_start + width, cells.size)
    and (@start == row_start or cells[@start - 1] < threshold)
    and (@end == min(row_start + width, cells.size) or cells[@end] < threshold)
}

pub spec fn share_a_cell(moved: Run, shift: Int, other: Run) -> Bool {
  max(moved.start + shift, other.start) < min(moved.end + shift, other.end)
}

// Returns the longest runs of cells that are at least `threshold`, in order. None crosses from one
// row to the next.
pub fn find_dense(cells: [u8], width: Size, threshold: u8) -> List<Run> {
  require width > 0

  claim are_in_order(result)
  claim every run in result {
    run.end <= cells.size and every k in run.start..run.end { cells[k] >= threshold }
  }

  claim every run in result { run.is_whole(cells, width, threshold) }
  claim every k, cell in cells {
    cell < threshold or any run in result { run.covers(k) }
  }

  claim result.sum(run => run.end - run.start) == cells.count(cell => cell >= threshold)

  var found = List<Run>(), at: Size = 0
  while at < cells.size {
    invariant every run in found {
      run.end <= at and every k in run.start..run.end { cells[k] >= threshold }
    }

    invariant every k in 0..at {
      cells[k] < threshold or any run in found { run.covers(k) }
    }

    // No run stopped short: the next cell can't be added to the last one.
    invariant at == cells.size or at % width == 0 or min(cells[at - 1], cells[at]) < threshold
    invariant found.sum(run => run.end - run.start) == cells[..at].count(cell => cell >= threshold)

    if cells[at] < threshold {
      at += 1
      continue
    }

    start = at
    row_end = min(start - start % width + width, cells.size)
    while at < row_end and cells[at] >= threshold {
      invariant start <= at <= row_end and every k in start..at { cells[k] >= threshold }

      at += 1
    }

    found.push(Run { start, end: at })
  }

  found
}

// There's a link for every two runs that overlap, and for no others.
pub spec fn are_overlaps(links: [Link], earlier: [Run], later: [Run], shift: Int) -> Bool {
  (every link in links {
    link.from < earlier.size
      and link.to < later.size
      and share_a_cell(earlier[link.from], shift, later[link.to])
  })
    and every a in 0..earlier.size {
      every b in 0..later.size {
        if share_a_cell(earlier[a], shift, later[b]) {
          any link in links { link.from == a and link.to == b }
        }
      }
    }
}

// Links each run of `earlier`, moved on by `shift` cells, to each run of `later` that it overlaps.
pub fn overlaps(earlier: [Run], later: [Run], shift: Size) -> List<Link> {
  proved require are_in_order(earlier) and are_in_order(later)

  claim are_overlaps(result, earlier, later, shift)

  var links = List<Link>(), from: Size = 0, to: Size = 0
  while from < earlier.size and to < later.size {
    // Every overlap of a run that has been passed is already linked.
    invariant every a in 0..earlier.size {
      every b in 0..later.size {
        if (a < from or b < to) and share_a_cell(earlier[a], shift, later[b]) {
          links.has(Link { from: a, to: b })
        }
      }
    }

    moved_end = earlier[from].end + shift
    if earlier[from].start + shift < later[to].end and later[to].start < moved_end {
      links.push(Link { from, to })
    }

    // The run that ends first can't overlap anything further on.
    if moved_end <= later[to].end { from += 1 } else { to += 1 }
  }

  links
}
