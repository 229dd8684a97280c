// What a scanner sends, for tests that play one.
import crc

// A slice's header and cells. The checksum is right, unless another is given.
pub fn frame(z: Int, cells: [u8], checksum: u32? = none) -> List<u8> {
  concat(["SLICE {z} {cells.size} {checksum else crc.crc32(0, cells)}\n", cells])
}

// With this option, a slice can be drawn as text, with # for a dense cell and a space for rock.
pub const drawn = "--threshold 35"

pub fn slice(z: Int, row: Str) -> Text { frame(z, row).into_text() else panic("the row is text") }

// A slice of a bone that runs down the side of a core of 3 by 1.
pub fn bone(z: Int) -> Text { slice(z, "#  ") }

// A slice of a core of 3 by 1, with the wrong checksum.
pub fn damaged(z: Int) -> Text { "SLICE {z} 3 0\n###" }

// The scanner's greeting and slices. One with no cells is never sent.
pub fn scan_of(width: Int, height: Int, slices: [List<u8>]) -> List<u8> {
  var stream = copy "CORE {width} {height}\n".bytes
  for z, cells in slices {
    if cells.is_empty() { continue }
    stream.append(frame(z, cells))
  }

  stream
}

pub fn ended_scan_of(width: Int, height: Int, slices: [List<u8>]) -> List<u8> {
  concat([scan_of(width, height, slices), "END {slices.size}\n"])
}

// Three slices of a core of 1 by 1. The middle one has the wrong checksum.
pub const one_damaged = slice(0, "#") + "SLICE 1 1 0\n#" + slice(2, "#")
