// The messages between the scanner and the worker, which README.md describes.
import crc
import streams

// This includes the newline, and is more than any message needs.
const max_line_bytes = 80

pub type Side = Int where 1 <= it <= 65_535
pub data Shape { width: Side, height: Side }

pub type Message =
  | slice(z: Size, cells: List<u8>)
  | damaged(z: Size)
  | rest_of_slice  // A slice of the wrong size is :damaged at its header, and this is its end.
  | paused(count: Size)  // It has scanned this many slices, and may scan no more for now.
  | end(count: Size)  // The core has this many slices.

// A slice whose header has come, and whose last byte hasn't.
pub type PartialSlice =
  | right_size(z: Size)  // There's been no message about it yet.
  | wrong_size           // It's the one that was just :damaged.
  | overrunning          // So is this, but its latest bytes are all beyond the right size.

// Lets the scanner scan up to slice `z`, but not that one.
pub fn pause_at(z: Int) -> Text { "PAUSE-AT {z}\n" }

pub fn resend(z: Int) -> Text { "RESEND {z}\n" }

// The ways that a scanner can break the protocol. Nothing that it says afterward can be trusted.
pub table Violation | message: LogLine {
  bad_greeting      | "didn't begin with CORE, a width and a height"
  bad_line          | "sent a line that isn't a message"
  ignored_pause     | "scanned past where it was told to pause"
  wrong_end         | "scanned past the end that it gave"
  hung_up           | "closed the connection"
  stopped_scanning  | "stopped scanning"
}

// Turns the scanner's bytes into messages, however they're divided as they arrive.
pub type Decoder {
  input: streams.Buffer,
  bytes_to_skip: Size = 0,  // The rest of a slice of the wrong size, which isn't worth holding.
  excess_bytes: Size = 0,  // How many bytes too long that slice is.
  is_overrunning: Bool = false,  // Whether only those were left when `next` was last called.
  arriving: Size? = none,  // The slice of the right size whose cells `next` is waiting for.
}

pub fn Decoder.new() -> Decoder { Decoder { input: streams.Buffer.new() } }

pub fn Decoder.push(edit self, bytes: [u8]) { @input.push(bytes) }

// Like `push`, but lets a read append its bytes directly.
pub fn Decoder.push_with<T: Owned>(edit self, append: fn(edit List<u8>) -> T) -> T {
  @input.push_with(append)
}

// Reads the scanner's first line, or returns none if that hasn't all arrived.
pub fn Decoder.greeting(edit self) -> Shape? {
  line = try first_line(@input.buffered())
  shape = parse_greeting(line) else fail Violation.bad_greeting
  @input.skip(line.size + 1)
  shape
}

// Reads the next message, or returns none if that hasn't all arrived.
pub fn Decoder.next(edit self, shape: Shape) -> Message? {
  skipped = min(@bytes_to_skip, @input.size())
  @is_overrunning = @bytes_to_skip <= @excess_bytes
  @input.skip(skipped)
  @bytes_to_skip -= skipped
  if skipped > 0 and @bytes_to_skip == 0 { return :rest_of_slice }

  line = try first_line(@input.buffered())
  line_bytes = line.size + 1
  message: Message = match line.words().list() {
    ["SLICE", z, size, checksum] => {
      header = Header { z: number(z), size: number(size), checksum: number(checksum) }
      return @read_slice(header, line_bytes, shape)
    }
    ["PAUSED", count] => :paused(number(count))
    ["END", count] => :end(number(count))
    else => fail Violation.bad_line
  }

  @input.skip(line_bytes)
  message
}

// The slice that the bytes so far end in, once `next` has returned none.
pub fn Decoder.partial_slice(self) -> PartialSlice? {
  if @bytes_to_skip == 0 { return :right_size(try @arriving) }
  if @is_overrunning { :overrunning } else { :wrong_size }
}

data Header { z: Size, size: Size, checksum: Size }

// The header's line stays in the input until the cells have all come.
fn Decoder.read_slice(edit self, header: Header, line_bytes: Size, shape: Shape) -> Message? {
  claim if result is some(:slice(z, cells)) {
    z == header.z
      and cells.size == shape.width * shape.height
      and crc.crc32(0, cells) == header.checksum
  }

  spec input = old @input.buffered()
  spec end = line_bytes + header.size
  spec is_right_size = header.size == shape.width * shape.height

  // A slice of the wrong size is damaged at once, and just its cells will be skipped.
  claim if not is_right_size {
    result == :damaged(header.z)
      and @input.buffered() == input[line_bytes..]
      and @bytes_to_skip == header.size
      and @bytes_to_skip - @excess_bytes == min(header.size, shape.width * shape.height)
  }

  // Any other waits for its last byte. Then it's damaged only if its checksum is wrong, and
  // otherwise its cells are the bytes that were sent.
  claim if is_right_size and input.size < end { result is none and @input.buffered() == input }
  claim if is_right_size and input.size >= end {
    @input.buffered() == input[end..]
      and if crc.crc32(0, input[line_bytes..end]) == header.checksum {
        result is some(:slice(_, cells)) and cells == input[line_bytes..end]
      } else {
        result == :damaged(header.z)
      }
  }

  claim if is_right_size { @bytes_to_skip == old @bytes_to_skip }
  claim @arriving == if result is none { some(header.z) } else { none }

  @arriving = none
  if header.size != shape.width * shape.height {
    @input.skip(line_bytes)
    @bytes_to_skip = header.size
    @excess_bytes = max(header.size - shape.width * shape.height, 0)
    return :damaged(header.z)
  }

  if @input.size() < line_bytes + header.size {
    @arriving = header.z
    return none
  }

  @input.skip(line_bytes)
  cells = @input.read(header.size)
  if crc.crc32(0, cells) == header.checksum { :slice(header.z, cells) } else { :damaged(header.z) }
}

fn first_line(bytes: [u8]) -> Str? {
  end = bytes.first_items(max_line_bytes).find('\n') else {
    if bytes.size >= max_line_bytes { fail Violation.bad_line }
    return none
  }

  bytes[..end].utf8() else fail Violation.bad_line
}

fn parse_greeting(line: Str) -> Shape? {
  ["CORE", width, height] = line.words().list() else return none
  Shape { width: try Side.of(try width.to_int()), height: try Side.of(try height.to_int()) }
}

fn number(word: Str) -> Size {
  value = word.to_int() else fail Violation.bad_line
  Size.of(value) else fail Violation.bad_line
}
