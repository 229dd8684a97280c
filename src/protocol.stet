// The messages between the scanner and the worker, which README.md describes.
import crc
import streams

// This includes the newline, and is more than any message needs.
const max_line_bytes = 80

pub type Side = Int where 1 <= it <= 65_535

pub data Shape { width: Side, height: Side }

pub type Message =
  | slice(z: Size, cells: List<u8>)
  | damaged(z: Size)     // A sending of this slice has the wrong size or checksum.
  | paused(count: Size)  // It has scanned this many slices, and may scan no more for now.
  | end(count: Size)     // The core has this many slices.

// How far a slice has come, whether it's good or damaged.
pub type Arrival =
  | header(z: Size)
  | cells  // More bytes have come, though not the last, and some are within the right size.
  | last_byte

// Every slice gives a :header, any number of :cells and a :last_byte. Among those is its one
// message, which comes as soon as the slice can be judged.
pub type Event = message(Message) | arrival(Arrival)

// Lets the scanner scan up to slice `z`, but not that one.
pub fn pause_at(z: Int) -> Text { "PAUSE-AT {z}\n" }

pub fn resend(z: Int) -> Text { "RESEND {z}\n" }

// The ways that a scanner can break the protocol. Nothing that it says afterward can be trusted.
pub table Violation | message: LogLine {
  bad_greeting      | "didn't begin with CORE, a width and a height"
  bad_line          | "sent a line that isn't a message"
  ignored_pause     | "scanned past where it was told to pause"
  wrong_end         | "scanned past the end that it gave"
}

// Turns the scanner's bytes into events. Its messages are the same however the bytes are divided.
pub type Decoder { input: streams.Buffer, state: State = :at_line }

// `received` is how many of the slice's cells have been seen.
type State =
  | at_line
  | unjudged(header: Header, received: Size)  // Those cells are still in the input.
  | judged(header: Header, received: Size)    // They've gone, and any more are thrown away.

data Header { z: Size, size: Size, checksum: Size }

pub fn Decoder.new() -> Decoder { Decoder { input: streams.Buffer.new() } }

pub fn Decoder.push(edit self, bytes: [u8]) { @input.push(bytes) }

// Like `push`, but lets a read append its bytes directly.
pub fn Decoder.push_with<T: Owned>(edit self, append: fn(edit List<u8>) -> T) -> T {
  @input.push_with(append)
}

// Reads the scanner's first line, or returns none if that hasn't all arrived.
pub fn Decoder.greeting(edit self) -> Shape? {
  line = try first_line(@input.buffered())
  shape = parse_greeting(line) else fail Violation.bad_greeting
  @input.skip(line.size + 1)
  shape
}

// Returns the next event, or none if the bytes so far give no more.
pub fn Decoder.next(edit self, shape: Shape) -> Event? {
  match @state {
    :at_line => @read_line()
    :unjudged(header, received) => @judge_slice(header, received, shape)
    :judged(header, received) => @finish_slice(header, received, shape)
  }
}

fn Decoder.read_line(edit self) -> Event? {
  // The slice that's said to be arriving is the one that will be judged.
  claim if succeeds and result is some(:arrival(:header(z))) {
    @state is :unjudged(header, 0) and header.z == z
  }

  line = try first_line(@input.buffered())
  line_bytes = line.size + 1
  event: Event = match line.words().list() {
    ["SLICE", z, size, checksum] => {
      header = Header { z: number(z), size: number(size), checksum: number(checksum) }
      @state = :unjudged(header, 0)
      :arrival(:header(header.z))
    }
    ["PAUSED", count] => :message(:paused(number(count)))
    ["END", count] => :message(:end(number(count)))
    else => fail Violation.bad_line
  }

  @input.skip(line_bytes)
  event
}

fn Decoder.judge_slice(edit self, header: Header, received: Size, shape: Shape) -> Event? {
  claim if result is some(:message(:slice(z, cells))) {
    z == header.z
      and cells.size == shape.width * shape.height
      and crc.crc32(0, cells) == header.checksum
  }

  spec input = old @input.buffered()
  spec is_right_size = header.size == shape.width * shape.height

  // A slice of the wrong size is damaged at once, so its cells are never held.
  claim if not is_right_size {
    result == :message(:damaged(header.z))
      and @input.buffered() == input
      and @state == :judged(header, 0)
  }

  // Any other waits for its last byte.
  claim if is_right_size and input.size < header.size {
    @input.buffered() == input
      and @state == :unjudged(header, input.size)
      and if input.size > received { result == :arrival(:cells) } else { result is none }
  }

  // Then it's damaged only if its checksum is wrong, and otherwise its cells are the bytes that
  // were sent.
  claim if is_right_size and input.size >= header.size {
    @input.buffered() == input[header.size..]
      and @state == :judged(header, header.size)
      and if crc.crc32(0, input[..header.size]) == header.checksum {
        result is some(:message(:slice(_, cells))) and cells == input[..header.size]
      } else {
        result == :message(:damaged(header.z))
      }
  }

  if header.size != shape.width * shape.height {
    @state = :judged(header, 0)
    return :message(:damaged(header.z))
  }

  if @input.size() < header.size {
    @state = :unjudged(header, @input.size())
    return if @input.size() > received { :arrival(:cells) } else { none }
  }

  @state = :judged(header, header.size)
  cells = @input.read(header.size)
  is_good = crc.crc32(0, cells) == header.checksum
  :message(if is_good { :slice(header.z, cells) } else { :damaged(header.z) })
}

// Throws away whatever is left of a slice that has been judged.
fn Decoder.finish_slice(edit self, header: Header, received: Size, shape: Shape) -> Event? {
  require received <= header.size

  spec input = old @input.buffered()
  claim if received + input.size >= header.size {
    result == :arrival(:last_byte)
      and @input.buffered() == input[header.size - received..]
      and @state == :at_line
  }

  // Bytes beyond the right size aren't told of, or an absurd size would make any babble progress.
  claim if received + input.size < header.size {
    @input.is_empty()
      and (@state is :judged(same, total) and same == header and total == received + input.size)
      and if input.size > 0 and received < shape.width * shape.height {
        result == :arrival(:cells)
      } else {
        result is none
      }
  }

  count = min(header.size - received, @input.size())
  @input.skip(count)
  if received + count == header.size {
    @state = :at_line
    return :arrival(:last_byte)
  }

  @state = :judged(header, received + count)
  if count > 0 and received < shape.width * shape.height { :arrival(:cells) } else { none }
}

fn first_line(bytes: [u8]) -> Str? {
  end = bytes.first_items(max_line_bytes).find('\n') else {
    if bytes.size >= max_line_bytes { fail Violation.bad_line }
    return none
  }

  bytes[..end].utf8() else fail Violation.bad_line
}

fn parse_greeting(line: Str) -> Shape? {
  ["CORE", width, height] = line.words().list() else return none
  Shape { width: try Side.of(try width.to_int()), height: try Side.of(try height.to_int()) }
}

fn number(word: Str) -> Size {
  value = word.to_int() else fail Violation.bad_line
  Size.of(value) else fail Violation.bad_line
}
