// Returns the events that these bytes add.
fn Decoder.events_after(edit self, bytes: [u8]) -> List<Event> {
  var events = List<Event>()
  @push(bytes)
  while @next(Shape { width: 3, height: 3 }) is some(event) { events.push(event) }
  events
}

// Returns the messages in a stream that arrives in pieces of the given size.
fn decode(stream: [u8], piece_size: Size = 1000) -> List<Message> {
  var decoder = Decoder.new(), messages = List<Message>()
  for piece in stream.chunks(piece_size) {
    for event in decoder.events_after(piece) {
      if event is :message(message) { messages.push(message) }
    }
  }

  messages
}

fn greeting_of(stream: [u8]) -> Shape? {
  var decoder = Decoder.new()
  decoder.push(stream)
  decoder.greeting()
}

// The standard check value of CRC-32, which is that of "123456789".
const check = 3421780262

test "the greeting gives the size of the slices" {
  expect greeting_of("CORE 65535 1\n") == Shape { width: 65_535, height: 1 }
  expect greeting_of("CORE 4 3") is none
  wrong = each("CORE 0 3\n", "CORE 4 65536\n", "CORE 4\n", "END 0\n")
  expect greeting_of(wrong) fails :bad_greeting
}

test "the messages are the same however the bytes are divided" {
  stream = "SLICE 0 9 {check}\n123456789SLICE 1 2 0\n\n\nPAUSED 2\nEND 2\r\n"
  expect decode(stream, each(1..=60))
    == [:slice(0, "123456789".bytes), :damaged(1), :paused(2), :end(2)]
}

test "a slice arrives from the end of its header until its last byte" {
  (header, cells, is_judged_early) =
    each(("SLICE 4 9 0\n", "123456789", false), ("SLICE 4 2 0\n", "12", true))

  var decoder = Decoder.new()
  for byte in header.trim_end().bytes { expect decoder.events_after([byte]) == [] }

  verdict: List<Event> = [:message(:damaged(4))]
  expect decoder.events_after("\n")
    == [Event.arrival(:header(4))] + if is_judged_early { verdict } else { [] }
  for byte in cells.bytes[..cells.size - 1] {
    expect decoder.events_after([byte]) == [:arrival(:cells)]
    expect decoder.events_after([]) == []
  }

  expect decoder.events_after(cells.last_bytes(1))
    == (if is_judged_early { [] } else { verdict }) + [Event.arrival(:last_byte)]
  for byte in "END 5".bytes { expect decoder.events_after([byte]) == [] }
  expect decoder.events_after("\n") == [:message(:end(5))]
}

test "a piece of a slice isn't told of if it has no byte within the right size, nor the last" {
  piece_size = each(1..=12)
  var decoder = Decoder.new()
  for size in [30, 8, 10, 11] {
    expect decoder.events_after("SLICE 4 {size} 0\n")
      == [:arrival(:header(4)), :message(:damaged(4))]

    for start in 0..size by piece_size {
      expected: List<Event> = if start + piece_size >= size {
        [:arrival(:last_byte)]
      } else if start < 9 {
        [:arrival(:cells)]
      } else {
        []
      }

      expect decoder.events_after("#".repeat(min(piece_size, size - start))) == expected
    }
  }
}

test "a slice with any byte changed is damaged" (change: u8) {
  var cells = copy "123456789".bytes
  cells[each(0..9)] ^= change
  expected: Message = if change == 0 { :slice(4, cells) } else { :damaged(4) }
  expect decode(concat(["SLICE 4 9 {check}\n", cells])) == [expected]
}

test "a slice of the wrong size is damaged, whatever its checksum" {
  cells = each("", "12345678", "1234567890")
  stream = "SLICE 0 {cells.size} {crc.crc32(0, cells)}\n{cells}END 1\n"
  var decoder = Decoder.new()
  expect decoder.events_after(stream)
    == [:arrival(:header(0)), :message(:damaged(0)), :arrival(:last_byte), :message(:end(1))]
}

test "a line that isn't a message breaks the protocol" {
  wrong = each("HELLO\n", "\n", "END\n", "END -1\n", "END 99999999999999999999\n", "SLICE 0 x 0\n")
  expect decode(wrong) fails :bad_line
}

test "a line that never ends isn't kept" { expect decode("END 1".repeat(20), 7) fails :bad_line }
