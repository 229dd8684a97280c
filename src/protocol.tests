// Decodes a stream that arrives in pieces of the given size.
fn decode(stream: [u8], piece_size: Size = 1000) -> List<Message> {
  var decoder = Decoder.new(), messages = List<Message>()
  for piece in stream.chunks(piece_size) {
    decoder.push(piece)
    while decoder.next(Shape { width: 3, height: 3 }) is some(message) { messages.push(message) }
  }

  messages
}

fn greeting_of(stream: [u8]) -> Shape? {
  var decoder = Decoder.new()
  decoder.push(stream)
  decoder.greeting()
}

// The standard check value of CRC-32, which is that of "123456789".
const check = 3421780262

test "the greeting gives the size of the slices" {
  expect greeting_of("CORE 65535 1\n") == Shape { width: 65_535, height: 1 }
  expect greeting_of("CORE 4 3") is none
  wrong = each("CORE 0 3\n", "CORE 4 65536\n", "CORE 4\n", "END 0\n")
  expect greeting_of(wrong) fails :bad_greeting
}

test "the messages are the same however the bytes are divided" {
  stream = "SLICE 0 9 {check}\n123456789SLICE 1 2 0\n\n\nPAUSED 2\nEND 2\r\n"
  expect decode(stream, each(1..=60))
    == [:slice(0, "123456789".bytes), :damaged(1), :rest_of_slice, :paused(2), :end(2)]
}

test "a slice is partial from the end of its header until its last byte" {
  (header, cells, partial) = each(
    ("SLICE 4 9 0\n", "123456789", PartialSlice.right_size(4)),
    ("SLICE 4 2 0\n", "12", :wrong_size),
  )

  var decoder = Decoder.new()
  for index, byte in "{header}{cells}END 5\n".bytes {
    decoder.push([byte])
    while decoder.next(Shape { width: 3, height: 3 }) is not none {}
    is_partial = header.size <= index + 1 < header.size + cells.size
    expect decoder.partial_slice() == if is_partial { some(partial) } else { none }
  }
}

test "a slice is overrunning once a piece of it has no byte within the right size" {
  piece_size = each(1..=12)
  var decoder = Decoder.new()
  for size in [30, 8, 10, 11] {
    decoder.push("SLICE 4 {size} 0\n")
    while decoder.next(Shape { width: 3, height: 3 }) is not none {}
    expect decoder.partial_slice() == :wrong_size

    for start in 0..size by piece_size {
      decoder.push("#".repeat(min(piece_size, size - start)))
      if start + piece_size >= size {
        expect decoder.next(Shape { width: 3, height: 3 }) == :rest_of_slice
      } else {
        expect decoder.next(Shape { width: 3, height: 3 }) is none
        expect decoder.partial_slice() == if start < 9 { :wrong_size } else { :overrunning }
      }
    }
  }
}

test "a slice with any byte changed is damaged" (change: u8) {
  var cells = copy "123456789".bytes
  cells[each(0..9)] ^= change
  expected: Message = if change == 0 { :slice(4, cells) } else { :damaged(4) }
  expect decode(concat(["SLICE 4 9 {check}\n", cells])) == [expected]
}

test "a slice of the wrong size is damaged, whatever its checksum" {
  cells = each("", "12345678", "1234567890")
  stream = "SLICE 0 {cells.size} {crc.crc32(0, cells)}\n{cells}END 1\n"
  rest: List<Message> = if cells == "" { [] } else { [:rest_of_slice] }
  expect decode(stream) == [Message.damaged(0)] + rest + [Message.end(1)]
}

test "a line that isn't a message breaks the protocol" {
  wrong = each("HELLO\n", "\n", "END\n", "END -1\n", "END 99999999999999999999\n", "SLICE 0 x 0\n")
  expect decode(wrong) fails :bad_line
}

test "a line that never ends isn't kept" { expect decode("END 1".repeat(20), 7) fails :bad_line }
