// Fills `{{+name}}` with values of 10 MB, whole and a byte at a time.

import filler { Filler }

fn filled(value: [u8], piece_size: Size, buffer_size: Size) -> List<u8> {
  var filler = Filler(), buffer = List.filled(buffer_size, u8(0)), page = List<u8>(), rest = value
  _ = filler.feed(`{{+a}}`, edit buffer, is_last: true)
  while filler.needs_value() {
    piece = rest.first_items(piece_size)
    step = filler.feed_value(piece, edit buffer, is_last: piece.size == rest.size)
    page.extend(buffer[..step.written])
    rest = rest[step.consumed..]
  }

  page
}

fn check(title: Str, value: Str, page: Str) {
  for piece_size in [1, 1 << 26] {
    for buffer_size in [1, 1 << 26] {
      if filled(value, piece_size, buffer_size) != page.bytes {
        panic("{title} is wrong, in pieces of {piece_size} and buffers of {buffer_size}")
      }
    }
  }
}

fn main() {
  line = "x".repeat(10_000_000)
  run = "\r\n\n\r".repeat(2_500_000)
  check("one long line", line, line)
  check("many lines", "a&b\r\n".repeat(2_000_000) + "c", "a&amp;b<br>".repeat(2_000_000) + "c")
  check("a long run of line breaks", "a{run}b", "a" + "<br>".repeat(7_500_000) + "b")
  check("long runs around a value", "{run}a{run}", "a")
}
