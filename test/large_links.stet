// Fills `{{base}}{{path}}` with values of 10 MB, whole and a byte at a time.

import filler { Filler }

const opening = `<a href="`

fn filled(values: [Str], piece_size: Size, buffer_size: Size) -> List<u8> {
  var filler = Filler(), buffer = List.filled(buffer_size, u8(0)), link = List<u8>()
  var scratch = [u8(0); 16]
  _ = filler.feed(opening, edit scratch, is_last: false)
  for value in values {
    _ = filler.feed(`{{a}}`, edit scratch, is_last: false)
    var rest = value.bytes
    while filler.needs_value() {
      piece = rest.first_items(piece_size)
      step = filler.feed_value(piece, edit buffer, is_last: piece.size == rest.size)
      link.extend(buffer[..step.written])
      rest = rest[step.consumed..]
    }
  }

  link
}

fn check(title: Str, base: Str, path: Str, written_path: Str) {
  for piece_size in [1, 1 << 26] {
    for buffer_size in [1, 1 << 26] {
      if filled([base, path], piece_size, buffer_size) != concat([base, written_path]) {
        panic("{title} is wrong, in pieces of {piece_size} and buffers of {buffer_size}")
      }
    }
  }
}

fn main() {
  name = "x".repeat(10_000_000)
  check("a base with a late slash", "{name}/a", "/b", "/b")
  check("a base with an early query", "/a?{name}", "/b", "%2Fb")
  check("a long path", "", "/{name}/b", "/{name}/b")
}
