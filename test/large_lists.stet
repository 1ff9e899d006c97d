// Fills the longest list and the longest row that we promise to, whole and a byte at a time.

import filler { Filler }

// `size` is that of each piece, and of the buffer.
fn filled(template: [u8], item_count: Int, size: Size) -> List<u8> {
  var filler = Filler(), buffer = List.filled(size, u8(0)), page = List<u8>(), rest = template
  loop {
    piece = rest.first_items(size)
    step = filler.feed(piece, edit buffer, is_last: piece.size == rest.size)
    page.extend(buffer[..step.written])
    rest = rest[step.consumed..]
    match step.pause {
      :needs_input | :needs_room => {}
      :needs_item => {
        list = filler.lists().last() else panic("the list that's asked about isn't open")
        filler.answer_item(list.item <= item_count)
      }
      :needs_rewind(offset) => rest = template[offset..]
      :needs_value | :needs_condition | :needs_fragment => panic("the template only has a list")
      :ended => return page
      :refused(refusal) => fail refusal
    }
  }
}

fn check(title: Str, row: Str, item_count: Int) {
  for size in [1, 1 << 24] {
    page = filled(`{{*a}}` + row + `{{/}}`, item_count, size)
    if page != row.repeat(item_count).bytes { panic("{title} is wrong, in pieces of {size}") }
  }
}

fn main() {
  check("a million items", "x", 1_000_000)
  check("a row of 10 MB", "<p>dish</p>\n0123".repeat(625_000), 3)
}
