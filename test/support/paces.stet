// A caller for the scripts to share. Unlike the one in tests/, it records no questions and reuses
// its buffer, so that it can fill pages of many megabytes.

import filler { Filler }

// The placeholders take `values` in turn, and each list has `item_count` items.
pub data Case { template: Text, values: List<Text> = [], item_count: Int = 0, page: Text }

// Fills the template both whole and a byte at a time, and panics unless that gives the page.
pub fn check(title: Str, case: Case) {
  for piece_size in [1, 1 << 26] {
    for buffer_size in [1, 1 << 26] {
      var caller = Caller { piece_size, buffer: List.filled(buffer_size, u8(0)) }
      caller.fill(case)
      if caller.page != case.page.bytes {
        panic("{title} is wrong, in pieces of {piece_size} and buffers of {buffer_size}")
      }
    }
  }
}

type Caller { filler: Filler = Filler(), piece_size: Size, buffer: List<u8>, page: List<u8> = [] }

fn Caller.fill(edit self, case: Case) {
  var rest = case.template.bytes, value_count = 0
  loop {
    piece = rest.first_items(@piece_size)
    step = @filler.feed(piece, edit @buffer, is_last: piece.size == rest.size)
    @page.extend(@buffer[..step.written])
    rest = rest[step.consumed..]
    match step.pause {
      :needs_input | :needs_room => {}
      :needs_value => {
        @fill_value(case.values[value_count])
        value_count += 1
      }
      :needs_item => {
        list = @filler.lists().last() else panic("the list that's asked about isn't open")
        @filler.answer_item(list.item <= case.item_count)
      }
      :needs_rewind(offset) => rest = case.template.bytes[offset..]
      :needs_condition | :needs_fragment => panic("no case has a condition or a fragment")
      :ended => return
      :refused(refusal) => fail refusal
    }
  }
}

fn Caller.fill_value(edit self, value: [u8]) {
  var rest = value
  while @filler.needs_value() {
    piece = rest.first_items(@piece_size)
    step = @filler.feed_value(piece, edit @buffer, is_last: piece.size == rest.size)
    @page.extend(@buffer[..step.written])
    rest = rest[step.consumed..]
  }
}
