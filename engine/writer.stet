// Writes the template's own text, and escaped values, into whatever room there is.

import ./context { Context }
import ./escapes { Escape }
import ./markup { Place }

// `pending` is the part of an escape that didn't fit in the last buffer.
pub type Writer { context: Context = context.text, pending: Escape = Escape {} }

pub fn Writer.new() -> Writer { Writer {} }

// Where a value would land now, if anywhere.
pub fn Writer.place(self) -> Place? { context.place(@context) }

pub fn Writer.has_pending(self) -> Bool { @pending.size > 0 }

// Copies the template's text up to its next brace, and returns how many bytes it copied.
pub fn Writer.copy_text(edit self, input: [u8], edit output: [u8]) -> Size {
  size = input.first_items(output.size).find_or_end('{')
  output[..size].copy_from(input[..size])
  for byte in input[..size] { @context = context.after(@context, byte) }
  size
}

// Writes a brace that's only text.
pub fn Writer.write_brace(edit self, edit output: [u8]) {
  require not output.is_empty()

  output[0] = '{'
  @context = context.after(@context, '{')
}

// Escapes as much of a value as fits, and returns how many bytes it consumed and wrote.
pub fn Writer.write_value(edit self, place: Place, input: [u8], edit output: [u8]) -> (Size, Size) {
  table = escapes.for_place(place)
  var consumed: Size = 0, written = @drain(edit output)

  // While there's room for a whole word, an escape takes one store and no branch.
  while consumed < input.size and written + 8 <= output.size {
    escape = table[input[consumed]]
    output.store_le64(written, escape.word)
    consumed += 1
    written += escape.size
  }

  while consumed < input.size and written < output.size {
    @pending = table[input[consumed]]
    consumed += 1
    written += @drain(edit output[written..])
  }

  (consumed, written)
}

fn Writer.drain(edit self, edit output: [u8]) -> Size {
  var written: Size = 0
  while @pending.size > 0 and written < output.size {
    output[written] = u8.wrap(@pending.word)
    @pending = Escape { word: @pending.word >> 8, size: @pending.size - 1 }
    written += 1
  }

  written
}
