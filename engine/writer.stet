// Writes the template's own text, and escaped values, into whatever room there is.

part proofs/lines

import ./breaks { Breaks }
import ./escapes { Escape, breaks_out }
import ./landing as landings { Landing, Place }
import ./reader { Reader }

// Between HTML's tags, no other byte needs a look, so a vector search can pass over them. It's only
// tried after each block, since the short runs in dense markup go faster without it.
const ends_prose = ascii_set(`{<&`)
const block_size = 32

// `pending` is the part of an escape that didn't fit in the last buffer.
pub type Writer {
  pub readonly reader: Reader = Reader(),
  pub readonly pending: Escape = Escape {},
  pub readonly landing: Landing = Landing { place: :text },  // It's that of the latest value.
  pub readonly breaks: Breaks = Breaks(),  // They're those of the latest value that shows them.
}

pub fn Writer.new() -> Writer { Writer {} }

pub spec fn Writer.with_reader(self, reader: Reader) -> Writer { Writer { ..self, reader } }

pub spec fn Writer.with_breaks(self, so_far: Breaks) -> Writer { Writer { ..self, breaks: so_far } }

pub spec fn Writer.with_landing(self, landing: Landing) -> Writer { Writer { ..self, landing } }

pub spec fn Writer.at_boundary(self) -> Writer { @with_reader(@reader.at_edge(:boundary)) }

pub fn Writer.has_pending(self) -> Bool { @pending.size > 0 }

// Whether writing stopped at a byte that would have made a link unsafe.
pub fn Writer.met_unsafe_link(self) -> Bool { @reader.met_unsafe_link() }

// What copying does to the reader, and how many bytes it copies, if it looks at each of them.
pub spec data Copied { reader: Reader, size: Int }

spec fn Copied.preceded_by(self, size: Int) -> Copied { Copied { ..self, size: size + @size } }

pub spec fn plain_copy(reader: Reader, input: [u8]) -> Copied {
  claim 0 <= result.size <= input.size

  if input.size == 0 or input[0] == '{' { return Copied { reader, size: 0 } }
  next = reader.after(input[0])
  if next.met_unsafe_link() { return Copied { reader: next, size: 0 } }
  plain_copy(next, input[1..]).preceded_by(1)
}

proof fn copy_may_be_cut(reader: Reader, input: [u8], cut: Int) {
  require 0 <= cut <= input.size

  spec first = plain_copy(reader, input[..cut])
  claim plain_copy(reader, input)
    == if first.size < cut {
      first
    } else {
      plain_copy(first.reader, input[cut..]).preceded_by(cut)
    }

  if cut > 0 { copy_may_be_cut(reader.after(input[0]), input[1..], cut - 1) }
}

proof fn prose_may_be_skipped(start: Reader, input: [u8], size: Int) {
  require start.is_in_prose() and 0 <= size <= input.size
  require every at in 0..size { input[at] is not '{' | '<' | '&' }

  claim plain_copy(start, input) == plain_copy(start, input[size..]).preceded_by(size)

  if size > 0 {
    reader.prose_changes_nothing(start, input[0])
    prose_may_be_skipped(start, input[1..], size - 1)
  }
}

// Copies the template's text up to its next brace, and returns how many bytes it copied.
pub fn Writer.copy_text(edit self, input: [u8], edit output: [u8]) -> Size {
  spec whole = plain_copy(old @reader, input[..min(input.size, output.size)])

  claim whole == Copied { reader: @reader, size: result }
  claim output[..result] == input[..result]

  size = min(input.size, output.size)
  var copied: Size = 0
  while copied < size {
    invariant whole == plain_copy(@reader, input[copied..size]).preceded_by(copied)

    end = min(copied + block_size, size)
    proof copy_may_be_cut(@reader, input[copied..size], end - copied)
    copied += @copy_by_byte(input[copied..end], edit output[copied..end])
    if copied < end { break }

    if @reader.is_in_prose() {
      prose_size = copy_until(ends_prose, input[copied..size], edit output[copied..size])
      proof prose_may_be_skipped(@reader, input[copied..size], prose_size)
      copied += prose_size
    }
  }

  copied
}

// Follows each byte as it's copied, and stops at a brace or an unsafe link.
fn Writer.copy_by_byte(edit self, input: [u8], edit output: [u8]) -> Size {
  require output.size == input.size

  spec whole = plain_copy(old @reader, input)

  claim whole == Copied { reader: @reader, size: result }
  claim output[..result] == input[..result]

  for at, byte in input {
    invariant output[..at] == input[..at]
    invariant whole == plain_copy(@reader, input[at..]).preceded_by(at)

    if byte == '{' { return at }
    @reader.follow(byte)
    if @met_unsafe_link() { return at }
    output[at] = byte
  }

  input.size
}

inline fn copy_until(stops: AsciiSet, input: [u8], edit output: [u8]) -> Size {
  require output.size == input.size

  size = input.find_in_or_end(stops)
  output[..size].copy_from(input[..size])
  size
}

// Writes a brace that's only text.
pub fn Writer.write_brace(edit self, edit output: [u8]) {
  require not output.is_empty()

  output[0] = '{'
  @reader.follow('{')
}

pub fn Writer.begin_value(edit self, landing: Landing) {
  proved require @reader.landing() == landing

  claim not @met_unsafe_link()

  @landing = landing
  @reader = @reader.at_edge(:value_start)
}

pub fn Writer.begin_lines(edit self) {
  proved require @reader.takes_br()

  claim @reader.is_in_text()

  proof reader.a_value_begins_in_text(@reader)
  @landing = Landing { place: :text }
  @reader = @reader.at_edge(:value_start)
  @breaks = Breaks()
}

pub fn Writer.end_value(edit self) { @reader = @reader.at_edge(@landing.end()) }

// Notes that a section, a branch, a row or a fragment begins or ends.
pub fn Writer.pass_boundary(edit self) { @reader = @reader.at_edge(:boundary) }

// What escaping does to the reader, how many bytes it consumes and what it writes, given endless
// room.
pub spec data Escaped { reader: Reader, size: Int, output: List<u8> }

pub spec fn Escaped.preceded_by(self, size: Int, output: [u8]) -> Escaped {
  Escaped { ..self, size: size + @size, output: output + @output }
}

spec fn escaped_at(reader: Reader, place: Place, byte: u8) -> [u8] {
  if reader.is_undecided() and reader.is_in_reference() {
    escapes.ending_reference(place, byte).bytes()
  } else {
    escapes.for_place(place)[byte].bytes()
  }
}

pub spec fn plain_escape(reader: Reader, place: Place, input: [u8]) -> Escaped {
  claim 0 <= result.size <= input.size
  claim result.size == input.size or result.reader.met_unsafe_link()

  if input.size == 0 or reader.met_unsafe_link() { return Escaped { reader, size: 0, output: [] } }
  bytes = escaped_at(reader, place, input[0])
  next = if reader.is_undecided() { reader.after_all(bytes) } else { reader }
  if next.met_unsafe_link() { return Escaped { reader: next, size: 0, output: [] } }
  plain_escape(next, place, input[1..]).preceded_by(1, bytes)
}

proof fn escape_may_be_cut(reader: Reader, place: Place, first: [u8], second: [u8]) {
  spec begun = plain_escape(reader, place, first)
  claim plain_escape(reader, place, first + second)
    == plain_escape(begun.reader, place, second).preceded_by(begun.size, begun.output)

  if first.size > 0 {
    bytes = escaped_at(reader, place, first[0])
    next = if reader.is_undecided() { reader.after_all(bytes) } else { reader }
    escape_may_be_cut(next, place, first[1..], second)
  }
}

// What a piece of a value does, once its first byte has settled where it lands.
pub spec data Landed { escaped: Escaped, landing: Landing }

spec fn Landed.preceded_by(self, size: Int, output: [u8]) -> Landed {
  Landed { ..self, escaped: @escaped.preceded_by(size, output) }
}

pub spec fn plain_value(reader: Reader, landing: Landing, input: [u8]) -> Landed {
  escaped = plain_escape(reader, landing.place_for(input.first()), input)
  Landed { escaped, landing: landing.plain_after(input[..escaped.size]) }
}

pub proof fn value_may_be_cut(reader: Reader, landing: Landing, first: [u8], second: [u8]) {
  spec begun = plain_value(reader, landing, first)
  spec rest = plain_value(begun.escaped.reader, begun.landing, second)
  claim plain_value(reader, landing, first + second)
    == rest.preceded_by(begun.escaped.size, begun.escaped.output)

  escape_may_be_cut(reader, landing.place_for((first + second).first()), first, second)
  landings.a_landing_may_be_cut(landing, first[..begun.escaped.size], second[..rest.escaped.size])
}

// All that has yet to be done, if `input` is the rest of the value.
pub spec fn Writer.owed_value(self, input: [u8]) -> Landed {
  plain_value(@reader, @landing, input).preceded_by(0, @pending.bytes())
}

// The value may go on, and any of an escape that's left over is for the place where it has landed.
pub spec fn Writer.is_in_value(self) -> Bool {
  @pending.stays_in(@landing.place)
    and not @met_unsafe_link()
    and not (@landing.role is :path(_) and @has_pending())
}

// Escapes as much of a value as fits, and returns how many bytes it consumed and wrote.
pub fn Writer.write_value(edit self, input: [u8], edit output: [u8]) -> (Size, Size) {
  proved require @is_in_value()

  spec whole = (old self).owed_value(input)
  spec place = (old @landing).place_for(input.first())

  claim result.0 <= input.size and result.1 <= output.size
  claim whole == @owed_value(input[result.0..]).preceded_by(result.0, output[..result.1])
  claim if @met_unsafe_link() {
    not @has_pending()
  } else {
    @is_in_value() and (result.1 == output.size or (result.0 == input.size and not @has_pending()))
  }

  claim every at in 0..result.1 { not breaks_out(place, output[at]) }

  (consumed, written) = @escape(@landing.place_for(input.first()), input, edit output)
  spec later = input[consumed..][..@owed(place, input[consumed..]).size]
  proof landings.a_piece_may_be_searched(@landing, input[..consumed])
  proof landings.a_landing_may_be_cut(@landing, input[..consumed], later)
  @landing = @landing.after(input[..consumed])
  (consumed, written)
}

spec fn Writer.owed(self, place: Place, input: [u8]) -> Escaped {
  plain_escape(@reader, place, input).preceded_by(0, @pending.bytes())
}

// Does as `write_value` does, once the place is known.
fn Writer.escape(edit self, place: Place, input: [u8], edit output: [u8]) -> (Size, Size) {
  proved require @pending.stays_in(place) and not @met_unsafe_link()

  spec whole = (old self).owed(place, input)

  claim result.0 <= input.size and result.1 <= output.size
  claim whole == @owed(place, input[result.0..]).preceded_by(result.0, output[..result.1])
  claim if @met_unsafe_link() {
    not @has_pending()
  } else {
    result.1 == output.size or (result.0 == input.size and not @has_pending())
  }

  claim if result.0 == 0 and @has_pending() { (old self).has_pending() }
  claim @pending.stays_in(place)
  claim every at in 0..result.1 { not breaks_out(place, output[at]) }

  var consumed: Size = 0, written = @drain(edit output)

  // The reader only has to follow a value's start, at most to the end of a host.
  while @reader.is_undecided() and consumed < input.size and written < output.size {
    invariant @pending.stays_in(place) and written <= output.size
    invariant consumed <= input.size and (written == output.size or not @has_pending())
    invariant not @met_unsafe_link()
    invariant whole == @owed(place, input[consumed..]).preceded_by(consumed, output[..written])
    invariant every at in 0..written { not breaks_out(place, output[at]) }

    escape = @follow_escape(place, input[consumed])
    prove escape.stays_in(place)  // This makes the proof quick.
    if @met_unsafe_link() { return (consumed, written) }
    consumed += 1
    written = @put(escape, edit output, written)
  }

  table = escapes.for_place(place)
  while consumed < input.size and written < output.size {
    invariant @pending.stays_in(place) and written <= output.size
    invariant consumed <= input.size and (written == output.size or not @has_pending())
    invariant consumed == input.size or written == output.size or not @reader.is_undecided()
    invariant whole == @owed(place, input[consumed..]).preceded_by(consumed, output[..written])
    invariant every at in 0..written { not breaks_out(place, output[at]) }

    escape = table[input[consumed]]
    consumed += 1
    written = @put(escape, edit output, written)
  }

  (consumed, written)
}

// What showing a value's line breaks does, given endless room.
pub spec data Lined { reader: Reader, breaks: Breaks, output: List<u8> }

pub spec fn Lined.preceded_by(self, output: [u8]) -> Lined {
  Lined { ..self, output: output + @output }
}

spec fn after_escape(start: Reader, byte: u8) -> Reader {
  claim if start.is_in_text() { result.is_in_text() } by {
    reader.a_value_stays_in_text(start, escaped_at(start, :text, byte))
  }

  if start.is_undecided() { start.after_all(escaped_at(start, :text, byte)) } else { start }
}

pub spec fn plain_lines(reader: Reader, so_far: Breaks, input: [u8]) -> Lined {
  decreases (input.size, so_far.held)

  claim if reader.is_in_text() { result.reader.is_in_text() }

  byte = input.first() else return Lined { reader, breaks: so_far, output: [] }
  if byte is '\r' | '\n' {
    return plain_lines(reader, so_far.plain_after(byte), input[1..])
  }

  if so_far.held > 0 {
    return plain_lines(reader, so_far.less_one(), input).preceded_by("<br>")
  }

  plain_lines(after_escape(reader, byte), breaks.after_text, input[1..])
    .preceded_by(escaped_at(reader, :text, byte))
}

pub proof fn lines_may_be_cut(reader: Reader, so_far: Breaks, first: [u8], second: [u8]) {
  decreases (first.size, so_far.held)

  spec begun = plain_lines(reader, so_far, first)
  claim plain_lines(reader, so_far, first + second)
    == plain_lines(begun.reader, begun.breaks, second).preceded_by(begun.output)

  if first.first() is some(byte) {
    if byte is '\r' | '\n' {
      lines_may_be_cut(reader, so_far.plain_after(byte), first[1..], second)
    } else if so_far.held > 0 {
      lines_may_be_cut(reader, so_far.less_one(), first, second)
    } else {
      lines_may_be_cut(after_escape(reader, byte), breaks.after_text, first[1..], second)
    }
  }
}

pub spec fn Writer.owed_lines(self, input: [u8]) -> Lined {
  plain_lines(@reader, @breaks, input).preceded_by(@pending.bytes())
}

// Does as `write_value` does in text, but writes `<br>` for each line break inside the value. The
// reader needn't follow that tag, since text resumes after it.
//
// It's only `simd` so that it isn't inlined into `feed_value`, which would slow every other value.
pub simd fn Writer.write_lines(edit self, input: [u8], edit output: [u8]) -> (Size, Size) {
  proved require @reader.is_in_text()

  spec whole = (old self).owed_lines(input)

  claim result.0 <= input.size and result.1 <= output.size and @reader.is_in_text()
  claim whole == @owed_lines(input[result.0..]).preceded_by(output[..result.1])
  claim result.1 == output.size or (result.0 == input.size and not @has_pending())

  var consumed: Size = 0, written = @drain(edit output)
  while consumed < input.size and written < output.size {
    invariant @reader.is_in_text() and written <= output.size
    invariant consumed <= input.size and (written == output.size or not @has_pending())
    invariant whole == @owed_lines(input[consumed..]).preceded_by(output[..written])

    byte = input[consumed]
    if byte is '\r' | '\n' {
      @breaks = @breaks.after(byte)
      consumed += 1
    } else if @breaks.held > 0 {
      @breaks = @breaks.less_one()
      written = @put(escapes.line_break, edit output, written)
    } else {
      proof reader.a_value_stays_in_text(@reader, escaped_at(@reader, :text, byte))
      escape = if @reader.is_undecided() {
        @follow_escape(:text, byte)
      } else {
        escapes.for_place(:text)[byte]
      }

      @breaks = breaks.after_text
      consumed += 1
      written = @put(escape, edit output, written)
    }
  }

  (consumed, written)
}

// Returns the escape for a byte that may decide something, once the reader has followed it.
inline fn Writer.follow_escape(edit self, place: Place, byte: u8) -> Escape {
  proved require @reader.is_undecided()

  claim result.bytes() == escaped_at(old @reader, place, byte) and result.stays_in(place)
  claim @reader == (old @reader).after_all(result.bytes())

  escape = if @reader.is_in_reference() {
    escapes.ending_reference(place, byte)
  } else {
    escapes.for_place(place)[byte]
  }

  // Nearly every byte of a host stands for itself, and is faster to follow without a loop.
  if escape.size == 1 {
    @reader.follow(u8.wrap(escape.word))
  } else {
    @reader.follow_all(escape.word.le_bytes()[..escape.size])
  }

  escape
}

// Writes as much of an escape as fits, and returns where that ends.
inline fn Writer.put(edit self, escape: Escape, edit output: [u8], at: Size) -> Size {
  if at + 8 <= output.size {
    output.store_le64(at, escape.word)
    at + escape.size
  } else {
    @pending = escape
    at + @drain(edit output[at..])
  }
}

fn Writer.drain(edit self, edit output: [u8]) -> Size {
  claim result == min(Int(old @pending.size), output.size)
  claim output[..result] == (old @pending).bytes()[..result]
  claim @pending.bytes() == (old @pending).bytes()[result..]

  var written: Size = 0
  while @pending.size > 0 and written < output.size {
    output[written] = u8.wrap(@pending.word)
    @pending = Escape { word: @pending.word >> 8, size: @pending.size - 1 }
    written += 1
  }

  written
}
