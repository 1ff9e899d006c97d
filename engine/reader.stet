// Reads the output in each way that a browser could.
//
// Whether a browser takes the content of a textarea or a script for markup or for text depends on
// the tree that it's building. So both readings are followed. If they could end the element in
// different places, the reader is lost, and no value may follow.

import ./context { Context }
import ./elements { Elements }
import ./landing { Landing, Place }
import ./link { Edge }
import ./markup { Landmark }

pub type Reader {
  as_markup: Context = context.text,
  as_text: Context = context.raw_text,  // It only moves where the markup may be text.
  elements: Elements = Elements(),
}

const lost = Reader { as_markup: context.lost }

pub fn Reader.new() -> Reader { Reader {} }

// Whether the last byte would make a link unsafe, and so mustn't be written.
pub fn Reader.met_unsafe_link(self) -> Bool { @as_markup == context.unsafe_link }

// Whether this byte would, if it came next.
pub fn Reader.forbids(self, byte: u8) -> Bool {
  context.after(@as_markup, byte) == context.unsafe_link
}

// Here no byte but `<` or `&` changes anything.
pub fn Reader.is_in_prose(self) -> Bool {
  @as_markup == context.text and @as_text == context.raw_text
}

// Only here can the bytes of an escaped value change anything.
pub fn Reader.is_undecided(self) -> Bool { context.is_undecided(@as_markup) }

// Whether the next byte could join an `&` before it in a character reference.
pub fn Reader.is_in_reference(self) -> Bool { context.is_in_reference(@as_markup) }

// Returns none where no escape would make a value safe, as where it could finish an end tag, and
// where a reader would see the escapes.
pub fn Reader.landing(self) -> Landing? {
  found = try context.landing(@as_markup)
  if @as_text == context.raw_text and not @elements.verbatim.shows_escapes(found.place) {
    found
  } else {
    none
  }
}

pub fn Reader.place(self) -> Place? { @landing()?.place }

// Whether a `<br>` would serve as a line break here.
pub fn Reader.takes_br(self) -> Bool { @place() == :text and @elements.flow.takes_br() }

pub fn Reader.at_edge(self, edge: Edge) -> Reader {
  claim if edge is :value_start and @place() is not none { not result.met_unsafe_link() } by {
    context.a_placeholder_is_safe(@as_markup)
  }

  Reader { ..self, as_markup: context.at_edge(@as_markup, edge) }
}

pub inline fn Reader.follow(edit self, byte: u8) {
  next = context.after(@as_markup, byte)
  may_be_in_tag_name =
    @elements.nesting.may_be_text() and (byte == '<' or @as_text != context.raw_text)
  if may_be_in_tag_name or context.has_landmark(next) {
    @follow_with_care(byte, next)
  } else {
    @as_markup = next
  }
}

pub fn Reader.follow_all(edit self, bytes: [u8]) {
  claim self == (old self).after_all(bytes)

  for byte in bytes { @follow(byte) }
}

// This is for claims, which can't call a function that edits its argument.
pub fn Reader.after(self, byte: u8) -> Reader {
  claim never panics

  var next = self
  next.follow(byte)
  next
}

pub spec fn Reader.after_all(self, bytes: [u8]) -> Reader {
  if bytes.size == 0 {
    self
  } else {
    @after_all(bytes[..bytes.size - 1]).after(bytes[bytes.size - 1])
  }
}

pub proof fn prose_changes_nothing(reader: Reader, byte: u8) {
  require reader.is_in_prose() and byte is not '<' | '&'

  claim reader.after(byte) == reader

  context.only_markup_ends_text(byte)
}

pub spec fn Reader.is_in_text(self) -> Bool { @place() == :text and not @met_unsafe_link() }

pub proof fn a_value_begins_in_text(reader: Reader) {
  require reader.place() == :text

  claim reader.at_edge(:value_start).is_in_text()

  context.only_an_angle_leaves_text(reader.as_markup, ' ')
}

pub proof fn a_value_stays_in_text(reader: Reader, bytes: [u8]) {
  require reader.is_in_text() and every at in 0..bytes.size { bytes[at] != '<' }

  claim reader.after_all(bytes).is_in_text()

  if bytes.last() is some(byte) {
    before = reader.after_all(bytes[..bytes.size - 1])
    a_value_stays_in_text(reader, bytes[..bytes.size - 1])
    context.only_an_angle_leaves_text(before.as_markup, byte)
  }
}

fn Reader.follow_with_care(edit self, byte: u8, next: Context) {
  if @as_markup == context.tag_open and byte.is_letter() { @elements.begin_tag() }
  if next == context.tag_open { @elements.pass_angle() }
  @as_markup = next
  if @elements.nesting.may_be_text() { @read_as_text(byte) }
  if context.landmark(@as_markup) is some(landmark) { @pass(landmark) }
}

fn Reader.read_as_text(edit self, byte: u8) {
  @as_text = context.after(@as_text, byte)
  some(:closes(container)) = context.landmark(@as_text) else return
  if @elements.nesting.may_end_text(container) and @as_text != @as_markup { self = lost }
  @as_text = context.raw_text
}

fn Reader.pass(edit self, landmark: Landmark) {
  match landmark {
    :opens(container) => @elements.open(container)
    :self_closes(container, is_bare) => @elements.self_close(container, is_bare)
    :closes(container) => @elements.close(container)
    :script_begins => if @elements.nesting.script_may_be_markup() {
      @as_markup = context.doubtful_script
    }
    :style_begins => if @elements.nesting.style_may_be_markup() {
      @as_markup = context.doubtful_style
    }
  }
}
