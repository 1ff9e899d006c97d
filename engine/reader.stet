// Reads the output in each way that a browser could.
//
// Whether a browser takes the content of a title or a textarea for markup or for text depends on
// the tree that it's building. So both readings are followed. If they'd end the element in
// different places, the reader is lost, and no value may follow.

import ./context { Context }
import ./markup { Container, Landmark, Place }

pub type Reader {
  as_markup: Context = context.text,
  as_text: Context = context.raw_text,  // It only moves while a container is open.
  open_containers: u16 = 0,             // Each has a bit.
}

pub fn Reader.new() -> Reader { Reader {} }

// Whether the last byte would make a link unsafe, and so mustn't be written.
pub fn Reader.met_unsafe_link(self) -> Bool { @as_markup == context.unsafe_link }

// Here no byte but `<` changes anything.
pub fn Reader.is_in_prose(self) -> Bool {
  @as_markup == context.text and @as_text == context.raw_text
}

// Only here can the bytes of an escaped value change anything.
pub fn Reader.is_in_scheme(self) -> Bool { context.is_in_scheme(@as_markup) }

// Returns none where no escape would make a value safe, as where it could finish an end tag.
pub fn Reader.place(self) -> Place? {
  if @as_text == context.raw_text { context.place(@as_markup) } else { none }
}

pub fn Reader.at_placeholder(self) -> Reader {
  Reader { ..self, as_markup: context.at_placeholder(@as_markup) }
}

pub inline fn Reader.after(self, byte: u8) -> Reader {
  next = Reader { ..self, as_markup: context.after(@as_markup, byte) }
  if @open_containers == 0 and not context.has_landmark(next.as_markup) { return next }
  next.reconciled(byte)
}

// Brings the other fields up to `as_markup`, which has read the byte already.
fn Reader.reconciled(self, byte: u8) -> Reader {
  if @met_unsafe_link() { return self }

  var next = self
  if @open_containers != 0 { next.read_as_text(byte) }
  if context.landmark(next.as_markup) is some(landmark) { next.pass(landmark) }
  next
}

fn Reader.read_as_text(edit self, byte: u8) {
  @as_text = context.after(@as_text, byte)
  some(:closes(container)) = context.landmark(@as_text) else return
  if @is_open(container) and @as_text != @as_markup { self = lost }
  @as_text = context.raw_text
}

fn Reader.pass(edit self, landmark: Landmark) {
  match landmark {
    :opens(container) => @open_containers |= bit_of(container)
    :closes(container) => @open_containers &= ~bit_of(container)
  }
}

const lost = Reader { as_markup: context.lost }

fn Reader.is_open(self, container: Container) -> Bool {
  (@open_containers & bit_of(container)) != 0
}

fn bit_of(container: Container) -> u16 { u16(1) << Int(container) }
