// How each byte of a value is written.

import arrays
import ./markup { Place }

const max_size = 7

// The few bytes that stand for one byte of a value. They're packed in a word, lowest first, so
// that a single store writes them all.
pub data Escape { word: u64 = 0, size: u8 = 0 } where size <= max_size

pub type Escapes = [Escape; 256]

const tables: [Escapes; 2] = arrays.filled_by(place => make_table(Place.all[place]))

pub fn for_place(place: Place) -> read Escapes { tables[Int(place)] }

table escaped(place: Place, byte: u8) -> List<u8> {
  _          | '&'  => "&amp;".bytes
  _          | '<'  => "&lt;".bytes
  _          | '>'  => "&gt;".bytes
  :attribute | '"'  => "&quot;".bytes
  :attribute | '\'' => "&#39;".bytes
  _          | _    => [byte]
}

fn make_table(place: Place) -> Escapes { arrays.filled_by(byte => pack(escaped(place, u8(byte)))) }

fn pack(bytes: [u8]) -> Escape {
  Escape { word: bytes.load_le64_padded(), size: u8(bytes.size) }
}
