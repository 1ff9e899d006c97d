// How each byte of a value is written.

import ./landing { Place }

const max_size = 7
const hex_digits = "0123456789ABCDEF"

// The few bytes that stand for one byte of a value. They're packed in a word, lowest first, so
// that a single store writes them all. The rest of the word is zero.
pub data Escape { word: u64 = 0, size: u8 = 0 }
  where size <= max_size and (word >> (8 * Int(size))) == 0

pub spec fn Escape.bytes(self) -> [u8] { @word.le_bytes()[..@size] }

pub type Escapes = [Escape; 256]

pub const line_break: Escape = pack("<br>")

const place_count = 5
const tables: [Escapes; place_count] = make_tables()

pub fn for_place(place: Place) -> read Escapes {
  claim every byte in 0..256 { result[byte].stays_in(place) } by {
    prove are_tables_safe
    each_stays_in_place(tables, place, byte)
  }

  tables[Int(place)]
}

// Returns an escape that can't join an unfinished character reference before it. An `=` counts,
// since in an attribute it stops `&copy` from being one.
pub fn ending_reference(place: Place, byte: u8) -> Escape {
  claim result.stays_in(place)

  may_join = byte.is_letter() or byte.is_digit() or byte is '#' | ';' | '='
  if not may_join { return for_place(place)[byte] }
  if place is :text | :attribute {
    pack(numeric_reference(byte))
  } else {
    pack(percent_encoded(byte))
  }
}

// The bytes that a value must never put in a place. This is for claims, and doesn't look at
// `escaped`.
pub table breaks_out(place: Place, byte: u8) -> Bool {
  _                           | '<' or '>'                               => true
  :attribute or :whole_link or :listed_image or :link_part | '"' or '\'' => true
  :whole_link or :listed_image or :link_part | 0..=' ' or '\\'           => true
  :listed_image or :link_part | ','                                      => true
  :link_part                  | ':' or '/' or '?' or '#' or '&' or '=' or '@' or ';' => true
  _                           | _                                        => false
}

pub fn Escape.stays_in(self, place: Place) -> Bool {
  every at in 0..Int(@size) { not breaks_out(place, @word.le_bytes()[at]) }
}

fn all_stay_in_place(all: [Escapes; place_count]) -> Bool {
  every index, place in Place.all {
    every byte in 0..256 { all[index][byte].stays_in(place) }
  }
}

// The build works this out, and the proof takes it from there.
const are_tables_safe: Bool = all_stay_in_place(tables)

proof fn each_stays_in_place(all: [Escapes; place_count], place: Place, byte: Int) {
  require all_stay_in_place(all) and 0 <= byte < 256

  claim all[Int(place)][byte].stays_in(place)
}

table escaped(place: Place, byte: u8) -> List<u8> {
  _                            | 'a'..='z' or 'A'..='Z' or '0'..='9' => [byte]
  _                            | '-' or '.' or '_' or '~'            => [byte]
  :link_part                   | _                                   => percent_encoded(byte).list()
  _                            | '&'                                 => "&amp;".bytes
  :whole_link                  | ','                                 => [byte]
  :whole_link or :listed_image | ':' or '/' or '?' or '#' or '[' or ']' or '@' or '%' => [byte]
  :whole_link or :listed_image | '!' or '$' or '(' or ')' or '*' or '+' or ';' or '=' => [byte]
  :whole_link or :listed_image | _                                   => percent_encoded(byte).list()
  _                            | '<'                                 => "&lt;".bytes
  _                            | '>'                                 => "&gt;".bytes
  :attribute                   | '"'                                 => "&quot;".bytes
  :attribute                   | '\''                                => "&#39;".bytes
  _                            | _                                   => [byte]
}

fn percent_encoded(byte: u8) -> [u8; 3] { ['%', hex_digits[byte / 16], hex_digits[byte % 16]] }

fn numeric_reference(byte: u8) -> [u8; 6] {
  ['&', '#', 'x', hex_digits[byte / 16], hex_digits[byte % 16], ';']
}

fn make_tables() -> [Escapes; place_count] {
  var made = [[Escape {}; 256]; place_count]
  for place in Place.all {
    for byte in 0..256 { made[Int(place)][byte] = pack(escaped(place, u8(byte))) }
  }

  made
}

fn pack(bytes: [u8]) -> Escape {
  require bytes.size <= max_size

  Escape { word: bytes.load_le64_padded(), size: u8(bytes.size) }
}
