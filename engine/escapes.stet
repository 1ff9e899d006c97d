// How each byte of a value is written.

import arrays

const max_size = 7

// The few bytes that stand for one byte of a value. They're packed in a word, lowest first, so
// that a single store writes them all.
pub data Escape { word: u64 = 0, size: u8 = 0 } where size <= max_size

pub type Escapes = [Escape; 256]

pub const for_text: Escapes = arrays.filled_by(byte => pack(in_text(u8(byte))))

fn in_text(byte: u8) -> List<u8> {
  match byte {
    '&' => "&amp;".bytes
    '<' => "&lt;".bytes
    '>' => "&gt;".bytes
    else => [byte]
  }
}

fn pack(bytes: [u8]) -> Escape {
  Escape { word: bytes.load_le64_padded(), size: u8(bytes.size) }
}
