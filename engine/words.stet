// Recognizes a few words a byte at a time. It forgets whatever can't become one of them, which is
// what keeps the number of markup states small.

// Stands for any word that's none of the ones being looked for.
pub const other = "?"

// Adds a byte to a word that's being spelled from its start. Known words only have letters, `:`,
// `-` and `@`, and ruling out other bytes first saves much of the work of making the table.
pub fn spell(word: Str, byte: u8, known: [Text]) -> Text {
  if not (byte.is_letter() or byte is ':' | '-' | '@') { return other }
  longer = "{word}{Char(byte.lower_ascii())}"
  if begins_any(longer, known) { longer } else { other }
}

// Adds a byte to the recent ones, and keeps the longest tail of them that begins a marker.
pub fn slide(recent: Str, byte: u8, markers: [Text]) -> Text {
  if byte >= 128 { return "" }
  longer = "{recent}{Char(byte.lower_ascii())}"
  for size in reverse 1..longer.size + 1 {
    if begins_any(longer.last_bytes(size), markers) { return longer.last_bytes(size) }
  }

  ""
}

pub fn is_any(word: Str, known: [Text]) -> Bool { known.any(each => each == word) }

fn begins_any(start: Str, known: [Text]) -> Bool { known.any(each => each.starts_with(start)) }
