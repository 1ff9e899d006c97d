// Proves that counting line breaks and holding them back writes what README.md says of `{{+name}}`.

part of writer

spec fn is_break(byte: u8) -> Bool { byte == '\r' or byte == '\n' }

spec fn are_breaks(value: [u8]) -> Bool {
  value.size == 0 or (is_break(value[0]) and are_breaks(value[1..]))
}

// What a whole value has to become. Unlike the filler, this can look ahead.
pub spec fn shown(start: Reader, value: [u8]) -> [u8] {
  if value.size > 0 and is_break(value[0]) { return shown(start, value[1..]) }
  shown_from_text(start, value)
}

spec fn shown_from_text(start: Reader, value: [u8]) -> [u8] {
  if are_breaks(value) { return [] }
  if value[0] == '\r' and value[1] == '\n' {
    return "<br>".bytes + shown_from_text(start, value[2..])
  }

  if is_break(value[0]) { return "<br>".bytes + shown_from_text(start, value[1..]) }
  first = plain_escape(start, :text, value[..1])
  first.output + shown_from_text(first.reader, value[1..])
}

pub proof fn lines_are_shown(start: Reader, value: [u8]) {
  require start.is_in_text() and value.size <= Int.max_value()

  claim plain_lines(start, Breaks(), value).output == shown(start, value)

  if value.first() is some(byte) {
    if is_break(byte) {
      lines_are_shown(start, value[1..])
    } else {
      held_breaks_are_shown(start, breaks.after_text, value)
    }
  }
}

spec fn br_tags(count: Int) -> [u8] {
  if count <= 0 { [] } else { "<br>".bytes + br_tags(count - 1) }
}

proof fn one_more_br(count: Int) {
  require count >= 0

  claim br_tags(count + 1) == br_tags(count) + "<br>".bytes

  if count > 0 { one_more_br(count - 1) }
}

proof fn held_breaks_are_shown(start: Reader, so_far: Breaks, value: [u8]) {
  require start.is_in_text() and so_far.has_text and so_far.held + value.size <= Int.max_value()
  decreases (value.size, so_far.held)

  spec rest = if so_far.is_after_cr and value.first() == '\n' { value[1..] } else { value }

  claim plain_lines(start, so_far, value).output
    == if are_breaks(value) { [] } else { br_tags(so_far.held) + shown_from_text(start, rest) }

  if value.first() is some(byte) {
    if is_break(byte) {
      one_more_br(so_far.held)
      held_breaks_are_shown(start, so_far.plain_after(byte), value[1..])
    } else if so_far.held > 0 {
      held_breaks_are_shown(start, so_far.less_one(), value)
    } else {
      held_breaks_are_shown(after_escape(start, byte), breaks.after_text, value[1..])
    }
  }
}

pub spec fn without_breaks(value: [u8]) -> [u8] {
  byte = value.first() else return []
  if is_break(byte) { without_breaks(value[1..]) } else { [byte] + without_breaks(value[1..]) }
}

pub spec fn without_br(page: [u8]) -> [u8] {
  byte = page.first() else return []
  if page.size >= 4 and page[..4] == "<br>".bytes { return without_br(page[4..]) }
  [byte] + without_br(page[1..])
}

pub proof fn only_br_is_added(start: Reader, so_far: Breaks, value: [u8]) {
  require start.is_in_text()
  decreases (value.size, so_far.held)

  spec lined = plain_lines(start, so_far, value)
  spec plain = plain_escape(start, :text, without_breaks(value))

  claim without_br(lined.output) == plain.output and lined.reader == plain.reader

  if value.first() is some(byte) {
    if is_break(byte) {
      only_br_is_added(start, so_far.plain_after(byte), value[1..])
    } else if so_far.held > 0 {
      only_br_is_added(start, so_far.less_one(), value)
    } else {
      next = after_escape(start, byte)
      only_br_is_added(next, breaks.after_text, value[1..])
      text_has_no_br(
        escaped_at(start, :text, byte),
        plain_lines(next, breaks.after_text, value[1..]).output,
      )
    }
  }
}

proof fn text_has_no_br(text: [u8], rest: [u8]) {
  require every at in 0..text.size { text[at] != '<' }

  claim without_br(text + rest) == text + without_br(rest)

  if text.size > 0 { text_has_no_br(text[1..], rest) }
}
