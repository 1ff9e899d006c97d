// Proves that the state table reads `{{+name}}`, and the tags of sections and fragments, as
// README.md spells them.

part of scanner

// `{{`, blanks, a sign, blanks, a name if the tag has one, blanks and `}}`.
pub spec data Spelling { tag: Tag, lead: List<u8>, gap: List<u8>, name: List<u8>, trail: List<u8> }

pub spec fn Spelling.text(self) -> [u8] {
  ['{', '{'] + @lead + [sign_of(@tag)] + @gap + @name + @trail + ['}', '}']
}

pub spec fn Spelling.is_valid(self) -> Bool {
  are_blanks(@lead) and are_blanks(@gap) and are_blanks(@trail) and match @tag {
    :lines | :when | :unless | :list | :fragment => is_name(@name)
    :separator | :otherwise | :end => @name.size == 0
    :value | :comment | :brace => false
  }
}

spec fn sign_of(tag: Tag) -> u8 {
  match tag {
    :lines => '+'
    :when => '?'
    :unless => '!'
    :list => '*'
    :separator => ','
    :otherwise => ':'
    :end => '/'
    else => '>'
  }
}

spec fn are_blanks(bytes: [u8]) -> Bool {
  every byte in bytes { byte is ' ' | '\t' | '\r' | '\n' }
}

spec fn are_name_bytes(bytes: [u8]) -> Bool {
  every byte in bytes {
    byte.is_letter() or byte.is_digit() or byte is '_' | '.' | '-'
  }
}

spec fn is_name(bytes: [u8]) -> Bool {
  1 <= bytes.size <= 64 and are_name_bytes(bytes) and bytes[0] is not '.' | '-'
}

pub proof fn a_tag_is_read(start: Scanner, spelling: Spelling, rest: [u8]) {
  require start.is_between_tags() and spelling.is_valid()

  spec scan = start.scan_by_byte(spelling.text() + rest)

  claim scan.token == :tag(spelling.tag) and scan.size == spelling.text().size
  claim scan.scanner.name.text().bytes == spelling.name and scan.scanner.is_between_tags()

  from_close = ['}', '}'] + rest
  from_trail = spelling.trail + from_close
  from_name = spelling.name + from_trail
  from_gap = spelling.gap + from_name
  from_sign = [sign_of(spelling.tag)] + from_gap
  from_lead = spelling.lead + from_sign
  prove spelling.text() + rest == ['{'] + (['{'] + from_lead)

  one_brace = start.after('{').0
  opened = one_brace.after('{').0
  signed = opened.after(sign_of(spelling.tag)).0
  passes(start, '{', ['{'] + from_lead)
  passes(one_brace, '{', from_lead)
  skips_blanks(opened, spelling.lead, from_sign)
  passes(opened, sign_of(spelling.tag), from_gap)
  skips_blanks(signed, spelling.gap, from_name)
  reads_to_close(signed, spelling.name, spelling.trail, rest)
}

proof fn passes(start: Scanner, byte: u8, rest: [u8]) {
  require start.after(byte).2 is :nothing

  claim start.scan_by_byte([byte] + rest) == start.after(byte).0.scan_by_byte(rest).preceded_by(1)
}

proof fn skips_blanks(start: Scanner, blanks: [u8], rest: [u8]) {
  require start.state is :opened | :before_name | :before_close and are_blanks(blanks)

  claim start.scan_by_byte(blanks + rest) == start.scan_by_byte(rest).preceded_by(blanks.size)

  if blanks.size > 0 {
    passes(start, blanks[0], blanks[1..] + rest)
    skips_blanks(start, blanks[1..], rest)
  }
}

proof fn reads_to_close(start: Scanner, letters: [u8], trail: [u8], rest: [u8]) {
  require are_name_bytes(letters) and are_blanks(trail)
  require start.name.text().size + letters.size <= 64
  require match start.state {
    :before_name => is_name(letters)
    :in_name => true
    :before_close => letters.size == 0
    else => false
  }

  decreases letters.size + trail.size

  spec scan = start.scan_by_byte(letters + (trail + (['}', '}'] + rest)))

  claim scan.token == :tag(start.tag) and scan.size == letters.size + trail.size + 2
  claim scan.scanner.name.text().bytes == start.name.text().bytes + letters
  claim scan.scanner.is_between_tags()

  if letters.size > 0 {
    passes(start, letters[0], letters[1..] + (trail + (['}', '}'] + rest)))
    reads_to_close(start.after(letters[0]).0, letters[1..], trail, rest)
  } else if trail.size > 0 {
    reads_to_close(start.after(trail[0]).0, letters, trail[1..], rest)
  }
}
