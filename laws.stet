// The rules that take more than one call's claims to state. No build includes this code.

part of filler

// Where a template or a fragment is cut makes no difference. If the first piece is used up, the
// second carries on from there. If not, the second is only more to offer again.
pub proof fn a_source_may_be_cut(filler: Filler, first: [u8], second: [u8], is_last: Bool) {
  decreases (
    first.size,
    Int(filler.phase is :scanning | :writing_brace),
    Int(not filler.scanner.is_between_tags()),
    Int(filler.phase is :writing_brace),
  )

  spec begun = filler.plain_feed(first, false)

  claim filler.plain_feed(first + second, is_last)
    == if begun.pause is :needs_input {
      begun.filler.plain_feed(second, is_last).preceded_by(begun.output)
    } else {
      Run { ..begun, rest: begun.rest + second }
    }

  if filler.phase is :writing_brace {
    a_source_may_be_cut(filler.after_brace(), first, second, is_last)
  } else if filler.phase is :scanning and first.first() is some(byte) {
    if byte == '{' or not filler.scanner.is_between_tags() {
      (scanner, size, token) = filler.scanner.after(byte)
      a_source_may_be_cut(filler.scanned(scanner, size, token), first[size..], second, is_last)
    } else if filler.sections.is_hidden() {
      a_source_may_be_cut(filler.advanced(1), first[1..], second, is_last)
    } else {
      reader = filler.writer.reader.after(byte)
      a_source_may_be_cut(filler.with_reader(reader).advanced(1), first[1..], second, is_last)
    }
  }
}

// Nor does it matter where a value is cut.
pub proof fn a_value_may_be_cut(filler: Filler, first: [u8], second: [u8], is_last: Bool) {
  require filler.needs_value()

  spec begun = filler.plain_feed_value(first, false)

  claim filler.plain_feed_value(first + second, is_last)
    == if begun.pause is :needs_input {
      begun.filler.plain_feed_value(second, is_last).preceded_by(begun.output)
    } else {
      Run { ..begun, rest: begun.rest + second }
    }

  if filler.phase is :awaiting_value(place) {
    writer.escape_may_be_cut(filler.writer.reader, place, first, second)
  }
}
