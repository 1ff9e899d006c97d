// Each lemma says that a run of bytes, which `feed` takes in one step, is many steps of
// `plain_feed`.

part of filler

proof fn plain_scans(filler: Filler, input: [u8], is_last: Bool) {
  require filler.phase is :scanning
  require not filler.scanner.is_between_tags() or input.first() == '{'
  decreases input.size

  spec scan = filler.scanner.scan_by_byte(input)
  claim filler.plain_feed(input, is_last)
    == filler.scanned(scan.scanner, scan.size, scan.token).plain_feed(input[scan.size..], is_last)

  if input.size > 0 {
    (scanner, size, token) = filler.scanner.after(input[0])
    if token is :nothing {
      plain_scans(filler.scanned(scanner, size, token), input[1..], is_last)
    }
  }
}

proof fn plain_skips(filler: Filler, input: [u8], is_last: Bool, size: Int) {
  require filler.phase is :scanning
    and filler.scanner.is_between_tags()
    and filler.sections.is_hidden()
  require 0 <= size <= input.size and every at in 0..size { input[at] != '{' }
  decreases size

  claim filler.plain_feed(input, is_last)
    == filler.advanced(size).plain_feed(input[size..], is_last)

  if size > 0 {
    plain_skips(filler.advanced(1), input[1..], is_last, size - 1)
  }
}

proof fn plain_copies(filler: Filler, input: [u8], is_last: Bool, room: Int) {
  require filler.phase is :scanning
    and filler.scanner.is_between_tags()
    and not filler.sections.is_hidden()
  require 0 < room <= input.size and input[0] != '{'
  decreases room

  spec copied = writer.plain_copy(filler.writer.reader, input[..room])
  spec next = filler.with_reader(copied.reader).advanced(copied.size)
  spec rest = input[copied.size..]
  spec later = if copied.reader.met_unsafe_link() {
    next.stopped_at_link(rest)
  } else {
    next.plain_feed(rest, is_last)
  }

  claim filler.plain_feed(input, is_last) == later.preceded_by(input[..copied.size])

  if room > 1 and input[1] != '{' {
    reader = filler.writer.reader.after(input[0])
    plain_copies(filler.with_reader(reader).advanced(1), input[1..], is_last, room - 1)
  }
}
