// Each lemma says what reading or obeying one tag does, for the laws in laws.stet.

part of filler

proof fn a_tag_is_obeyed(filler: Filler, spelling: Spelling, input: [u8], is_last: Bool) {
  require filler.meets(spelling, input)

  spec size = spelling.text().size
  spec finished = filler.scanner.scan_by_byte(input).scanner

  claim finished.name.text().bytes == spelling.name and finished.is_between_tags()
  claim filler.plain_feed(input, is_last)
    == filler.scanned(finished, size, :tag(spelling.tag)).plain_feed(input[size..], is_last)

  prove input == spelling.text() + input[size..]
  scanner.a_tag_is_read(filler.scanner, spelling, input[size..])
  plain_scans(filler, input, is_last)
}

proof fn a_fragment_tag_is_obeyed(filler: Filler, spelling: Spelling, input: [u8], is_last: Bool) {
  require filler.meets(spelling, input) and spelling.tag is :fragment
  require not filler.sections.is_hidden()

  spec run = filler.plain_feed(input, is_last)
  spec is_open = any open in filler.fragments.names() { open.text().bytes == spelling.name }

  claim run.output.size == 0 and run.rest.size == input.size - spelling.text().size
  claim if is_open {
    run.pause is :refused(Refusal { problem: :includes_itself, .. })
  } else if filler.fragment_depth() == 32 {
    run.pause is :refused(Refusal { problem: :fragments_too_deep, .. })
  } else {
    run.pause is :needs_fragment and run.filler.name().bytes == spelling.name
  }

  a_tag_is_obeyed(filler, spelling, input, is_last)
  a_fragment_is_entered(filler.past(spelling, input))
}

proof fn a_fragment_is_entered(filler: Filler) {
  require filler.phase is :scanning and not filler.sections.is_hidden()

  spec phase = filler.after_token(:tag(:fragment)).phase

  claim if filler.fragments.is_open(filler.name()) {
    phase is :refused(Refusal { problem: :includes_itself, .. })
  } else if filler.fragment_depth() == 32 {
    phase is :refused(Refusal { problem: :fragments_too_deep, .. })
  } else {
    phase is :entering_fragment
  }
}

proof fn lines_are_begun(filler: Filler, rest: [u8], is_last: Bool) {
  require filler.phase is :scanning and not filler.sections.is_hidden()

  spec next = filler.after_token(:tag(:lines))
  spec plain = filler.after_token(:tag(:value))
  spec pause = if plain.phase is :refused(refusal) { Pause.refused(refusal) } else { :needs_value }

  claim next.plain_feed(rest, is_last) == next.paused(pause, rest)
    and next.scanner == filler.scanner
  claim if filler.writer.reader.takes_br() {
    next.is_before_lines() and next.writer.reader == plain.writer.reader
  } else {
    next == plain
  }
}

proof fn a_list_is_opened(filler: Filler) {
  require filler.phase is :scanning
    and not filler.sections.is_hidden()
    and filler.sections.depth < 64

  spec next = filler.after_token(:tag(:list))

  claim next.phase == :awaiting_item(at: :list) and next.scanner == filler.scanner
  claim next.sections.innermost_list()
    == Progress { name: filler.scanner.name, row_offset: filler.offset }
}

proof fn an_item_part_is_ended(filler: Filler, tag: Tag) {
  require filler.phase is :scanning and filler.ends_item_part(tag)

  spec next = filler.after_token(:tag(tag))
  spec list = filler.sections.innermost_list()

  claim next.writer == filler.writer.at_boundary() and next.fragments == filler.fragments
  claim if filler.sections.is_in_row() {
    next.phase == :awaiting_item(at: tag) and next.scanner.name == list.name
  } else {
    next.phase is :rewinding and next.offset == list.row_offset
  }
}

proof fn a_list_pauses(filler: Filler, rest: [u8], is_last: Bool) {
  claim if filler.needs_item() {
    filler.plain_feed(rest, is_last) == filler.paused(:needs_item, rest)
  }

  claim if filler.phase is :rewinding {
    filler.plain_feed(rest, is_last)
      == Filler { ..filler, phase: :scanning }.paused(:needs_rewind(offset: filler.offset), rest)
  }
}

// The filler at the end of the tag that `input` begins with, before that's obeyed.
spec fn Filler.past(self, spelling: Spelling, input: [u8]) -> Filler {
  require @phase is :scanning

  Filler { ..self, scanner: @scanner.scan_by_byte(input).scanner }.advanced(spelling.text().size)
}
