// The rules that take more than one call's claims to state. No build includes this code.

part of filler

// Where a template or a fragment is cut makes no difference. If the first piece is used up, the
// second carries on from there. If not, the second is only more to offer again.
internal proof fn a_source_may_be_cut(filler: Filler, first: [u8], second: [u8], is_last: Bool) {
  decreases (
    first.size,
    Int(filler.phase is :scanning | :writing_brace),
    Int(not filler.scanner.is_between_tags()),
    Int(filler.phase is :writing_brace),
  )

  spec begun = filler.plain_feed(first, false)

  claim filler.plain_feed(first + second, is_last)
    == if begun.pause is :needs_input {
      begun.filler.plain_feed(second, is_last).preceded_by(begun.output)
    } else {
      Run { ..begun, rest: begun.rest + second }
    }

  if filler.phase is :writing_brace {
    a_source_may_be_cut(filler.after_brace(), first, second, is_last)
  } else if filler.phase is :scanning and first.first() is some(byte) {
    if byte == '{' or not filler.scanner.is_between_tags() {
      (scanner, size, token) = filler.scanner.after(byte)
      a_source_may_be_cut(filler.scanned(scanner, size, token), first[size..], second, is_last)
    } else if filler.sections.is_hidden() {
      a_source_may_be_cut(filler.advanced(1), first[1..], second, is_last)
    } else {
      reader = filler.writer.reader.after(byte)
      a_source_may_be_cut(filler.with_reader(reader).advanced(1), first[1..], second, is_last)
    }
  }
}

// Nor does it matter where a value is cut.
internal proof fn a_value_may_be_cut(filler: Filler, first: [u8], second: [u8], is_last: Bool) {
  require filler.needs_value()

  spec begun = filler.plain_feed_value(first, false)

  claim filler.plain_feed_value(first + second, is_last)
    == if begun.pause is :needs_input {
      begun.filler.plain_feed_value(second, is_last).preceded_by(begun.output)
    } else {
      Run { ..begun, rest: begun.rest + second }
    }

  if filler.phase is :awaiting_value {
    writer.value_may_be_cut(filler.writer.reader, filler.writer.landing, first, second)
  } else {
    writer.lines_may_be_cut(filler.writer.reader, filler.writer.breaks, first, second)
  }
}

// The filler is ready for a tag, and `input` begins with this one.
spec fn Filler.meets(self, spelling: Spelling, input: [u8]) -> Bool {
  @phase is :scanning
    and @scanner.is_between_tags()
    and spelling.is_valid()
    and spelling.text().is_prefix_of(input)
}

// Outside a false branch, `{{+name}}` is refused just as `{{name}}` would be, or else asks for that
// name. Where a `<br>` wouldn't serve, it leaves the very same filler.
internal proof fn lines_are_asked_for_as_a_value_is(
  filler: Filler,
  spelling: Spelling,
  input: [u8],
  is_last: Bool,
) {
  require filler.meets(spelling, input) and spelling.tag is :lines
  require not filler.sections.branches().has(false)

  spec run = filler.plain_feed(input, is_last)
  spec plain = filler.past(spelling, input).after_token(:tag(:value))

  claim run.output == [] and run.rest == input[spelling.text().size..]
  claim if plain.phase is :refused(refusal) {
    run.pause == :refused(refusal)
  } else {
    run.pause is :needs_value and run.filler.name().bytes == spelling.name
  }

  claim if filler.writer.reader.takes_br() {
    run.filler.is_before_lines() and run.filler.writer.reader == plain.writer.reader
  } else {
    run.filler == plain
  }

  a_tag_is_obeyed(filler, spelling, input, is_last)
  lines_are_begun(filler.past(spelling, input), input[spelling.text().size..], is_last)
}

spec fn Filler.is_before_lines(self) -> Bool {
  @phase is :awaiting_lines and @writer.breaks == Breaks() and not @writer.has_pending()
}

// Each line break inside a value becomes a `<br>`, and those around it write nothing.
internal proof fn a_value_shows_its_line_breaks(filler: Filler, value: [u8]) {
  require filler.is_before_lines() and value.size <= Int.max_value()

  spec run = filler.plain_feed_value(value, true)
  spec plain = writer.plain_escape(filler.writer.reader, :text, writer.without_breaks(value))

  claim run.pause is :ended and run.output == writer.shown(filler.writer.reader, value)

  // No other byte is lost, moved or left unescaped, and no other markup is written.
  claim writer.without_br(run.output) == plain.output

  writer.lines_are_shown(filler.writer.reader, value)
  writer.only_br_is_added(filler.writer.reader, Breaks(), value)
}

// Outside a false branch, `{{?name}}` and `{{!name}}` ask about that name. `answer` claims that the
// first branch is then true just if the answer is the one that's `wanted`.
internal proof fn a_section_asks_its_condition(
  filler: Filler,
  spelling: Spelling,
  input: [u8],
  is_last: Bool,
) {
  require filler.meets(spelling, input) and spelling.tag is :when | :unless
  require not filler.sections.branches().has(false) and filler.sections.depth < 64

  spec run = filler.plain_feed(input, is_last)

  claim run.pause is :needs_condition and run.filler.name().bytes == spelling.name
  claim run.filler.phase == :awaiting_condition(wanted: spelling.tag is :when)
  claim run.output == [] and run.rest == input[spelling.text().size..]
  claim run.filler.sections == filler.sections

  a_tag_is_obeyed(filler, spelling, input, is_last)
}

// Except at the end of a list's item, `{{:}}` moves to the innermost section's else branch, and
// `{{/}}` drops it. A section inside a false branch is false too. None of them asks or writes
// anything.
internal proof fn the_other_section_tags_ask_nothing(filler: Filler, spelling: Spelling) {
  require filler.meets(spelling, spelling.text())
  require if spelling.tag is :otherwise | :end { not filler.sections.is_in_item() }
  require match spelling.tag {
    :otherwise =>
      filler.sections.depth > filler.fragments.outer_sections() and not filler.sections.is_in_else()
    :end => filler.sections.depth > filler.fragments.outer_sections()
    :when | :unless | :list => filler.sections.branches().has(false) and filler.sections.depth < 64
    else => false
  }

  spec run = filler.plain_feed(spelling.text(), false)
  spec was = filler.sections.branches()

  claim run.pause is :needs_input and run.output == []
  claim run.filler.sections.branches() == match spelling.tag {
    :otherwise => was[..was.size - 1] + [filler.sections.else_is_true()]
    :end => was[..was.size - 1]
    else => was + [false]
  }

  a_tag_is_obeyed(filler, spelling, spelling.text(), false)
}

// Outside a false branch, `{{*name}}` asks about that list's first item. Its row begins at the end
// of the tag.
internal proof fn a_list_asks_for_its_first_item(
  filler: Filler,
  spelling: Spelling,
  input: [u8],
  is_last: Bool,
) {
  require filler.meets(spelling, input) and spelling.tag is :list
  require not filler.sections.branches().has(false) and filler.sections.depth < 64
  require filler.offset + spelling.text().size <= Int.max_value()

  spec run = filler.plain_feed(input, is_last)
  spec list = run.filler.sections.innermost_list()

  claim run.pause is :needs_item and run.filler.name().bytes == spelling.name
  claim run.output == [] and run.rest == input[spelling.text().size..]
  claim run.filler.phase == :awaiting_item(at: :list) and list.name.text().bytes == spelling.name
  claim list.count == 0 and list.row_offset == filler.offset + spelling.text().size

  past = filler.past(spelling, input)
  a_tag_is_obeyed(filler, spelling, input, is_last)
  a_list_is_opened(past)
  a_list_pauses(past.after_token(:tag(:list)), input[spelling.text().size..], is_last)
}

// The tag ends a true row or a true separator, of a list that began in this template or fragment.
spec fn Filler.ends_item_part(self, tag: Tag) -> Bool {
  @sections.is_in_item()
    and @sections.depth > @fragments.outer_sections()
    and (tag is :otherwise | :end or (tag is :separator and @sections.is_in_row()))
}

// The tag that ends a true row asks for the list's next item, and the one that ends a true
// separator sends the caller back to the row. Neither writes, or forgets what has been written.
internal proof fn a_row_asks_and_a_separator_goes_back(
  filler: Filler,
  spelling: Spelling,
  input: [u8],
  is_last: Bool,
) {
  require filler.meets(spelling, input) and filler.ends_item_part(spelling.tag)

  spec run = filler.plain_feed(input, is_last)
  spec list = filler.sections.innermost_list()

  claim run.output == [] and run.rest == input[spelling.text().size..]
  claim run.filler.writer == filler.writer.at_boundary()
    and run.filler.fragments == filler.fragments
  claim if filler.sections.is_in_row() {
    run.pause is :needs_item
      and run.filler.name() == list.name.text()
      and run.filler.phase == :awaiting_item(at: spelling.tag)
  } else {
    run.pause == :needs_rewind(offset: list.row_offset)
  }

  past = filler.past(spelling, input)
  a_tag_is_obeyed(filler, spelling, input, is_last)
  an_item_part_is_ended(past, spelling.tag)
  a_list_pauses(past.after_token(:tag(spelling.tag)), input[spelling.text().size..], is_last)
}

// In a true branch or a false one, `{{,}}` is refused just if it doesn't end a row that began in
// the same template or fragment.
internal proof fn a_separator_has_to_end_a_row(filler: Filler, spelling: Spelling) {
  require filler.meets(spelling, spelling.text()) and spelling.tag is :separator

  spec run = filler.plain_feed(spelling.text(), false)

  claim if filler.sections.is_in_row()
      and filler.sections.depth > filler.fragments.outer_sections() {
    run.pause is :needs_item | :needs_input
      and (run.pause is :needs_item or not run.filler.sections.is_in_row())
  } else {
    run.pause is :refused(Refusal { problem: :misplaced_separator, .. })
  }

  a_tag_is_obeyed(filler, spelling, spelling.text(), false)
}

// Outside a false branch, `feed` refuses `{{>name}}` if that fragment is open, however far out.
// Otherwise it asks for it, unless the stack is full.
internal proof fn feed_refuses_just_an_open_fragment(
  filler: Filler,
  spelling: Spelling,
  input: [u8],
  output: [u8],
  is_last: Bool,
) {
  require filler.meets(spelling, input) and spelling.tag is :fragment
  require not filler.sections.branches().has(false) and output.size > 0

  spec is_open = any open in filler.fragments.names() { open.text().bytes == spelling.name }

  claim if filler.after_feed(input, output, is_last) returns (next, step) {
    step.written == 0
      and step.consumed == spelling.text().size
      and if is_open {
        step.pause is :refused(Refusal { problem: :includes_itself, .. })
      } else if filler.fragment_depth() == 32 {
        step.pause is :refused(Refusal { problem: :fragments_too_deep, .. })
      } else {
        step.pause is :needs_fragment and next.name().bytes == spelling.name
      }
  }

  a_fragment_tag_is_obeyed(filler, spelling, input, is_last)
}

// A claim can't call `feed`, which edits its arguments, so this calls it on copies.
fn Filler.after_feed(self, input: [u8], output: [u8], is_last: Bool) -> (Filler, Step) {
  spec run = @plain_feed(input, is_last)

  claim if run.output.size < output.size {
    result.0 == run.filler
      and result.1.pause == run.pause
      and result.1.written == run.output.size
      and result.1.consumed == input.size - run.rest.size
  }

  var next = self, buffer = copy output
  step = next.feed(input, edit buffer, is_last)
  (next, step)
}
