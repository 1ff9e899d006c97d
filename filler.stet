// Fills a template while its input and its output both move in pieces of any size.
//
// The caller offers some template and some room to `feed`, which works until it has to pause, and
// says why. It keeps none of the caller's bytes, so whatever it didn't consume is offered again.

pub module

must only panic explicitly

part plain, laws, proofs/runs, proofs/tags

import ./engine/breaks { Breaks }
import ./engine/escapes
import ./engine/fragments { Fragments, Inclusion }
import ./engine/name
import ./engine/problem
import ./engine/reader { Reader }
import ./engine/scanner { Scanner, Spelling, Tag, Token }
import ./engine/sections { Progress, Sections }
import ./engine/writer { Landed, Writer }

pub const max_name_size = name.max_size
pub const max_section_depth = sections.max_depth
pub const max_fragment_depth = fragments.max_depth

pub type Problem = problem.Problem
pub type OpenList = sections.OpenList
pub type OpenLists = sections.OpenLists

// `offset` is how many bytes of the template or the fragment had been read. That's the position of
// a byte that's wrong, or the end of a tag that's out of place.
pub data Refusal { problem: Problem, offset: Int }

pub Refusal is Shown {
  fn text(self) -> Text { "{@problem}, at byte {@offset}" }
}

// Why a call returned, which says what the caller does next.
pub type Pause =
  | needs_input      // All of the input was consumed. Repeat the call with the next piece.
  | needs_room       // The output is full. Repeat the call with what wasn't consumed.
  | needs_value      // Pass the value of `name()` to `feed_value`.
  | needs_condition  // Tell `answer` whether `name()` is true.
  | needs_item       // Tell `answer_item` whether the list `name()` has another item.
  // Feed this template or fragment again from `offset`, even if its last piece has been offered.
  | needs_rewind(offset: Int)
  // Pass the fragment `name()` to `feed`, and resume this source when it has ended.
  | needs_fragment
  | ended             // The template, fragment or value that was being fed is completely written.
  | refused(Refusal)  // Nothing more will be written.

// What one call did. It wrote `output[..written]`, and may have used the rest as scratch space.
pub data Step { consumed: Size, written: Size, pause: Pause }

// A step stays inside its buffers, and only asks for more of one when it has used all of it.
spec fn Step.is_honest(self, input_size: Int, room: Int, is_last: Bool) -> Bool {
  @consumed <= input_size and @written <= room and match @pause {
    :needs_input => @consumed == input_size and not is_last
    :needs_room => @written == room
    else => true
  }
}

type Phase =
  | scanning
  | writing_brace
  | awaiting_value
  | awaiting_lines  // That's a value in text, whose line breaks are to be shown.
  | awaiting_condition(wanted: Bool)
  | awaiting_item(at: Tag)  // That's the tag that opened the list, or ended its row.
  | rewinding
  | entering_fragment
  | leaving_fragment
  | ended
  | refused(Refusal)

pub type Filler {
  phase: Phase = :scanning,
  scanner: Scanner = Scanner(),
  sections: Sections,
  fragments: Fragments = Fragments(),
  writer: Writer = Writer(),
  offset: Int = 0,
}
  claim if @phase is :awaiting_condition(_) { not @sections.is_full() }
  claim if @phase is :ended { @fragments.depth == 0 }

  // Only the value that's being written has any of an escape left over.
  claim match @phase {
    :awaiting_value => @writer.is_in_value()
    :awaiting_lines => @writer.reader.is_in_text() and @writer.landing.role is :other
    :refused(_) => true
    else => not @writer.has_pending()
  }

  // No row is true before the caller's first yes, and no separator before the second, except for
  // the row of a list that has just opened and is waiting for its answer.
  claim if @phase is :awaiting_item(:list) {
    @sections.have_items(@sections.depth - 1)
  } else {
    @sections.have_items(@sections.depth)
  }

  claim match @phase {
    :awaiting_item(tag) =>
      @sections.is_in_row() and (tag is :list) == (@sections.innermost_list().count == 0)
    :rewinding => @sections.is_in_row()
      and @sections.innermost_list().count >= 2
      and @offset == @sections.innermost_list().row_offset
    else => true
  }

  // In a false branch, the filler only scans or refuses.
  claim if @sections.is_hidden() { @phase is :scanning | :refused(_) }

pub fn Filler.new() -> Filler {
  claim never allocates

  // As a field's default, the sections would be copied whole, with their unused room for lists.
  Filler { sections: Sections() }
}

// The name that's being asked for. It stays the same until the filler next reads a tag.
pub fn Filler.name(self) -> Str { @scanner.name.text() }

// The fragment that's being read, or none for the template itself.
pub fn Filler.fragment_name(self) -> Str? { (try @fragments.innermost()).name.text() }

pub fn Filler.fragment_depth(self) -> Size { @fragments.depth }

// The lists whose item is being asked about or written, from the outermost in.
pub fn Filler.lists(self) -> OpenLists {
  claim never allocates

  @sections.open_lists(is_asking: @needs_item())
}

pub fn Filler.needs_value(self) -> Bool { @phase is :awaiting_value | :awaiting_lines }

pub fn Filler.needs_condition(self) -> Bool { @phase is :awaiting_condition(_) }

pub fn Filler.needs_item(self) -> Bool { @phase is :awaiting_item(_) }

// Reads a piece of the template, or of the innermost fragment. `is_last` says that no piece of it
// follows this one. While a value or an answer is needed, this only asks for it again.
pub fn Filler.feed(edit self, input: [u8], edit output: [u8], is_last: Bool) -> Step {
  claim never allocates
  claim terminates
  claim result.is_honest(input.size, output.size, is_last)

  // Nothing in a false branch is requested.
  claim if result.pause is :needs_value
      | :needs_condition
      | :needs_item
      | :needs_rewind(_)
      | :needs_fragment {
    not @sections.is_hidden()
  }

  // The caller is only sent back for an item after the first, to where that list's row begins.
  claim if result.pause is :needs_rewind(offset) {
    @sections.is_in_row()
      and @sections.innermost_list().count >= 2
      and offset == @sections.innermost_list().row_offset
      and @offset == offset
  }

  // The buffer's size makes no difference. A call does all that the plain version does, or else it
  // runs out of room, and what it wrote and what remains to be done add up to that.
  spec whole = (old self).plain_feed(input, is_last)

  claim whole
    == if result.pause is :needs_room {
      @plain_feed(input[result.consumed..], is_last).preceded_by(output[..result.written])
    } else {
      @paused(result.pause, input[result.consumed..]).preceded_by(output[..result.written])
    }

  var consumed: Size = 0, written: Size = 0
  loop {
    // The work so far stays inside the buffers, and adds up with what remains.
    invariant consumed <= input.size and written <= output.size
    invariant whole == @plain_feed(input[consumed..], is_last).preceded_by(output[..written])

    // A pass that consumes nothing lets go of a lone brace, or leads to a pause.
    decreases (
      input.size - consumed,
      Int(not @scanner.is_between_tags()),
      Int(@phase is :scanning | :writing_brace),
    )

    match @phase {
      :scanning => {}
      :writing_brace => {
        if written == output.size { return Step { consumed, written, pause: :needs_room } }
        @write_brace(edit output[written..])
        written += 1
      }
      :awaiting_value | :awaiting_lines => return Step { consumed, written, pause: :needs_value }
      :awaiting_condition(_) => return Step { consumed, written, pause: :needs_condition }
      :awaiting_item(_) => return Step { consumed, written, pause: :needs_item }
      :rewinding => {
        @phase = :scanning
        return Step { consumed, written, pause: :needs_rewind(offset: @offset) }
      }
      :entering_fragment => {
        @phase = :scanning
        return Step { consumed, written, pause: :needs_fragment }
      }
      :leaving_fragment => {
        @phase = :scanning
        return Step { consumed, written, pause: :ended }
      }
      :ended => return Step { consumed, written, pause: :ended }
      :refused(refusal) => return Step { consumed, written, pause: :refused(refusal) }
    }

    // Each branch keeps the invariant by doing the first part of what remains.
    spec remaining = @plain_feed(input[consumed..], is_last)
    spec so_far = output[..written]
    prove whole == remaining.preceded_by(so_far)

    rest = input[consumed..]
    if rest.is_empty() {
      if not is_last { return Step { consumed, written, pause: :needs_input } }
      if @scanner.is_between_tags() { @end_source() } else { @apply(@scanner.finish()) }
      prove remaining == @plain_feed(input[consumed..], is_last)
    } else if rest[0] == '{' or not @scanner.is_between_tags() {
      proof plain_scans(self, rest, is_last)
      (size, token) = @scanner.scan(rest)
      consumed += size
      @advance(size)
      @apply(token)
      prove remaining == @plain_feed(input[consumed..], is_last)
    } else if @sections.is_hidden() {
      size = rest.find_or_end('{')
      proof plain_skips(self, rest, is_last, size)
      consumed += size
      @advance(size)
    } else {
      if written == output.size { return Step { consumed, written, pause: :needs_room } }
      proof plain_copies(self, rest, is_last, min(rest.size, output.size - written))
      size = @copy_text(rest, edit output[written..])
      consumed += size
      written += size
      prove output[..written] == so_far + rest[..size]

      // The copied text is the first part of what remained.
      prove remaining == @plain_feed(input[consumed..], is_last).preceded_by(rest[..size])
    }
  }
}

// Writes a piece of the value that was asked for. `is_last` says that no piece follows this one.
pub fn Filler.feed_value(edit self, input: [u8], edit output: [u8], is_last: Bool) -> Step {
  require @needs_value()

  claim never allocates
  claim terminates
  claim result.is_honest(input.size, output.size, is_last)

  // A value is never read as template syntax: it can't begin, add to or end a tag, a section or a
  // fragment, or make the filler ask for anything.
  claim identical(@scanner, old @scanner) and identical(@sections, old @sections)
  claim identical(@fragments, old @fragments)
  claim @phase == old @phase
    or @phase is :scanning | :refused(Refusal { problem: :unsafe_link, .. })

  // The buffer's size makes no difference, as in `feed`.
  claim (old self).plain_feed_value(input, is_last)
    == if result.pause is :needs_room {
      @plain_feed_value(input[result.consumed..], is_last).preceded_by(output[..result.written])
    } else {
      @paused(result.pause, input[result.consumed..]).preceded_by(output[..result.written])
    }

  // No byte is written that could end the place where the filler found the placeholder. laws.stet
  // says what's written where line breaks are shown.
  claim if old @phase is :awaiting_value {
    every at in 0..result.written {
      not escapes.breaks_out((old @writer.landing).place_for(input.first()), output[at])
    }
  }

  (consumed, written) = if @phase is :awaiting_value {
    @writer.write_value(input, edit output)
  } else {
    @writer.write_lines(input, edit output)
  }

  if @writer.met_unsafe_link() {
    refusal = Refusal { problem: :unsafe_link, offset: @offset }
    @phase = :refused(refusal)
    return Step { consumed, written, pause: :refused(refusal) }
  }

  if consumed < input.size or @writer.has_pending() {
    return Step { consumed, written, pause: :needs_room }
  }

  if not is_last { return Step { consumed, written, pause: :needs_input } }
  @writer.end_value()
  @phase = :scanning
  Step { consumed, written, pause: :ended }
}

// Says whether the condition that was asked about is true.
pub fn Filler.answer(edit self, is_true: Bool) {
  require @needs_condition()

  claim never allocates

  // The new section's first branch is true just if the answer is the one that its tag wanted.
  claim if old @phase is :awaiting_condition(wanted) {
    @sections.branches() == (old @sections).branches() + [is_true == wanted]
  }

  claim @sections.progress() == (old @sections).progress() + [none]
  claim identical(self, Filler { ..old self, sections: @sections, phase: :scanning })

  @sections.open(@phase == :awaiting_condition(wanted: is_true))
  @phase = :scanning
}

// Says whether the list that was asked about has another item.
pub fn Filler.answer_item(edit self, has_item: Bool) {
  require @needs_item()

  claim never allocates

  spec list = (old @sections).innermost_list()
  spec outer_lists = (old @sections).progress()[..(old @sections).depth - 1]
  spec outer = (old @sections).branches()[..(old @sections).depth - 1]

  // A yes counts one item, and leads to its separator if there is one, or else to its row. After a
  // no, only the empty branch can be true, and only if there was no yes.
  claim if old @phase is :awaiting_item(at) {
    if has_item {
      @sections.branches() == outer + [true]
        and @sections.progress() == outer_lists + [some(Progress { ..list, count: list.count + 1 })]
        and @sections.is_in_row() == (at is not :separator)
        and @phase == if at is :otherwise | :end { :rewinding } else { :scanning }
    } else {
      @sections.branches() == outer + if at is :end { [] } else { [false] }
        and @sections.progress()
          == outer_lists + match at {
            :end => []
            :otherwise => [none]
            else => [some(list)]
          }
        and @phase is :scanning
    }
  }

  // The filler still knows what has been written, and which fragments are open.
  claim identical(self, Filler { ..old self, sections: @sections, phase: @phase, offset: @offset })
  claim @offset == old @offset or @phase is :rewinding

  :awaiting_item(tag) = @phase else never
  @phase = :scanning
  if has_item { @sections.count_item() } else { @sections.end_items() }

  // The tag that asked now takes effect.
  match tag {
    :separator => @sections.begin_separator()
    :otherwise | :end if has_item => @rewind()
    :otherwise => @sections.switch_branch() catch _ { never }
    :end => @sections.close()
    else => {}
  }
}

// This and `write_brace` are all that `feed` writes with, and neither is called in a false branch.
fn Filler.copy_text(edit self, input: [u8], edit output: [u8]) -> Size {
  proved require @phase is :scanning and not @sections.is_hidden()

  spec copied = writer.plain_copy(old @writer.reader, input[..min(input.size, output.size)])
  spec next = (old self).with_reader(copied.reader).advanced(copied.size)

  claim result == copied.size and output[..result] == input[..result]
  claim self == if copied.reader.met_unsafe_link() { next.stopped_at_link([]).filler } else { next }

  size = @writer.copy_text(input, edit output)
  @advance(size)
  if @writer.met_unsafe_link() { @refuse(:unsafe_link) }
  size
}

fn Filler.write_brace(edit self, edit output: [u8]) {
  proved require not @sections.is_hidden() and not output.is_empty()
  proved require @phase is :writing_brace

  @writer.write_brace(edit output)
  @phase = :scanning
}

fn Filler.advance(edit self, size: Size) {
  proved require @phase is :scanning

  @offset = @offset.checked_add(size) else panic("no template is 2^63 bytes long")
}

fn Filler.apply(edit self, token: Token) {
  proved require @phase is :scanning

  // `feed` needs these to show that it ends.
  claim @scanner.is_between_tags() == (old @scanner).is_between_tags()
  claim if token is :invalid(_) { @phase is :refused(_) }

  match token {
    :nothing => {}
    :tag(tag) => @obey(tag) catch problem { @refuse(problem) }
    :invalid(problem) => @refuse(problem)
  }
}

fn Filler.obey(edit self, tag: Tag) fails Problem {
  proved require @phase is :scanning

  spec was = (old @sections).branches()

  // Only these tags change which branches are true. A question waits for `answer` or
  // `answer_item`.
  claim @sections.branches() == match tag {
    _ if fails => was
    :when | :unless if was.has(false) => was + [false]
    :list => was + [not was.has(false)]
    :otherwise | :end if (old @sections).is_in_item() => was
    :otherwise => was[..was.size - 1] + [(old @sections).else_is_true()]
    :end => was[..was.size - 1]
    else => was
  }

  claim if succeeds and tag is :when | :unless and not was.has(false) {
    @phase == :awaiting_condition(wanted: tag is :when)
  }

  // No other tag has a value's line breaks shown.
  claim if @phase is :awaiting_lines { tag is :lines }

  // No tag counts an item, or moves the start of a row.
  spec lists = (old @sections).progress()
  claim @sections.progress() == match tag {
    _ if fails => lists
    :when | :unless if was.has(false) => lists + [none]
    :list => lists + [some(Progress { name: (old @scanner).name, row_offset: old @offset })]
    :otherwise | :end if (old @sections).is_in_item() => lists
    :otherwise => lists[..lists.size - 1] + [none]
    :end => lists[..lists.size - 1]
    else => lists
  }

  if tag.is_boundary { @writer.pass_boundary() }

  is_hidden = @sections.is_hidden()
  match tag {
    :comment => {}
    :when | :unless if @sections.is_full() => fail :sections_too_deep
    :otherwise | :end if not @has_own_section() => fail :no_open_section
    :otherwise | :end if @sections.is_in_item() => @end_item_part(tag)
    :otherwise => @sections.switch_branch()
    :end => @sections.close()

    // A false branch is only read to find its end, so nobody is asked about what's in it.
    :when | :unless if is_hidden => @sections.open(false)
    :value | :lines | :fragment | :brace if is_hidden => {}

    :when => @phase = :awaiting_condition(wanted: true)
    :unless => @phase = :awaiting_condition(wanted: false)
    :brace => @begin_brace()
    :lines if @writer.reader.takes_br() => @begin_lines()
    :value | :lines => @begin_value()
    :fragment => @enter_fragment()
    :list => @open_list()
    :separator => @separate()
  }
}

// A brace is text, so it's refused where other text would make a link unsafe, as in `{{x}}/{`
// when `x` is `https:`. It's judged here, so that `write_brace` only has to wait for room.
fn Filler.begin_brace(edit self) fails Problem {
  proved require @phase is :scanning and not @sections.is_hidden()

  if @writer.reader.forbids('{') { fail :unsafe_link }
  @phase = :writing_brace
}

fn Filler.begin_value(edit self) fails Problem {
  proved require @phase is :scanning and not @sections.is_hidden()

  @writer.begin_value(@writer.reader.landing() else fail :misplaced_value)
  @phase = :awaiting_value
}

fn Filler.begin_lines(edit self) {
  proved require @phase is :scanning and not @sections.is_hidden() and @writer.reader.takes_br()

  @writer.begin_lines()
  @phase = :awaiting_lines
}

fn Filler.open_list(edit self) fails Problem {
  proved require @phase is :scanning

  if @sections.is_full() { fail :sections_too_deep }
  @sections.open_list(@scanner.name, @offset)
  if @sections.is_in_item() { @phase = :awaiting_item(at: :list) }
}

fn Filler.separate(edit self) fails Problem {
  proved require @phase is :scanning

  if not (@has_own_section() and @sections.is_in_row()) { fail :misplaced_separator }
  if @sections.is_in_item() { @ask_for_next_item(:separator) } else { @sections.begin_separator() }
}

// A row's end asks for the next item, and a separator's end goes back to write it.
fn Filler.end_item_part(edit self, tag: Tag) {
  proved require @phase is :scanning and @sections.is_in_item() and tag is :otherwise | :end

  if @sections.is_in_row() { @ask_for_next_item(tag) } else { @rewind() }
}

fn Filler.ask_for_next_item(edit self, tag: Tag) {
  proved require @phase is :scanning and @sections.is_in_row() and not @sections.is_hidden()
  proved require tag is not :list

  @scanner.recall(@sections.innermost_list().name)
  @phase = :awaiting_item(at: tag)
}

// The writer carries on from where it is, so each row is escaped by what's really before it.
fn Filler.rewind(edit self) {
  proved require @phase is :scanning and @sections.is_in_item()
  proved require @sections.innermost_list().count >= 2

  @sections.begin_row()
  @offset = @sections.innermost_list().row_offset
  @phase = :rewinding
}

fn Filler.enter_fragment(edit self) fails Problem {
  proved require @phase is :scanning and not @sections.is_hidden()

  claim if succeeds { @fragments.outer_sections() == @sections.depth }

  @fragments.enter(Inclusion {
    name: @scanner.name,
    outer_sections: @sections.depth,
    outer_offset: @offset,
  })

  @offset = 0
  @phase = :entering_fragment
}

fn Filler.end_source(edit self) {
  proved require @phase is :scanning

  // No fragment begins in a false branch, so one that's still open is this source's own.
  if @has_own_section() or @sections.is_hidden() {
    @refuse(:unclosed_section)
  } else if @fragments.depth > 0 {
    @writer.pass_boundary()
    @offset = @fragments.leave()
    @phase = :leaving_fragment
  } else {
    @phase = :ended
  }
}

// Whether a section is open that began in the template or the fragment that's being read.
fn Filler.has_own_section(self) -> Bool {
  @sections.depth > (@fragments.innermost()?.outer_sections else 0)
}

fn Filler.refuse(edit self, problem: Problem) {
  proved require @phase is :scanning

  @phase = :refused(Refusal { problem, offset: @offset })
}
