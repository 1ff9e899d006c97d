// What `feed` and `feed_value` have to do, worked out a byte at a time and with no buffer to fill.
// It's only for claims. It shares the filler's rules for each byte and tag, and so only speaks for
// how input and output are cut up.

part of filler

// Where a source stops the filler: the state that it leaves, the input that's unread, and all
// that's written.
spec data Run { filler: Filler, rest: List<u8>, output: List<u8>, pause: Pause }

spec fn Run.preceded_by(self, output: [u8]) -> Run { Run { ..self, output: output + @output } }

spec fn Filler.paused(self, pause: Pause, rest: [u8]) -> Run {
  Run { filler: self, rest, output: [], pause }
}

spec fn Filler.plain_feed(self, input: [u8], is_last: Bool) -> Run {
  opaque

  decreases (
    input.size,
    Int(@phase is :scanning | :writing_brace),
    Int(not @scanner.is_between_tags()),
    Int(@phase is :writing_brace),
  )

  // A fragment is open from when it's asked for until it has ended. No call stops in the middle of
  // either, so none begins there.
  spec names = @fragments.names()

  claim result.filler.phase is not :entering_fragment | :leaving_fragment
  claim result.filler.fragments.names() == match result.pause {
    _ if @phase is :entering_fragment | :leaving_fragment => names
    :needs_fragment => names + [result.filler.scanner.name]
    :ended if names.size > 0 => names[..names.size - 1]
    else => names
  }

  match @phase {
    :scanning => {}
    :writing_brace => return @after_brace().plain_feed(input, is_last).preceded_by(['{'])
    :awaiting_value | :awaiting_lines => return @paused(:needs_value, input)
    :awaiting_condition(_) => return @paused(:needs_condition, input)
    :awaiting_item(_) => return @paused(:needs_item, input)
    :rewinding =>
      return Filler { ..self, phase: :scanning }.paused(:needs_rewind(offset: @offset), input)
    :entering_fragment => return Filler { ..self, phase: :scanning }.paused(:needs_fragment, input)
    :leaving_fragment => return Filler { ..self, phase: :scanning }.paused(:ended, input)
    :ended => return @paused(:ended, input)
    :refused(refusal) => return @paused(:refused(refusal), input)
  }

  if input.size == 0 {
    return if is_last {
      @after_end().plain_feed(input, is_last)
    } else {
      @paused(:needs_input, input)
    }
  }

  byte = input[0]
  if byte == '{' or not @scanner.is_between_tags() {
    (scanner, size, token) = @scanner.after(byte)
    return @scanned(scanner, size, token).plain_feed(input[size..], is_last)
  }

  if @sections.is_hidden() { return @advanced(1).plain_feed(input[1..], is_last) }

  reader = @writer.reader.after(byte)
  if reader.met_unsafe_link() { return @with_reader(reader).stopped_at_link(input) }
  @with_reader(reader).advanced(1).plain_feed(input[1..], is_last).preceded_by([byte])
}

spec fn Filler.plain_feed_value(self, input: [u8], is_last: Bool) -> Run {
  require @needs_value()

  if @phase is :awaiting_lines { return @plain_feed_lines(input, is_last) }
  Landed { escaped, landing } = @writer.owed_value(input)
  done = Writer().with_reader(escaped.reader).with_landing(landing).with_breaks(@writer.breaks)
  run = if escaped.reader.met_unsafe_link() {
    Filler { ..self, writer: done, phase: :scanning }.stopped_at_link(input[escaped.size..])
  } else {
    Filler { ..self, writer: done }.after_piece(is_last)
  }

  run.preceded_by(escaped.output)
}

spec fn Filler.plain_feed_lines(self, input: [u8], is_last: Bool) -> Run {
  require @phase is :awaiting_lines

  lined = @writer.owed_lines(input)
  done = Writer().with_reader(lined.reader).with_landing(@writer.landing).with_breaks(lined.breaks)
  Filler { ..self, writer: done }.after_piece(is_last).preceded_by(lined.output)
}

// All of a value's piece has been written.
spec fn Filler.after_piece(self, is_last: Bool) -> Run {
  require @needs_value() and not @writer.has_pending()

  if not is_last { return @paused(:needs_input, []) }
  ended = @writer.with_reader(@writer.reader.at_edge(@writer.landing.end()))
  Filler { ..self, writer: ended, phase: :scanning }.paused(:ended, [])
}

// The filler panics where this stops counting.
spec fn Filler.advanced(self, size: Int) -> Filler {
  require @phase is :scanning

  Filler { ..self, offset: min(@offset + max(size, 0), Int.max_value()) }
}

spec fn Filler.with_reader(self, reader: Reader) -> Filler {
  require @phase is :scanning

  Filler { ..self, writer: @writer.with_reader(reader) }
}

spec fn Filler.stopped_at_link(self, rest: [u8]) -> Run {
  require @phase is :scanning

  refusal = Refusal { problem: :unsafe_link, offset: @offset }
  Filler { ..self, phase: :refused(refusal) }.paused(:refused(refusal), rest)
}

spec fn Filler.scanned(self, scanner: Scanner, size: Int, token: Token) -> Filler {
  require @phase is :scanning

  Filler { ..self, scanner }.advanced(size).after_token(token)
}

spec fn Filler.after_brace(self) -> Filler {
  require @phase is :writing_brace

  Filler { ..self, phase: :scanning }.with_reader(@writer.reader.after('{'))
}

// A claim can't call a function that edits its argument, so these two edit a copy.
fn Filler.after_token(self, token: Token) -> Filler {
  proved require @phase is :scanning

  claim never panics
  claim result.scanner.is_between_tags() == @scanner.is_between_tags()
  claim result.scanner == @scanner or result.needs_item()
  claim if token is :nothing { result == self }
  claim if token is :invalid(_) { result.phase is :refused(_) }

  var next = self
  next.apply(token)
  next
}

fn Filler.after_end(self) -> Filler {
  proved require @phase is :scanning

  claim never panics
  claim result.scanner.is_between_tags()
  claim if @scanner.is_between_tags() { result.phase is not :scanning | :writing_brace }

  var next = self
  if next.scanner.is_between_tags() { next.end_source() } else { next.apply(next.scanner.finish()) }
  next
}
