import ./escapes { breaks_out }

test "the table agrees with the rules for every state and byte" {
  states = reachable_states()
  expect states[text] == :text and states[unsafe_link] == :unsafe_link
  expect states[lost] == :lost and states[raw_text] == :raw_text(recent: "")
  expect states[tag_open] == :tag_open
  expect states[doubtful_script] == :doubtful_code(:script, recent: "")
  expect states[doubtful_style] == :doubtful_code(:style, recent: "")
  for position, state in states {
    context: Context = u16(position)
    expect landmark(context) == state.landmark()
    expect has_landmark(context) == (state.landmark() is not none)
    expect landing(context) == state.landing() and place(context) == state.landing()?.place
    expect is_undecided(context) == state.is_undecided()
    expect is_in_reference(context) == (state is :in_reference(_))
    for edge in Edge.all { expect states[at_edge(context, edge)] == state.at_edge(edge) }

    for byte in 0..256 {
      expect states[after(context, u8(byte))] == state.after(u8(byte))
    }
  }
}

test "a brace only makes a link unsafe where any other ordinary byte would" {
  for position in 0..reachable_states().size {
    context: Context = u16(position)
    expect (after(context, '{') == unsafe_link) == (after(context, '_') == unsafe_link)
  }
}

// The writer relies on this, since it only follows a value's bytes where they may decide something.
test "no byte that a value may write takes any state out of its place" {
  states = reachable_states()
  for state in states {
    found = state.landing()?.place else continue
    inside = state.at_edge(:value_start)
    for byte in 0..256 {
      if breaks_out(found, u8(byte)) { continue }
      next = inside.after(u8(byte))
      if inside.inner().is_undecided() {
        expect next.inner() is :in_tag(_, :quoted(_, :link(_))) | :unsafe_link
      } else if inside.is_undecided() or byte == '&' {
        expect next.inner() == inside.inner()
      } else {
        expect next == inside
      }
    }
  }
}

// It relies on this too, for the `&` that begins an escape.
test "no escape leaves a character reference unfinished" {
  for position, state in reachable_states() {
    found = state.landing()?.place else continue
    for byte in 0..256 {
      escape = if state is :in_reference(_) {
        escapes.ending_reference(found, u8(byte))
      } else {
        escapes.for_place(found)[byte]
      }

      var context = at_edge(u16(position), :value_start)
      for written in escape.word.le_bytes()[..escape.size] { context = after(context, written) }
      expect not is_in_reference(context)
    }
  }
}
