test "the table agrees with the rules for every state and byte" {
  states = reachable_states()
  expect states[text] == :text and states[unsafe_link] == :unsafe_link
  for position, state in states {
    context: Context = u16(position)
    expect place(context) == state.place() and is_in_scheme(context) == state.is_in_scheme()
    expect states[at_placeholder(context)] == state.at_placeholder()
    for byte in 0..256 {
      expect states[after(context, u8(byte))] == state.after(u8(byte))
    }
  }
}

test "a brace is never what makes a link unsafe" {
  for position in 0..reachable_states().size {
    context: Context = u16(position)
    expect context == unsafe_link or after(context, '{') != unsafe_link
  }
}
