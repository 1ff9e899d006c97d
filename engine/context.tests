test "the table agrees with the rules for every state and byte" {
  states = reachable_states()
  expect states[text] == :text
  for position, state in states {
    context: Context = u16(position)
    expect place(context) == state.place()
    for byte in 0..256 {
      expect states[after(context, u8(byte))] == state.after(u8(byte))
    }
  }
}
