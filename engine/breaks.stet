// Counts a value's line breaks, and holds them back until some text follows. Those at its end
// mustn't be written, and the filler keeps none of the caller's bytes.

pub type Breaks {
  pub readonly held: Int = 0,
  pub readonly has_text: Bool = false,
  pub readonly is_after_cr: Bool = false,
} where held >= 0

pub fn Breaks.new() -> Breaks { Breaks {} }

pub const after_text = Breaks { has_text: true }

pub fn Breaks.after(self, byte: u8) -> Breaks {
  require byte is '\r' | '\n'

  claim result == @plain_after(byte)

  if not @has_text { return self }
  if byte == '\n' and @is_after_cr { return Breaks { ..self, is_after_cr: false } }
  held = @held.checked_add(1) else panic("no value has 2^63 line breaks in a row")
  Breaks { ..self, held, is_after_cr: byte == '\r' }
}

// The filler panics where this stops counting.
pub spec fn Breaks.plain_after(self, byte: u8) -> Breaks {
  if not @has_text { return self }
  is_new = byte == '\r' or not @is_after_cr
  Breaks { ..self, held: min(@held + Int(is_new), Int.max_value()), is_after_cr: byte == '\r' }
}

pub fn Breaks.less_one(self) -> Breaks {
  require @held > 0

  Breaks { ..self, held: @held - 1 }
}
