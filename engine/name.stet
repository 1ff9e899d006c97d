// The name in a tag. It's stored inline, since it may arrive in pieces that the caller then reuses.

pub const max_size = 64

pub type Name { bytes: [Ascii; max_size] = [0; max_size], size: Size = 0 } where size <= max_size

pub fn Name.new() -> Name { Name {} }

pub fn Name.text(self) -> Str { @bytes[..@size].as_str() }

pub fn Name.is_full(self) -> Bool { @size == max_size }

pub fn Name.clear(edit self) { @size = 0 }

pub fn Name.push(edit self, byte: Ascii) {
  require not @is_full()

  @bytes[@size] = byte
  @size += 1
}
