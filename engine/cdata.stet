// Follows a CDATA section. SVG reads one up to `]]>`, but HTML takes it for a comment that ends at
// the first `>`, or for part of a script.

pub const opener = "<![CDATA["

type Recent = other | bracket | two_brackets | angle

pub type Cdata =
  | inside(Recent, is_past_comment: Bool)
  | ended
  | disputed  // HTML could find a tag here, and SVG wouldn't.

pub const start: Cdata = :inside(:other, is_past_comment: false)

pub fn Cdata.after(self, byte: u8) -> Cdata {
  :inside(recent, is_past_comment) = self else return self
  match byte {
    ']' if recent is :bracket | :two_brackets => :inside(:two_brackets, is_past_comment)
    ']' => :inside(:bracket, is_past_comment)
    '>' if recent is :two_brackets => :ended
    '>' => :inside(:other, is_past_comment: true)
    '<' if is_past_comment => :disputed
    '<' => :inside(:angle, is_past_comment)
    '/' | '!' if recent is :angle => :disputed
    else => :inside(:other, is_past_comment)
  }
}
