// The reasons for which a template is refused.

import ./name

pub type Problem = malformed_tag | unclosed_tag | name_too_long

pub Problem is Shown {
  fn text(self) -> Text {
    match self {
      :malformed_tag => "a tag is malformed"
      :unclosed_tag => "a tag is never closed"
      :name_too_long => "a name is longer than {name.max_size} bytes"
    }
  }
}
