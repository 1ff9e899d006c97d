// The reasons for which a template is refused.

import ./fragments
import ./name
import ./sections

pub type Problem =
  | malformed_tag
  | unclosed_tag
  | name_too_long
  | no_open_section
  | second_else
  | unclosed_section
  | sections_too_deep
  | includes_itself
  | fragments_too_deep
  | misplaced_value
  | unsafe_link
  | misplaced_separator

pub Problem is Shown {
  fn text(self) -> Text {
    match self {
      :malformed_tag => "a tag is malformed"
      :unclosed_tag => "a tag is never closed"
      :name_too_long => "a name is longer than {name.max_size} bytes"
      :no_open_section => "an else or an end is outside any section"
      :second_else => "a section has a second else"
      :unclosed_section => "a section is never closed"
      :sections_too_deep => "sections are nested more than {sections.max_depth} deep"
      :includes_itself => "a fragment includes itself"
      :fragments_too_deep => "fragments are nested more than {fragments.max_depth} deep"
      :misplaced_value => "a placeholder is where no escape would make its value safe"
      :unsafe_link => "a value could give a link an unsafe scheme, or change its host"
      :misplaced_separator => "a separator doesn't end a list's row"
    }
  }
}
