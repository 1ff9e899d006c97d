// Remembers whether the page may be inside an xmp or past a plaintext. A browser decodes nothing
// there, so a reader would see a value's escapes.

import ./landing { Place }
import ./nesting { Container }

// The element opens at the end of its name, and its own attributes are still decoded. They have
// ended once the page is in text, or has had another `<`.
pub type Verbatim { element: Container? = none, is_past_start_tag: Bool = false }

pub fn Verbatim.new() -> Verbatim { Verbatim {} }

pub fn Verbatim.shows_escapes(self, place: Place) -> Bool {
  @element is not none and (@is_past_start_tag or place is :text)
}

// Nothing ends a plaintext.
pub fn Verbatim.open(edit self, element: Container) {
  if @element != :plaintext { @element = element }
}

pub fn Verbatim.begin_tag(edit self) { @is_past_start_tag = @element is not none }

pub fn Verbatim.close_xmp(edit self) {
  if @element == :xmp { self = Verbatim() }
}
