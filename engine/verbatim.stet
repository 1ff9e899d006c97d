// Remembers whether the page may be inside an xmp or past a plaintext. A browser decodes nothing
// there, so a reader would see a value's escapes.

import ./elements { Container }
import ./flow { Flow }
import ./landing { Place }

// With scripts on, a noscript's end tag also ends an element that's open inside it.
type Noscript = closed | open | ended_in_text

// The element opens at the end of its name, and its own attributes are still decoded. They have
// ended once the page is in text, or has had another `<`.
pub type Verbatim {
  element: Container? = none,
  is_past_start_tag: Bool = false,
  noscript: Noscript = :closed,
}

pub fn Verbatim.new() -> Verbatim { Verbatim {} }

pub fn Verbatim.shows_escapes(self, place: Place) -> Bool {
  @element is not none and (@is_past_start_tag or place is :text)
}

// Whether any browser may take a tag here for one, and not for text.
pub fn Verbatim.may_read_tags(self, flow: Flow) -> Bool {
  not flow.is_in_text() or not flow.is_html() or @noscript is :ended_in_text
}

pub fn Verbatim.pass_angle(edit self) { @is_past_start_tag = @element is not none }

// Here and in `close`, `flow` is as it was before the tag.
pub fn Verbatim.open(edit self, container: Container, flow: Flow) {
  match container {
    :xmp if @element == :plaintext => {}  // Nothing ends a plaintext.
    :xmp | :plaintext if @may_read_tags(flow) => @element = container
    :noscript if @noscript is :closed and not flow.is_in_text() => @noscript = :open
    else => {}
  }
}

pub fn Verbatim.close(edit self, container: Container, flow: Flow) {
  match container {
    :xmp if @element == :xmp => self = Verbatim { noscript: @noscript }
    :noscript if @noscript is :open => @noscript = if flow.is_in_text() {
      :ended_in_text
    } else {
      :closed
    }
    else => {}
  }
}
