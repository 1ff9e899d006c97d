// Remembers the open elements that could make browsers read the page in different ways. Where it
// can't tell whether one has ended, it says that it may not have.

import ./elements { Container }

pub type Nesting {
  text_containers: u32 = 0,  // Each that's open has a bit.
  self_closed: u32 = 0,      // Those of them that hold text, or in SVG nothing.
  svg_depth: u8 = 0,
  has_select: Bool = false,
  may_start_template: Bool = false,
  is_unsure: Bool = false,  // From here on, any script or style may be read as markup.
}

pub fn Nesting.new() -> Nesting { Nesting {} }

pub fn Nesting.may_be_text(self) -> Bool { @text_containers != 0 }

// Whether this element's end tag may be the end of some text.
pub fn Nesting.may_end_text(self, container: Container) -> Bool {
  (@text_containers & ended_by(container)) != 0
}

// SVG and MathML read a script's content as markup. So does a browser that ignores its start tag,
// as it does in a frameset, or in a template that begins with a col.
pub fn Nesting.script_may_be_markup(self) -> Bool { @svg_depth > 0 or @is_unsure }

// Older browsers also ignore a style's start tag in a select.
pub fn Nesting.style_may_be_markup(self) -> Bool { @script_may_be_markup() or @has_select }

// Notes any start tag. One that's HTML inside SVG can make a browser ignore the `</svg>`.
pub fn Nesting.begin_tag(edit self) {
  holds_html = bit_of(:title) | bit_of(:desc)
  if @svg_depth > 0 and (@text_containers & ~@self_closed & holds_html) != 0 { @is_unsure = true }
}

pub fn Nesting.open(edit self, container: Container) {
  if container.may_be_text { @text_containers |= bit_of(container) }
  @self_closed &= ~bit_of(container)
  match container {
    :svg if @svg_depth < 255 => @svg_depth += 1
    :svg | :foreignobject | :math | :frameset => @is_unsure = true
    :select => @has_select = true
    :template => @may_start_template = true
    :table if not @may_be_text() => @may_start_template = false
    :col if @may_start_template => @is_unsure = true
    else => {}
  }
}

// A plaintext holds text too. It has no end tag to clear up a doubt, so it only counts if it may be
// a tag.
pub fn Nesting.open_plaintext(edit self) { @text_containers |= bit_of(:plaintext) }

// HTML ignores the slash in `<title/>`, so the element may still be open.
pub fn Nesting.self_close(edit self, container: Container) { @self_closed |= bit_of(container) }

pub fn Nesting.close(edit self, container: Container) {
  @text_containers &= ~ended_by(container)
  match container {
    :svg if @svg_depth > 0 => @svg_depth -= 1
    :template => @may_start_template = true  // There may be another around it.
    else => {}
  }
}

// Nothing really ends a plaintext. It's watched for `</xmp>` all the same, which is only cautious:
// that refuses `<plaintext title="</xmp>" id="{{x}}">`, and Verbatim refuses any later value.
table ended_by(container: Container) -> u32 {
  :xmp       => bit_of(:xmp) | bit_of(:plaintext)
  :plaintext => 0
  else       => bit_of(container)
}

// There's a bit for every container, so their order doesn't matter.
fn bit_of(container: Container) -> u32 { u32(1) << Int(container) }
