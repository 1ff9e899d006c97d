// Remembers which elements may be open, among the few that change how a browser reads what's in
// them. It builds no tree, so where it can't tell whether one has ended, it says that it may not
// have.

// The content of those that may be text is followed as markup, which it is in SVG or with scripts
// turned off. Elsewhere a browser takes it for text, up to the first end tag of that name. A desc
// is never text, but it holds HTML as an SVG title does, and so is watched in the same way. A
// plaintext has no end tag to watch for.
pub table Container | may_be_text: Bool {
  title             | true
  textarea          | true
  noscript          | true
  iframe            | true
  xmp               | true
  noembed           | true
  noframes          | true
  desc              | true
  svg               | false
  foreignobject     | false
  math              | false
  select            | false
  frameset          | false
  template          | false
  table             | false
  col               | false
  datalist          | false
  plaintext         | false
}

pub type Nesting {
  text_containers: u16 = 0,  // Each that's open has a bit.
  self_closed: u16 = 0,      // Those of them that hold text, or in SVG nothing.
  svg_depth: u8 = 0,
  has_select: Bool = false,
  may_start_template: Bool = false,
  is_unsure: Bool = false,  // From here on, any script or style may be read as markup.
}

pub fn Nesting.new() -> Nesting { Nesting {} }

pub fn Nesting.may_be_text(self) -> Bool { @text_containers != 0 }

pub fn Nesting.may_be_text_of(self, container: Container) -> Bool {
  (@text_containers & bit_of(container)) != 0
}

// SVG and MathML read a script's content as markup. So does a browser that ignores its start tag,
// as it does in a frameset, or in a template that begins with a col.
pub fn Nesting.script_may_be_markup(self) -> Bool { @svg_depth > 0 or @is_unsure }

// Older browsers also ignore a style's start tag in a select.
pub fn Nesting.style_may_be_markup(self) -> Bool { @script_may_be_markup() or @has_select }

// Notes any start tag. One that's HTML inside SVG can make a browser ignore the `</svg>`.
pub fn Nesting.begin_tag(edit self) {
  holds_html = bit_of(:title) | bit_of(:desc)
  if @svg_depth > 0 and (@text_containers & ~@self_closed & holds_html) != 0 { @is_unsure = true }
}

pub fn Nesting.open(edit self, container: Container) {
  @text_containers |= bit_of(container)
  @self_closed &= ~bit_of(container)
  match container {
    :svg if @svg_depth < 255 => @svg_depth += 1
    :svg | :foreignobject | :math | :frameset => @is_unsure = true
    :select => @has_select = true
    :template => @may_start_template = true
    :table if not @may_be_text() => @may_start_template = false
    :col if @may_start_template => @is_unsure = true
    else => {}
  }
}

// HTML ignores the slash in `<title/>`, so the element may still be open.
pub fn Nesting.self_close(edit self, container: Container) { @self_closed |= bit_of(container) }

pub fn Nesting.close(edit self, container: Container) {
  @text_containers &= ~bit_of(container)
  match container {
    :svg if @svg_depth > 0 => @svg_depth -= 1
    :template => @may_start_template = true  // There may be another around it.
    else => {}
  }
}

fn bit_of(container: Container) -> u16 {
  if container.may_be_text { u16(1) << Int(container) } else { 0 }
}
