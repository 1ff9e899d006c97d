// Remembers whether the page's text is where a `<br>` would serve as a line break.
//
// nesting.stet can't say. Its doubts last to the end of the page, so that no escape is ever wrong,
// but lines have to break again after an icon or a select.

import ./nesting { Container }

// A count that gets this far stays there, so that it never ends too soon.
const max_depth = 255

// With scripts on, a noscript's end tag also ends an element that's open inside it.
type Noscript = closed | open | ended_in_text

pub type Flow {
  text_of: Container? = none,     // It shows any tag as text, up to its own end tag.
  dropped_by: Container? = none,  // It shows no `<br>`, and so would join the words around one.

  // A `<br>` would end these, and spill the rest of their content into the page.
  svg_depth: u8 = 0,
  math_depth: u8 = 0,
  outer_svgs: u8 = 0,  // So many of them are outside an open foreignObject, which holds HTML again.

  // It may be HTML's title, since a tag such as `<p>` ends an SVG. So `</svg>` may not end it.
  has_svg_title: Bool = false,

  noscript: Noscript = :closed,
}

pub fn Flow.new() -> Flow { Flow {} }

pub fn Flow.takes_br(self) -> Bool {
  @text_of is none and @dropped_by is none and @is_html() and not @has_svg_title
}

// Whether a browser may take a tag here for one, and not for text.
pub fn Flow.may_read_tags(self) -> Bool {
  @text_of is none or not @is_html() or @noscript is :ended_in_text
}

pub fn Flow.open(edit self, container: Container) {
  if @text_of is not none {
    // In SVG this may be a tag after all, and then there's no telling where the text ends.
    if not @is_html() { @text_of = :plaintext }
    return
  }

  match container {
    :title if not @is_html() and not @has_svg_title => @has_svg_title = true
    :title | :textarea | :iframe | :xmp | :noembed | :noframes | :plaintext => @text_of = container
    :select | :datalist | :frameset => if @dropped_by is none { @dropped_by = container }
    :svg => if @svg_depth < max_depth { @svg_depth += 1 }
    :math => if @math_depth < max_depth { @math_depth += 1 }
    :foreignobject => if @svg_depth < max_depth { @outer_svgs = @svg_depth }

    // A noscript's content is markup whenever it's shown.
    :noscript => if @noscript is :closed { @noscript = :open }
    :desc | :template | :table | :col => {}
  }
}

// HTML ignores the slash in its own elements' tags.
pub fn Flow.self_close(edit self, container: Container) {
  if @text_of is none and container is :svg | :math | :foreignobject | :title { @close(container) }
}

pub fn Flow.close(edit self, container: Container) {
  match container {
    :plaintext => {}  // Nothing ends it.
    :noscript if @noscript is :open => @noscript = if @text_of is none {
      :closed
    } else {
      :ended_in_text
    }
    _ if @text_of == container => @text_of = none
    _ if @text_of is not none => {}
    _ if @dropped_by == container => @dropped_by = none
    :title => @has_svg_title = false
    :foreignobject => @outer_svgs = 0
    :svg if @outer_svgs < @svg_depth < max_depth => @svg_depth -= 1
    :math if 0 < @math_depth < max_depth => @math_depth -= 1
    else => {}
  }
}

fn Flow.is_html(self) -> Bool { @svg_depth == @outer_svgs and @math_depth == 0 }
