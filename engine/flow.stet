// Remembers whether the page's text is where a `<br>` would serve as a line break.

import ./elements { Container }

// A count that gets this far stays there, so that it never ends too soon.
const max_depth = 255

type Content =
  | markup
  | text_of(Container)  // That shows any tag as text, up to its own end tag.
  | unknown             // There's no telling where some text ends, so it's taken never to.

pub type Flow {
  content: Content = :markup,
  dropped_by: Container? = none,  // It shows no `<br>`, and so would join the words around one.

  // A `<br>` would end these, and spill the rest of their content into the page.
  svg_depth: u8 = 0,
  math_depth: u8 = 0,
  outer_svgs: u8 = 0,  // So many of them are outside an open foreignObject, which holds HTML again.

  // It may be HTML's title, since a tag such as `<p>` ends an SVG. So `</svg>` may not end it.
  has_svg_title: Bool = false,
}

pub fn Flow.new() -> Flow { Flow {} }

pub fn Flow.takes_br(self) -> Bool {
  not @is_in_text() and @dropped_by is none and @is_html() and not @has_svg_title
}

pub fn Flow.is_in_text(self) -> Bool { @content is not :markup }

pub fn Flow.is_html(self) -> Bool { @svg_depth == @outer_svgs and @math_depth == 0 }

pub fn Flow.open(edit self, container: Container) {
  if @is_in_text() {
    if not @is_html() { @content = :unknown }  // In SVG this may be a tag after all.
    return
  }

  match container {
    :title if not @is_html() and not @has_svg_title => @has_svg_title = true
    :title | :textarea | :iframe | :xmp | :noembed | :noframes | :plaintext =>
      @content = :text_of(container)
    :select | :datalist | :frameset => if @dropped_by is none { @dropped_by = container }
    :svg => if @svg_depth < max_depth { @svg_depth += 1 }
    :math => if @math_depth < max_depth { @math_depth += 1 }
    :foreignobject => if @svg_depth < max_depth { @outer_svgs = @svg_depth }

    // A noscript's content is markup whenever it's shown.
    :noscript | :desc | :template | :table | :col => {}
  }
}

// HTML ignores the slash in its own elements' tags.
pub fn Flow.self_close(edit self, container: Container) {
  if not @is_in_text() and container is :svg | :math | :foreignobject | :title { @close(container) }
}

pub fn Flow.close(edit self, container: Container) {
  match container {
    :plaintext => {}  // Nothing ends it.
    _ if @content == :text_of(container) => @content = :markup
    _ if @is_in_text() => {}
    _ if @dropped_by == container => @dropped_by = none
    :title => @has_svg_title = false
    :foreignobject => @outer_svgs = 0
    :svg if @outer_svgs < @svg_depth < max_depth => @svg_depth -= 1
    :math if 0 < @math_depth < max_depth => @math_depth -= 1
    else => {}
  }
}
