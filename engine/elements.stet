// Remembers which elements may be open, among the few that change how a browser reads what's in
// them.
//
// No tree is built, so it's sometimes in doubt whether one has begun or ended. Three questions
// depend on that, and each has to err in its own way, so each has its own tracker.
//
// - `Nesting` says whether browsers could read the page in two ways. A wrong no would let a value
//   break out. So it counts every start tag, even one that may be text or closes itself, watches
//   all the elements that may hold text at once, and keeps its doubts to the end of the page.
// - `Flow` says whether a `<br>` would serve. A wrong answer only spoils the layout, and lines have
//   to break again after an icon or a select. So it follows the likeliest reading, in which one
//   element at most holds text, the tags inside that don't count, and `<svg/>` is empty.
// - `Verbatim` says whether a reader would see a value's escapes. It can't use Nesting's xmp, which
//   would refuse values after `<textarea><xmp></textarea>`. Nor can it use Flow's, which misses the
//   one in `<noscript><iframe></noscript><xmp>`.

import ./flow { Flow }
import ./nesting { Nesting }
import ./verbatim { Verbatim }

// The content of those that may be text is followed as markup, which it is in SVG or with scripts
// turned off. Elsewhere a browser takes it for text, up to the first end tag of that name. A desc
// is never text, but it holds HTML as an SVG title does, and so is watched in the same way. A
// plaintext has no end tag to watch for.
pub table Container | may_be_text: Bool {
  title             | true
  textarea          | true
  noscript          | true
  iframe            | true
  xmp               | true
  noembed           | true
  noframes          | true
  desc              | true
  svg               | false
  foreignobject     | false
  math              | false
  select            | false
  frameset          | false
  template          | false
  table             | false
  col               | false
  datalist          | false
  plaintext         | false
}

pub type Elements {
  pub readonly nesting: Nesting = Nesting(),
  pub readonly flow: Flow = Flow(),
  pub readonly verbatim: Verbatim = Verbatim(),
}

pub fn Elements.new() -> Elements { Elements {} }

// Notes a `<` in text. This and `begin_tag` only matter while `nesting.may_be_text()`.
pub fn Elements.pass_angle(edit self) { @verbatim.pass_angle() }

pub fn Elements.begin_tag(edit self) { @nesting.begin_tag() }

pub fn Elements.open(edit self, container: Container) {
  if container is :plaintext and @verbatim.may_read_tags(@flow) { @nesting.open_plaintext() }
  @verbatim.open(container, @flow)
  @flow.open(container)
  @nesting.open(container)
}

pub fn Elements.self_close(edit self, container: Container, is_bare: Bool) {
  @flow.self_close(container)
  if is_bare { @nesting.self_close(container) }
}

pub fn Elements.close(edit self, container: Container) {
  @verbatim.close(container, @flow)
  @flow.close(container)
  @nesting.close(container)
}
