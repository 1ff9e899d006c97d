// The rules of HTML's tokenizer, as far as they decide where a value would land.
//
// They're written to be read, and only run at build time, when context.stet makes them a table.

import ./cdata { Cdata }
import ./elements { Container }
import ./landing { Landing }
import ./link { Edge }
import ./link_list { LinkList, Position }
import ./words

pub type State =
  | text
  | tag_open      // After <
  | end_tag_open  // After </
  | tag_name(Text)
  | end_tag_name(Text)
  | after_slash(Container, is_bare: Bool)  // After <title/, which is bare, or <title id="map"/
  | in_tag(Element, TagPart)
  | bang         // After <!
  | bang_dash    // After <!-
  | declaration  // Such as a doctype, which runs to the next >
  | comment(Comment)
  | code(Code, recent: Text)
  | doubtful_code(Element, recent: Text)  // A script or a style that may be read as markup
  | cdata_open(Element, matched: Size)
  | cdata(Element, Cdata)
  | unsafe_link              // The byte that leads here mustn't be written.
  | lost                     // Browsers could disagree about where this is, so no value may follow.
  | raw_text(recent: Text)   // A second reading, which only looks for a container's end tag.
  | in_reference(State)      // It's the inner state, after what may begin a character reference.
  | marked(Landmark, State)  // It's the inner state, and a landmark has just been passed.

// What reader.stet has to be told, since it depends on more than a table can remember.
pub type Landmark =
  | opens(Container)
  | self_closes(Container, is_bare: Bool)  // Its tag ends in `/>`. A bare one has only its name.
  | closes(Container)
  | script_begins
  | style_begins

// The last four are ordinary, except that it matters whether their start tags end in `/>`.
pub type Element = ordinary | script | style | animation | svg | math | foreignobject | title

pub type TagPart =
  | before_name
  | in_name(Text)
  | after_name(Attribute)
  | before_value(Attribute)
  | unquoted
  | quoted(quote: u8, Attribute)

pub type Attribute = plain | code | link(LinkList)

pub type Comment = start | start_dash | body | dash | two_dashes | dashes_bang

// In a script, `<!--` and then `<script` make a browser pass over the next `</script`.
pub type Code = style | script | commented_script | nested_script

const container_names: List<Text> = Container.all.map(container => "{container.name}")

const container_ends: List<Text> =
  Container.all.filter(each => each.may_be_text).map(each => "</{each.name}")

const known_elements: List<Text> = container_names + ["script", "style", "set", "animate"]

// A name that begins with one of these is taken for an event handler, or a framework's code.
const code_prefixes: List<Text> = ["on", "@", ":", "v-", "x-", "hx-on", "data-hx-on"]

const code_attributes: List<Text> = code_prefixes + ["style", "srcdoc"]

const link_attributes: List<Text> = [
  "href", "src", "action", "formaction", "poster", "cite", "data", "background", "xlink:href",
]

// These mean nothing on a script, a style or an animation, so the table has no states for them
// there.
const ordinary_link_attributes: List<Text> = [
  "srcset", "imagesrcset", "ping", "codebase", "longdesc", "manifest",
]

// An SVG animation can copy these into another element's link.
const animated_attributes: List<Text> = ["to", "from", "by", "values"]

const known_attributes: List<Text> = code_attributes + link_attributes
const known_in_ordinary: List<Text> = known_attributes + ordinary_link_attributes
const known_in_animation: List<Text> = known_attributes + animated_attributes

const blank = ascii_set(" \t\n\r\u{c}")
const ends_name = ascii_set(" \t\n\r\u{c}/>")

pub fn State.landmark(self) -> Landmark? {
  if self is :marked(landmark, _) { landmark } else { none }
}

pub fn State.inner(self) -> read State {
  match self {
    :in_reference(inner) | :marked(_, inner) => inner
    else => self
  }
}

// Returns none where no escape would make a value safe.
pub fn State.landing(self) -> Landing? {
  match @inner() {
    :text => Landing { place: :text }
    :in_tag(_, :quoted(_, :plain)) => Landing { place: :attribute }
    :in_tag(_, :quoted(_, :link(links))) => landing.in_link(links)
    else => none
  }
}

// Only here can the bytes of an escaped value change the state.
pub fn State.is_undecided(self) -> Bool {
  self is :in_reference(_)
    or (self is :in_tag(_, :quoted(_, :link(links))) and links.is_undecided())
}

pub fn State.at_edge(self, edge: Edge) -> State {
  if self is :marked(_, inner) { return inner }
  :in_tag(element, :quoted(quote, :link(so_far))) = @inner() else return self
  next: State = :in_tag(element, :quoted(quote, :link(so_far.at_edge(edge))))
  if self is :in_reference(_) { :in_reference(next) } else { next }
}

pub fn State.after(self, byte: u8) -> State {
  next = @inner().step(byte)
  is_in_reference = byte == '&'
    or (self is :in_reference(_) and (byte.is_letter() or byte.is_digit() or byte == '#'))
  if is_in_reference and next is :text | :in_tag(_, :quoted(_, :plain | :link(_))) {
    :in_reference(next)
  } else {
    next
  }
}

fn State.step(self, byte: u8) -> State {
  match self {
    :text => if byte == '<' { :tag_open } else { :text }
    :tag_open => match byte {
      '<' => :tag_open
      '/' => :end_tag_open
      '!' => :bang
      '?' => :declaration
      else => if byte.is_letter() {
        :tag_name(words.spell("", byte, known_elements))
      } else {
        :text
      }
    }
    :end_tag_open if byte.is_letter() => :end_tag_name(words.spell("", byte, known_elements))
    :tag_name(name) if ends_name.has(byte) => after_start_tag_name(name, byte)
    :tag_name(name) => :tag_name(words.spell(name, byte, known_elements))
    :after_slash(container, is_bare) if byte == '>' =>
      :marked(:self_closes(container, is_bare), :text)
    :after_slash(container, _) => in_tag(element_named(container.name), :before_name, byte)
    :end_tag_name(name) if ends_name.has(byte) => after_end_tag_name(name, byte)
    :end_tag_name(name) => :end_tag_name(words.spell(name, byte, known_elements))
    :in_tag(element, part) if byte == '>' and part is not :quoted(_, _) => content_of(element)
    :in_tag(element, part) => in_tag(element, part, byte)
    :bang if byte == '-' => :bang_dash
    :bang if byte == '[' => :cdata_open(:ordinary, matched: 3)
    :bang_dash if byte == '-' => :comment(:start)
    :end_tag_open | :bang | :bang_dash | :declaration => if byte == '>' {
      :text
    } else {
      :declaration
    }
    :comment(comment) => in_comment(comment, byte)
    :code(code, recent) => in_code(code, recent, byte)
    :doubtful_code(element, recent) => in_doubtful_code(element, recent, byte)
    :cdata_open(element, matched) if cdata.opener.get(matched) == byte => {
      if matched + 1 < cdata.opener.size { return :cdata_open(element, matched: matched + 1) }
      :cdata(element, cdata.start)
    }
    :cdata_open(:ordinary, _) => if byte == '>' { :text } else { :declaration }
    :cdata_open(_, _) => :lost
    :cdata(element, so_far) => match so_far.after(byte) {
      :ended => if element is :ordinary { :text } else { :doubtful_code(element, recent: "") }
      :disputed => :lost
      next => :cdata(element, next)
    }
    :unsafe_link | :lost => self
    :raw_text(recent) if ends_name.has(byte) and words.is_any(recent, container_ends) => {
      after_end_tag_name(recent.trim_prefix("</"), byte)
    }
    :raw_text(recent) => :raw_text(recent: words.slide(recent, byte, container_ends))
    :in_reference(_) | :marked(_, _) => panic("no state is wrapped twice")
  }
}

fn after_start_tag_name(name: Str, byte: u8) -> State {
  next = after_tag_name(element_named(name), byte)
  container = Container.from_name(name) else return next
  :marked(
    :opens(container),
    if byte == '/' { :after_slash(container, is_bare: true) } else { next },
  )
}

fn after_end_tag_name(name: Str, byte: u8) -> State {
  next = after_tag_name(:ordinary, byte)
  if Container.from_name(name) is some(container) {
    :marked(:closes(container), next)
  } else {
    next
  }
}

fn after_tag_name(element: Element, byte: u8) -> State {
  if byte == '>' { content_of(element) } else { in_tag(element, :before_name, byte) }
}

fn in_tag(element: Element, part: TagPart, byte: u8) -> State {
  next = part.after(byte, element)
  if next is :quoted(_, :link(links)) and links.current is :forbidden { return :unsafe_link }
  container = container_of(element) else return :in_tag(element, next)
  match next {
    :before_name if byte == '/' => :after_slash(container, is_bare: false)

    // A link means nothing on these, so they share the many states that the table has for one.
    // That hides the tag's end, so a foreignObject is taken to be empty, and the others to be open.
    :before_value(:link(_)) if element is :foreignobject =>
      :marked(:self_closes(container, is_bare: false), :in_tag(:ordinary, next))
    :before_value(:link(_)) => :in_tag(:ordinary, next)
    else => :in_tag(element, next)
  }
}

table element_named(name: Str) -> Element {
  "script"           => :script
  "style"            => :style
  "set" or "animate" => :animation
  "svg"              => :svg
  "math"             => :math
  "foreignobject"    => :foreignobject
  "title"            => :title
  else               => :ordinary
}

table container_of(element: Element) -> Container? {
  :svg           => :svg
  :math          => :math
  :foreignobject => :foreignobject
  :title         => :title
  else           => none
}

table content_of(element: Element) -> State {
  :script => :marked(:script_begins, :code(:script, recent: ""))
  :style  => :marked(:style_begins, :code(:style, recent: ""))
  else    => :text
}

fn TagPart.after(self, byte: u8, element: Element) -> TagPart {
  match self {
    :before_name | :after_name(_) | :before_value(_) if blank.has(byte) => self
    :after_name(attribute) if byte == '=' => :before_value(attribute)
    :before_name | :after_name(_) => if byte == '/' {
      :before_name
    } else {
      spell_attribute("", byte, element)
    }
    :in_name(name) if byte == '=' => :before_value(attribute_named(name))
    :in_name(name) if blank.has(byte) => :after_name(attribute_named(name))
    :in_name(name) => if byte == '/' { :before_name } else { spell_attribute(name, byte, element) }
    :before_value(attribute) => if byte is '"' | '\'' {
      :quoted(quote: byte, attribute)
    } else {
      :unquoted
    }
    :unquoted => if blank.has(byte) { :before_name } else { :unquoted }
    :quoted(quote, _) if byte == quote => :before_name
    :quoted(quote, :link(so_far)) => :quoted(quote, :link(so_far.after(byte)))
    :quoted(_, _) => self
  }
}

fn spell_attribute(name: Str, byte: u8, element: Element) -> TagPart {
  known = match element {
    :ordinary | :svg | :math | :foreignobject | :title => known_in_ordinary
    :animation => known_in_animation
    :script | :style => known_attributes
  }

  :in_name(if words.is_any(name, code_prefixes) { name } else { words.spell(name, byte, known) })
}

fn attribute_named(name: Str) -> Attribute {
  if words.is_any(name, link_attributes + ordinary_link_attributes) {
    return :link(LinkList { position: first_position(name) })
  }

  if words.is_any(name, code_attributes + animated_attributes) { :code } else { :plain }
}

table first_position(attribute: Str) -> Position {
  "srcset" or "imagesrcset" => :before_image
  "ping"                    => :before_ping
  else                      => :only_link
}

table in_comment(comment: Comment, byte: u8) -> State {
  :start or :start_dash or :two_dashes or :dashes_bang | '>' => :text
  :start                              | '-'                  => :comment(:start_dash)
  :start_dash or :dash or :two_dashes | '-'                  => :comment(:two_dashes)
  :body or :dashes_bang               | '-'                  => :comment(:dash)
  :two_dashes                         | '!'                  => :comment(:dashes_bang)
  _                                   | _                    => :comment(:body)
}

fn in_code(code: Code, recent: Str, byte: u8) -> State {
  if recent is "</script" | "</style" and ends_name.has(byte) {
    if code is :nested_script {
      :code(:commented_script, recent: "")
    } else {
      after_tag_name(:ordinary, byte)
    }
  } else if recent == "<script" and ends_name.has(byte) {
    :code(:nested_script, recent: "")
  } else if recent == "<!-" and byte == '-' {
    :code(:commented_script, recent: "--")
  } else if recent == "--" and byte == '>' {
    :code(:script, recent: "")
  } else {
    :code(code, recent: words.slide(recent, byte, markers_in(code)))
  }
}

table markers_in(code: Code) -> List<Text> {
  :style            => ["</style"]
  :script           => ["</script", "<!-"]
  :commented_script => ["</script", "<script", "--"]
  :nested_script    => ["</script", "--"]
}

// Both readings end it in the same place if it holds no tag or comment.
fn in_doubtful_code(element: Element, recent: Str, byte: u8) -> State {
  end_tag = "</{element.name}"
  if recent == end_tag and ends_name.has(byte) { return after_tag_name(:ordinary, byte) }
  if recent == "<" and byte == '!' { return :cdata_open(element, matched: 2) }

  next = words.slide(recent, byte, [end_tag])
  is_text = recent == "" or (recent == "<" and not byte.is_letter() and byte != '?')
  if is_text or next.size > recent.size { :doubtful_code(element, recent: next) } else { :lost }
}
