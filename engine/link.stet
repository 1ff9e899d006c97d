// The rules for a link's start, which decides whether following it runs a script, and which host it
// leads to.
//
// Output can't be taken back, but a scheme means nothing until its colon. So its letters are
// written as they come, and the colon is where it's judged.

part proofs/schemes, proofs/hosts

import ./words

// A browser looks for a host after these.
const web_schemes: List<Text> = ["http", "https"]

// A value may only choose one of these.
const safe_schemes: List<Text> = ["http", "https", "mailto", "tel"]

// The template may write any scheme, such as an app's own, but no value may follow one of these. A
// browser undoes percent-encoding before it runs them.
const script_schemes: List<Text> = ["javascript", "vbscript", "data"]

const known_schemes: List<Text> = safe_schemes + script_schemes

// `has_value` says that a placeholder came before the scheme was settled. Past the scheme, it says
// that a value has just begun or ended.
pub type Link =
  | in_scheme(Text, has_value: Bool)
  | after_colon(has_value: Bool)  // Of a web scheme
  | after_slash(has_value: Bool)  // A second slash would turn the path into a host.
  // A slash follows `http:` and an edge. Without a second, its path would be the host.
  | needs_slash(has_value: Bool)
  | before_host(has_value: Bool)  // A browser skips any more slashes, even the one of a path.
  // Only slashes and character references have come, so a host may not have begun yet.
  | obscured(is_in_reference: Bool, is_in_host: Bool)
  | in_host(Host)
  | after_ampersand(has_value: Bool)
  | settled  // It has a harmless scheme or is relative, and is past any host.
  | script
  | forbidden  // The byte that leads here mustn't be written.
  // These are the inner link, but watch for a slash that would join those before a boundary.
  | after_boundary(Link)
  | boundary_ampersand(Link)
  // So are these, but a value here may be a path. The second is at its start, after an empty base.
  | after_base(Link)
  | before_path(Link)

// How a host ends so far. `is_empty` says that a value has left all of the host empty.
pub type Host =
  | unfinished  // It ends in `.`, `-` or `:`, so a value may add to it.
  | whole
  | needs_path  // It's whole, and the value after it has written nothing yet.
  | in_value(is_empty: Bool)
  | after_value(is_empty: Bool)  // Another value could be meant as more of it, or as a path.
  | after_ampersand(is_empty: Bool)

pub type Edge =
  | value_start
  | value_end
  | base_end  // It's the end of a link's first value, which is empty or has a `/` as a path does.
  | boundary  // A section, a branch, a row or a fragment begins or ends.

pub const start: Link = :in_scheme("", has_value: false)

fn Link.inner(self) -> read Link {
  match self {
    :after_boundary(inner) | :boundary_ampersand(inner) => inner
    :after_base(inner) | :before_path(inner) => inner
    else => self
  }
}

pub fn Link.at_edge(self, edge: Edge) -> Link {
  match edge {
    :value_start if self is :after_base(:in_scheme(_, _)) => :before_path(@inner())
    :value_start | :value_end => @inner().at_placeholder(edge)
    :base_end => @inner().at_placeholder(:value_end).as_base()
    :boundary => @at_boundary()
  }
}

// A base's slashes only make a path if it has got past any host.
fn Link.as_base(self) -> Link {
  if self is :settled or self == :in_scheme("", has_value: true) { :after_base(self) } else { self }
}

// What was left out here may have kept two slashes apart, as an empty value may.
fn Link.at_boundary(self) -> Link {
  match self {
    :after_colon(false) | :after_slash(false) | :before_host(false) | :obscured(_, _) =>
      :after_boundary(self)
    :needs_slash(_) => :needs_slash(has_value: true)
    else => self
  }
}

fn Link.at_placeholder(self, edge: Edge) -> Link {
  match self {
    :in_scheme(scheme, _) => :in_scheme(scheme, has_value: true)
    :after_colon(_) => :after_colon(has_value: true)
    :after_slash(_) => :after_slash(has_value: true)
    :needs_slash(_) => :needs_slash(has_value: true)
    :before_host(_) if edge is :value_start => :in_host(:in_value(is_empty: true))
    :before_host(_) => :before_host(has_value: true)
    :obscured(_, _) if edge is :value_start => :after_slash(has_value: true)
    // A value's only reference is `&amp;`, which hides nothing.
    :obscured(_, is_in_host) => if is_in_host { :in_host(:whole) } else { :settled }
    :in_host(host) => :in_host(host.at_placeholder(edge))
    else => self
  }
}

fn Host.at_placeholder(self, edge: Edge) -> Host {
  match self {
    :unfinished if edge is :value_start => :in_value(is_empty: false)
    :whole | :needs_path => if edge is :value_start { :needs_path } else { :whole }
    :in_value(is_empty) if edge is :value_end => :after_value(is_empty)
    else => self
  }
}

pub fn Link.after(self, byte: u8) -> Link {
  match self {
    :after_boundary(inner) => match byte {
      '\t' | '\n' | '\r' => self
      '/' | '\\' => if inner is :after_colon(_) {
        :needs_slash(has_value: false)
      } else {
        :forbidden
      }
      '&' => :boundary_ampersand(inner.step(byte))
      else => inner.step(byte)
    }
    :boundary_ampersand(_) if may_hide_slash(byte) => :forbidden
    :before_path(_) if byte == '/' => :after_slash(has_value: true)
    else => @inner().step(byte)
  }
}

fn Link.step(self, byte: u8) -> Link {
  // A browser drops tabs and line breaks anywhere, and other blanks at the start.
  if byte is '\t' | '\n' | '\r' and self is not :after_ampersand(_) { return self }
  match self {
    :in_scheme(scheme, has_value) => match byte {
      0..=' ' if scheme.is_empty() => self
      'a'..='z' | 'A'..='Z' => :in_scheme(words.spell(scheme, byte, known_schemes), has_value)
      '0'..='9' | '+' | '-' | '.' if not scheme.is_empty() => :in_scheme(words.other, has_value)
      ':' if not scheme.is_empty() => judge(scheme, has_value)
      '/' | '\\' if scheme.is_empty() => :after_slash(has_value: false)
      '&' => :after_ampersand(has_value)
      else => :settled
    }
    :after_colon(has_value) => match byte {
      '/' | '\\' if has_value => :needs_slash(has_value: false)
      '/' | '\\' => :after_slash(has_value: false)
      '&' if has_value => :after_ampersand(has_value)
      '&' => :obscured(is_in_reference: true, is_in_host: false)
      else => :settled
    }
    :needs_slash(has_value) => match byte {
      '/' | '\\' if not has_value => :before_host(has_value: false)
      '?' | '#' => :settled
      else => :forbidden
    }
    :after_slash(has_value) => match byte {
      '/' | '\\' => if has_value { :forbidden } else { :before_host(has_value: false) }
      '&' if has_value => :after_ampersand(has_value)
      '&' => :obscured(is_in_reference: true, is_in_host: false)
      else => :settled
    }
    :before_host(has_value) => match byte {
      '/' | '\\' => if has_value { :forbidden } else { self }
      '&' if has_value => :in_host(:after_ampersand(is_empty: true))
      '&' => :obscured(is_in_reference: true, is_in_host: true)
      else => Host.unfinished.after(byte)
    }
    :obscured(is_in_reference, is_in_host) => match byte {
      'a'..='z' | 'A'..='Z' | '0'..='9' | '#' if is_in_reference => self
      ';' if is_in_reference => :obscured(is_in_reference: false, is_in_host)
      '&' => :obscured(is_in_reference: true, is_in_host)
      '/' | '\\' => :obscured(is_in_reference: false, is_in_host: false)
      else => if is_in_host { Host.unfinished.after(byte) } else { :settled }
    }
    :in_host(host) => host.after(byte)
    :after_ampersand(has_value) if may_hide_syntax(byte) => if has_value {
      :forbidden
    } else {
      :script
    }
    :after_ampersand(_) => :settled
    :settled | :script | :forbidden => self
    // `after` has unwrapped these, and no link is wrapped twice.
    :after_boundary(_) | :boundary_ampersand(_) | :after_base(_) | :before_path(_) => :forbidden
  }
}

fn Host.after(self, byte: u8) -> Link {
  if self is :needs_path {
    return if byte is '/' | '?' | '#' { :settled } else { :forbidden }
  }

  if self is :after_ampersand(true) and may_hide_syntax(byte) { return :forbidden }

  is_empty = self is :in_value(true) | :after_value(true)
  match byte {
    '/' | '\\' if is_empty => :forbidden
    '#' if self is :after_ampersand(_) => :in_host(:whole)  // It's in a character reference.
    '/' | '\\' | '?' | '#' => :settled
    _ if self is :in_value(_) => :in_host(:in_value(is_empty: false))
    '&' => :in_host(:after_ampersand(is_empty))
    '.' | '-' | ':' => :in_host(:unfinished)
    else => :in_host(:whole)
  }
}

pub fn Link.takes_value(self) -> Bool {
  @inner() is not :after_ampersand(_) | :obscured(_, true) | :script | :forbidden
    and self is not :in_host(:after_value(_) | :after_ampersand(_))
}

// A value here is all of a link, or all that follows its host.
pub fn Link.keeps_punctuation(self) -> Bool { self == start or self is :in_host(:whole) }

// Whether a value here could help to decide the link's scheme or its host.
pub fn Link.is_undecided(self) -> Bool {
  @takes_value() and self is not :settled | :in_host(:in_value(false))
}

fn judge(scheme: Str, has_value: Bool) -> Link {
  if has_value and not words.is_any(scheme, safe_schemes) { return :forbidden }
  if words.is_any(scheme, web_schemes) { return :after_colon(has_value: false) }
  if words.is_any(scheme, script_schemes) { :script } else { :settled }
}

// Whether a character reference that begins with this byte could spell a slash or part of a scheme,
// as `&#47;` and `&colon;` do. None that begins with "a" can, which lets `&amp;` through.
fn may_hide_syntax(byte: u8) -> Bool { byte == '#' or (byte.is_letter() and byte != 'a') }

// Whether one could spell a slash, or a blank that's dropped before one. Those with a name are
// `&sol;`, `&bsol;`, `&Tab;` and `&NewLine;`.
fn may_hide_slash(byte: u8) -> Bool { byte is '#' | 's' | 'b' | 'T' | 'N' }
