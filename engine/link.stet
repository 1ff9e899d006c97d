// The rules for a link's start, which decides whether following it runs a script, and which host it
// leads to.
//
// Output can't be taken back, but a scheme means nothing until its colon. So its letters are
// written as they come, and the colon is where it's judged.

part proofs/urls, proofs/agreement, proofs/schemes, proofs/hosts

import ./words

// A browser looks for a host after these.
const web_schemes: List<Text> = ["http", "https"]

// A value may only choose one of these.
const safe_schemes: List<Text> = ["http", "https", "mailto", "tel"]

// The template may write any scheme, such as an app's own, but no value may follow one of these. A
// browser undoes percent-encoding before it runs them.
const script_schemes: List<Text> = ["javascript", "vbscript", "data"]

const known_schemes: List<Text> = safe_schemes + script_schemes

// `has_value` says that a placeholder has come, so the template isn't trusted with the scheme.
pub type Link =
  | in_scheme(Text, has_value: Bool)
  | after_ampersand(has_value: Bool)  // A character reference here could hide a colon or a slash.
  | in_slashes(Slashes, Gap)
  // Only slashes and character references have come, so a host may not have begun yet.
  | obscured(is_in_reference: Bool, is_in_host: Bool, Gap)
  | parted_ampersand(is_in_host: Bool)  // It's obscured, and its last `&` followed a boundary.
  | in_host(Host)
  | settled  // It has a harmless scheme or is relative, and is past any host.
  | script
  | forbidden         // The byte that leads here mustn't be written.
  // These are for `{{base}}{{path}}`, whose rule is at the top of landing.stet.
  | after_base        // It's settled, and a value here may be a path.
  | after_empty_base  // It's still empty, and a value here may be a path.
  | before_path       // That value has begun, after an empty base.

// The slashes that a link begins with, after any web scheme.
pub type Slashes =
  | zero          // It's only `http:` or `https:`.
  | one           // A second would turn the path into a host.
  | needs_second  // It's `http:`, a gap and a slash. Without a second, its path would be the host.
  | two           // A browser skips any more, even the slash of a path.

// The edge that has just passed, which is a gap until the next byte that a browser keeps. What was
// left out there may have been meant to keep two slashes apart. A value outranks a boundary.
pub type Gap = closed | boundary | value

// How a host ends so far. `is_empty` says that a value has left all of the host empty.
pub type Host =
  | unfinished  // It ends in `.`, `-` or `:`, so a value may add to it.
  | whole
  | needs_path  // It's whole, and the value after it has written nothing yet.
  | in_value(is_empty: Bool)
  | after_value(is_empty: Bool)  // Another value could be meant as more of it, or as a path.
  | after_ampersand(is_empty: Bool)

pub type Edge =
  | value_start
  | value_end
  | base_end  // It's the end of a link's first value, which is empty or has a `/` as a path does.
  | boundary  // A section, a branch, a row or a fragment begins or ends.

pub const start: Link = :in_scheme("", has_value: false)

pub fn Link.at_edge(self, edge: Edge) -> Link {
  match edge {
    :value_start | :value_end => @at_placeholder(edge)
    :base_end => @at_placeholder(:value_end).as_base()
    :boundary => @at_boundary()
  }
}

// A base's slashes only make a path if it has got past any host.
table Link.as_base(self) -> Link {
  :settled          => :after_base
  :in_scheme("", _) => :after_empty_base
  else              => self
}

fn Link.at_boundary(self) -> Link {
  match self {
    :in_slashes(slashes, :closed) => :in_slashes(slashes, :boundary)
    :obscured(is_in_reference, is_in_host, _) => :obscured(is_in_reference, is_in_host, :boundary)
    else => self
  }
}

fn Link.at_placeholder(self, edge: Edge) -> Link {
  is_start = edge is :value_start
  match self {
    :in_scheme(scheme, _) => :in_scheme(scheme, has_value: true)
    :in_slashes(:two, _) if is_start => :in_host(:in_value(is_empty: true))
    :in_slashes(slashes, _) => :in_slashes(slashes, :value)
    :obscured(_, _, _) | :parted_ampersand(_) if is_start => :in_slashes(:one, :value)
    // A value's only reference is `&amp;`, which hides nothing.
    :obscured(_, true, _) | :parted_ampersand(true) => :in_host(:whole)
    :obscured(_, false, _) | :parted_ampersand(false) | :after_base => :settled
    :in_host(host) => :in_host(host.at_placeholder(edge))
    :after_empty_base if is_start => :before_path
    :after_empty_base | :before_path => :in_scheme("", has_value: true)
    :after_ampersand(_) | :settled | :script | :forbidden => self
  }
}

fn Host.at_placeholder(self, edge: Edge) -> Host {
  match self {
    :unfinished if edge is :value_start => :in_value(is_empty: false)
    :whole | :needs_path => if edge is :value_start { :needs_path } else { :whole }
    :in_value(is_empty) if edge is :value_end => :after_value(is_empty)
    else => self
  }
}

pub fn Link.after(self, byte: u8) -> Link {
  match self {
    :in_scheme(_, _) | :in_slashes(_, _) | :obscured(_, _, _) | :in_host(_) if is_dropped(byte) =>
      self
    :in_scheme(scheme, has_value) => in_scheme(scheme, has_value, byte)
    :after_ampersand(_) if not may_hide_syntax(byte) => :settled
    :after_ampersand(has_value) => if has_value { :forbidden } else { :script }
    :in_slashes(slashes, gap) => in_slashes(slashes, gap, byte)
    :obscured(is_in_reference, is_in_host, gap) =>
      in_obscured(is_in_reference, is_in_host, gap, byte)
    :parted_ampersand(_) if may_hide_slash(byte) => :forbidden
    :parted_ampersand(is_in_host) if is_dropped(byte) =>
      :obscured(is_in_reference: true, is_in_host, :closed)
    :parted_ampersand(is_in_host) => in_obscured(is_in_reference: true, is_in_host, :closed, byte)
    :in_host(host) => host.after(byte)
    :settled | :script | :forbidden => self
    :after_base => :settled
    // The path mustn't name a host, so its first slash is guarded as one before an empty value is.
    :before_path if byte == '/' => :in_slashes(:one, :value)
    :after_empty_base | :before_path => in_scheme("", has_value: true, byte)
  }
}

// A browser drops tabs and line breaks anywhere in a link, and other blanks at its start.
fn is_dropped(byte: u8) -> Bool { byte is '\t' | '\n' | '\r' }

fn in_scheme(scheme: Str, has_value: Bool, byte: u8) -> Link {
  match byte {
    0..=' ' if scheme.is_empty() => :in_scheme(scheme, has_value)
    'a'..='z' | 'A'..='Z' => :in_scheme(words.spell(scheme, byte, known_schemes), has_value)
    '0'..='9' | '+' | '-' | '.' if not scheme.is_empty() => :in_scheme(words.other, has_value)
    ':' if not scheme.is_empty() => judge(scheme, has_value)
    '/' | '\\' if scheme.is_empty() => :in_slashes(:one, :closed)
    '&' => :after_ampersand(has_value)
    else => :settled
  }
}

fn in_slashes(slashes: Slashes, gap: Gap, byte: u8) -> Link {
  match byte {
    '/' | '\\' => with_slash(slashes, gap)
    '?' | '#' => :settled
    _ if slashes is :needs_second => :forbidden
    '&' => with_ampersand(gap, is_in_host: slashes is :two)
    else => if slashes is :two { Host.unfinished.after(byte) } else { :settled }
  }
}

fn in_obscured(is_in_reference: Bool, is_in_host: Bool, gap: Gap, byte: u8) -> Link {
  match byte {
    'a'..='z' | 'A'..='Z' | '0'..='9' | '#' if is_in_reference =>
      :obscured(is_in_reference, is_in_host, :closed)
    ';' if is_in_reference => :obscured(is_in_reference: false, is_in_host, :closed)
    '&' => with_ampersand(gap, is_in_host)
    '/' | '\\' if gap is not :closed => :forbidden
    '/' | '\\' => :obscured(is_in_reference: false, is_in_host: false, :closed)
    else => if is_in_host { Host.unfinished.after(byte) } else { :settled }
  }
}

// No slash may join another across a gap.
table with_slash(slashes: Slashes, gap: Gap) -> Link {
  :zero | :closed => :in_slashes(:one, :closed)
  :zero | _       => :in_slashes(:needs_second, :closed)
  _     | :closed => :in_slashes(:two, :closed)
  _     | _       => :forbidden
}

// Nor may a character reference that could hide one, so after a gap its next byte is watched.
table with_ampersand(gap: Gap, is_in_host: Bool) -> Link {
  :closed   | _     => :obscured(is_in_reference: true, is_in_host, :closed)
  :boundary | _     => :parted_ampersand(is_in_host)
  :value    | false => :after_ampersand(has_value: true)
  :value    | true  => :in_host(:after_ampersand(is_empty: true))
}

fn Host.after(self, byte: u8) -> Link {
  if self is :needs_path {
    return if byte is '/' | '?' | '#' { :settled } else { :forbidden }
  }

  if self is :after_ampersand(true) and may_hide_syntax(byte) { return :forbidden }

  is_empty = self is :in_value(true) | :after_value(true)
  match byte {
    '/' | '\\' if is_empty => :forbidden
    '#' if self is :after_ampersand(_) => :in_host(:whole)  // It's in a character reference.
    '/' | '\\' | '?' | '#' => :settled
    _ if self is :in_value(_) => :in_host(:in_value(is_empty: false))
    '&' => :in_host(:after_ampersand(is_empty))
    '.' | '-' | ':' => :in_host(:unfinished)
    else => :in_host(:whole)
  }
}

pub fn Link.takes_value(self) -> Bool {
  match self {
    :after_ampersand(_) | :obscured(_, true, _) | :parted_ampersand(true) => false
    :in_host(:after_value(_) | :after_ampersand(_)) | :script | :forbidden => false
    else => true
  }
}

// Whether a value here could help to decide the link's scheme or its host.
pub fn Link.is_undecided(self) -> Bool {
  @takes_value() and self is not :settled | :in_host(:in_value(false))
}

fn judge(scheme: Str, has_value: Bool) -> Link {
  if has_value and not words.is_any(scheme, safe_schemes) { return :forbidden }
  if words.is_any(scheme, web_schemes) { return :in_slashes(:zero, :closed) }
  if words.is_any(scheme, script_schemes) { :script } else { :settled }
}

// Whether a character reference that begins with this byte could spell a slash or part of a scheme,
// as `&#47;` and `&colon;` do. None that begins with "a" can, which lets `&amp;` through.
fn may_hide_syntax(byte: u8) -> Bool { byte == '#' or (byte.is_letter() and byte != 'a') }

// Whether one could spell a slash, or a blank that's dropped before one. Those with a name are
// `&sol;`, `&bsol;`, `&Tab;` and `&NewLine;`.
fn may_hide_slash(byte: u8) -> Bool { byte is '#' | 's' | 'b' | 'T' | 'N' }
