// The rules for a link's start, which decides whether following it runs a script or leaves the
// site.
//
// Output can't be taken back, but a scheme means nothing until its colon. So its letters are
// written as they come, and the colon is where it's judged.

part proofs/schemes, proofs/hosts

import ./words

// A value may only choose one of these.
const safe_schemes: List<Text> = ["http", "https", "mailto", "tel"]

// The template may write any scheme, such as an app's own, but no value may follow one of these. A
// browser undoes percent-encoding before it runs them.
const script_schemes: List<Text> = ["javascript", "vbscript", "data"]

const known_schemes: List<Text> = safe_schemes + script_schemes

// `has_value` says that a placeholder came before the scheme was settled, or just after the slash.
pub type Link =
  | in_scheme(Text, has_value: Bool)
  | after_slash(has_value: Bool)  // A second slash would turn the path into a host.
  | after_ampersand(has_value: Bool)
  | settled  // It has a harmless scheme, or is relative.
  | script
  | forbidden  // The byte that leads here mustn't be written.

pub const start: Link = :in_scheme("", has_value: false)

pub fn Link.at_placeholder(self) -> Link {
  match self {
    :in_scheme(scheme, _) => :in_scheme(scheme, has_value: true)
    :after_slash(_) => :after_slash(has_value: true)
    else => self
  }
}

pub fn Link.after(self, byte: u8) -> Link {
  match self {
    :in_scheme(scheme, has_value) => match byte {
      // A browser drops tabs and line breaks anywhere, and other blanks at the start.
      '\t' | '\n' | '\r' => self
      0..=' ' if scheme.is_empty() => self
      'a'..='z' | 'A'..='Z' => :in_scheme(words.spell(scheme, byte, known_schemes), has_value)
      '0'..='9' | '+' | '-' | '.' if not scheme.is_empty() => :in_scheme(words.other, has_value)
      ':' if not scheme.is_empty() => judge(scheme, has_value)
      '/' | '\\' if scheme.is_empty() => :after_slash(has_value: false)
      '&' => :after_ampersand(has_value)
      else => :settled
    }
    :after_slash(has_value) => match byte {
      '\t' | '\n' | '\r' => self
      '/' | '\\' if has_value => :forbidden
      '&' if has_value => :after_ampersand(has_value)
      else => :settled
    }
    :after_ampersand(has_value) if may_hide_syntax(byte) => if has_value {
      :forbidden
    } else {
      :script
    }
    :after_ampersand(_) => :settled
    :settled | :script | :forbidden => self
  }
}

fn judge(scheme: Str, has_value: Bool) -> Link {
  if has_value and not words.is_any(scheme, safe_schemes) { return :forbidden }
  if words.is_any(scheme, script_schemes) { :script } else { :settled }
}

// Whether a character reference that begins with this byte could spell a slash or part of a scheme,
// as `&#47;` and `&colon;` do. None that begins with "a" can, which lets `&amp;` through.
fn may_hide_syntax(byte: u8) -> Bool { byte == '#' or (byte.is_letter() and byte != 'a') }
