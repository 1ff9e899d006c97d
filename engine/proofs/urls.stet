// How a browser reads a link's start, by the URL standard, and the other terms that the proofs
// about links use. Those leave out links with a character reference, which are only tested.

part of link

// How far the URL standard has got with a link on a web page. It keeps a scheme in lower case. A
// host here includes any user and port.
pub spec type Url =
  | unfinished(List<u8>)
  | with_scheme(List<u8>)  // Other than http and https
  | at_root
  | relative
  | after_http  // After `http:` or `https:`. On a page with the other, a host needs no slashes.
  | after_http_slash
  | before_host  // After two slashes or more
  | in_host(List<u8>)
  | with_host(List<u8>)
  | may_have_host  // As `http:a` has
  | without_host

pub spec fn Url.after(self, byte: u8) -> Url {
  if byte is 0x09 | 0x0A | 0x0D { return self }
  if self is :at_root {
    return if byte is '/' | '\\' { :before_host } else { :relative }
  }

  if self is :after_http | :after_http_slash | :before_host {
    return match byte {
      '/' | '\\' => if self is :after_http { :after_http_slash } else { :before_host }
      '?' | '#' => :without_host
      else => if self is :before_host { :in_host([byte]) } else { :may_have_host }
    }
  }

  if self is :in_host(host) {
    return if byte is '/' | '\\' | '?' | '#' { :with_host(host) } else { :in_host(host + [byte]) }
  }

  :unfinished(scheme) = self else return self
  if scheme.size == 0 and byte <= 0x20 { return self }
  if byte.is_letter() { return :unfinished(scheme + [byte.lower_ascii()]) }
  if scheme.size == 0 {
    return if byte is '/' | '\\' { :at_root } else { :relative }
  }

  if byte.is_digit() or byte is '+' | '-' | '.' { return :unfinished(scheme + [byte]) }
  if byte != ':' { return :relative }
  if scheme == "http".bytes or scheme == "https".bytes { :after_http } else { :with_scheme(scheme) }
}

pub spec fn Url.after_all(self, bytes: [u8]) -> Url {
  if bytes.size == 0 { self } else { @after(bytes[0]).after_all(bytes[1..]) }
}

spec fn Url.has_host(self) -> Bool { self is :in_host(_) | :with_host(_) | :may_have_host }

pub spec fn Link.after_all(self, bytes: [u8]) -> Link {
  if bytes.size == 0 { self } else { @after(bytes[0]).after_all(bytes[1..]) }
}

pub spec fn url_of(bytes: [u8]) -> Url { Url.unfinished([]).after_all(bytes) }

spec fn is_whole(host: [u8]) -> Bool {
  host.size > 0 and host[host.size - 1] is not '.' | '-' | ':'
}

pub spec fn is_harmless(scheme: [u8]) -> Bool {
  scheme == "http".bytes
    or scheme == "https".bytes
    or scheme == "mailto".bytes
    or scheme == "tel".bytes
}

pub spec fn runs_script(scheme: [u8]) -> Bool {
  scheme == "javascript".bytes or scheme == "vbscript".bytes or scheme == "data".bytes
}

// Some of a link's text or of a value, and the edge that follows it. Edges may come in any order.
pub spec data Piece { bytes: List<u8>, edge: Edge }

pub spec fn link_after(pieces: [Piece]) -> Link {
  last = pieces.last() else return start
  link_after(pieces[..pieces.size - 1]).after_all(last.bytes).at_edge(last.edge)
}

pub spec fn url_after(pieces: [Piece]) -> Url {
  last = pieces.last() else return :unfinished([])
  url_after(pieces[..pieces.size - 1]).after_all(last.bytes)
}

spec fn has_ampersand(pieces: [Piece]) -> Bool { pieces.any(piece => piece.bytes.has('&')) }

spec fn has_placeholder(pieces: [Piece]) -> Bool {
  last = pieces.last() else return false
  last.edge is not :boundary or has_placeholder(pieces[..pieces.size - 1])
}

spec fn is_in_value(pieces: [Piece]) -> Bool {
  last = pieces.last() else return false
  last.edge is :value_start or (last.edge is :boundary and is_in_value(pieces[..pieces.size - 1]))
}
