// Proves that the rules for a link read its start as a browser does.
// - Links with a character reference there are only tested.

part of link

// How far the URL standard has got with a link on a web page. It keeps a scheme in lower case. A
// host here includes any user and port.
pub spec type Url =
  | unfinished(List<u8>)
  | with_scheme(List<u8>)  // Other than http and https
  | at_root
  | relative
  | after_http  // After `http:` or `https:`. On a page with the other, a host needs no slashes.
  | after_http_slash
  | before_host  // After two slashes or more
  | in_host(List<u8>)
  | with_host(List<u8>)
  | may_have_host  // As `http:a` has
  | without_host

pub spec fn Url.after(self, byte: u8) -> Url {
  if byte is 0x09 | 0x0A | 0x0D { return self }
  if self is :at_root {
    return if byte is '/' | '\\' { :before_host } else { :relative }
  }

  if self is :after_http | :after_http_slash | :before_host {
    return match byte {
      '/' | '\\' => if self is :after_http { :after_http_slash } else { :before_host }
      '?' | '#' => :without_host
      else => if self is :before_host { :in_host([byte]) } else { :may_have_host }
    }
  }

  if self is :in_host(host) {
    return if byte is '/' | '\\' | '?' | '#' { :with_host(host) } else { :in_host(host + [byte]) }
  }

  :unfinished(scheme) = self else return self
  if scheme.size == 0 and byte <= 0x20 { return self }
  if byte.is_letter() { return :unfinished(scheme + [byte.lower_ascii()]) }
  if scheme.size == 0 {
    return if byte is '/' | '\\' { :at_root } else { :relative }
  }

  if byte.is_digit() or byte is '+' | '-' | '.' { return :unfinished(scheme + [byte]) }
  if byte != ':' { return :relative }
  if scheme == "http".bytes or scheme == "https".bytes { :after_http } else { :with_scheme(scheme) }
}

pub spec fn Url.after_all(self, bytes: [u8]) -> Url {
  if bytes.size == 0 { self } else { @after(bytes[0]).after_all(bytes[1..]) }
}

pub spec fn Link.after_all(self, bytes: [u8]) -> Link {
  if bytes.size == 0 { self } else { @after(bytes[0]).after_all(bytes[1..]) }
}

pub spec fn url_of(bytes: [u8]) -> Url { Url.unfinished([]).after_all(bytes) }

pub spec fn is_harmless(scheme: [u8]) -> Bool {
  scheme == "http".bytes
    or scheme == "https".bytes
    or scheme == "mailto".bytes
    or scheme == "tel".bytes
}

pub spec fn runs_script(scheme: [u8]) -> Bool {
  scheme == "javascript".bytes or scheme == "vbscript".bytes or scheme == "data".bytes
}

// Some of a link's text or of a value, and the edge that follows it. Edges may come in any order.
pub spec data Piece { bytes: List<u8>, edge: Edge }

pub spec fn link_after(pieces: [Piece]) -> Link {
  last = pieces.last() else return start
  link_after(pieces[..pieces.size - 1]).after_all(last.bytes).at_edge(last.edge)
}

pub spec fn url_after(pieces: [Piece]) -> Url {
  last = pieces.last() else return :unfinished([])
  url_after(pieces[..pieces.size - 1]).after_all(last.bytes)
}

spec fn has_ampersand(pieces: [Piece]) -> Bool { pieces.any(piece => piece.bytes.has('&')) }

spec fn has_placeholder(pieces: [Piece]) -> Bool {
  last = pieces.last() else return false
  last.edge is not :boundary or has_placeholder(pieces[..pieces.size - 1])
}

// If a placeholder comes before the end of a scheme, then whoever writes the rest, the link is
// forbidden just if it gets a scheme other than http, https, mailto or tel, or if a path after an
// empty base names a host.
pub proof fn a_value_only_makes_a_harmless_scheme(before: [Piece], rest: [u8]) {
  require has_placeholder(before) and not has_ampersand(before) and not rest.has('&')
  require url_after(before) is :unfinished(_)

  spec link = link_after(before)
  spec url = url_after(before).after_all(rest)

  claim (link.after_all(rest) is :forbidden)
    == if link is :before_path and rest.first() == '/' {
      url is not :at_root | :relative
    } else {
      url is :with_scheme(scheme) and not is_harmless(scheme)
    }

  agree_after_pieces(before)
  agree_after_all(link.without_base(), url_after(before), true, rest)
  if rest.size > 0 { only_a_host_is_forbidden(rest[1..]) }
}

// If a value, a section, a row or a fragment begins or ends in a path on the page's own site, the
// link is forbidden just if it then names a host.
pub proof fn an_edge_keeps_a_path_on_its_site(before: [Piece], rest: [u8]) {
  require not has_ampersand(before) and not rest.has('&')
  require url_after(before) is :at_root | :relative

  claim (link_after(before).after_all(rest) is :forbidden)
    == (url_after(before).after_all(rest) is not :at_root | :relative)

  agree_after_pieces(before)
  only_a_host_is_forbidden(rest)
}

// A script link that the template writes is known for one, however it's spelled.
pub proof fn a_script_link_is_noticed(written: [u8]) {
  require not written.has('&')

  claim if url_of(written) is :with_scheme(scheme) and runs_script(scheme) {
    start.after_all(written) is :script
  }

  agree_after_all(start, :unfinished([]), false, written)
}

// The link is one slash, and an edge has followed it.
spec fn Link.guards_root(self) -> Bool { self is :in_slashes(:one, :boundary | :value) }

spec fn Link.is_settled(self) -> Bool { self is :settled | :after_base }

spec fn Link.without_base(self) -> Link {
  if self is :after_empty_base | :before_path { :in_scheme("", has_value: true) } else { self }
}

// How the rules and the standard agree at an edge, while the link has no scheme or host.
spec fn agree_at_edge(link: Link, url: Url, has_value: Bool) -> Bool {
  match url {
    :unfinished(_) => agree(link.without_base(), url, has_value)
    :at_root => link.guards_root()
    :relative => link.is_settled()
    else => true
  }
}

proof fn agree_after_pieces(pieces: [Piece]) {
  require not has_ampersand(pieces)

  claim agree_at_edge(link_after(pieces), url_after(pieces), has_placeholder(pieces))

  if pieces.last() is some(last) {
    earlier = pieces[..pieces.size - 1]
    agree_after_pieces(earlier)
    agree_after_piece(link_after(earlier), url_after(earlier), has_placeholder(earlier), last)
  }
}

proof fn agree_after_piece(link: Link, url: Url, has_value: Bool, piece: Piece) {
  require agree_at_edge(link, url, has_value) and not piece.bytes.has('&')

  claim agree_at_edge(
    link.after_all(piece.bytes).at_edge(piece.edge),
    url.after_all(piece.bytes),
    has_value or piece.edge is not :boundary,
  )

  if url is :unfinished(_) {
    agree_after_all(link.without_base(), url, has_value, piece.bytes)
    if piece.bytes.size > 0 { only_a_host_is_forbidden(piece.bytes[1..]) }
  } else {
    only_a_host_is_forbidden(piece.bytes)
    a_url_never_goes_back(url, piece.bytes)
  }
}

proof fn a_url_never_goes_back(url: Url, rest: [u8]) {
  claim url is :unfinished(_) | :at_root | :relative
    or url.after_all(rest) is not :unfinished(_) | :at_root | :relative

  if rest.size > 0 { a_url_never_goes_back(url.after(rest[0]), rest[1..]) }
}

proof fn only_a_host_is_forbidden(rest: [u8]) {
  require not rest.has('&')

  claim Link.settled.after_all(rest) is :settled and Link.forbidden.after_all(rest) is :forbidden
  claim Url.relative.after_all(rest) is :relative
  claim Link.in_slashes(:one, :value).after_all(rest) == match Url.at_root.after_all(rest) {
    :at_root => Link.in_slashes(:one, :value)
    :relative => :settled
    else => :forbidden
  }

  spec parted = Link.in_slashes(:one, :boundary)
  claim parted.after_all(rest) == match Url.at_root.after_all(rest) {
    :at_root => parted
    :relative => :settled
    else => :forbidden
  }

  claim Link.after_base.after_all(rest).is_settled()
  claim Url.at_root.after_all(rest) is not :unfinished(_)

  if rest.size > 0 {
    only_a_host_is_forbidden(rest[1..])
    a_url_never_goes_back(:before_host, rest[1..])
  }
}

spec fn may_become_known(scheme: [u8]) -> Bool {
  any known in known_schemes { scheme.is_prefix_of(known.bytes) }
}

spec fn agree(link: Link, url: Url, has_value: Bool) -> Bool {
  match url {
    :unfinished(scheme) => link is :in_scheme(word, flag)
      and flag == has_value
      and word.size <= 10
      and (word.bytes == scheme or (word == words.other and not may_become_known(scheme)))
    :with_scheme(scheme) => if has_value and not is_harmless(scheme) {
      link is :forbidden
    } else if runs_script(scheme) {
      link is :script
    } else {
      link is :settled
    }
    :at_root => link == :in_slashes(:one, :closed)
    :after_http => link == :in_slashes(:zero, :closed)
    :after_http_slash => link == :in_slashes(:one, :closed)
    :before_host => link == :in_slashes(:two, :closed)
    :in_host(_) => link is :in_host(:unfinished | :whole)
    :with_host(_) | :may_have_host | :without_host | :relative => link is :settled
  }
}

proof fn agree_after_all(link: Link, url: Url, has_value: Bool, bytes: [u8]) {
  require agree(link, url, has_value) and not bytes.has('&')

  claim agree(link.after_all(bytes), url.after_all(bytes), has_value)

  if bytes.size > 0 {
    agree_after_all(link.after(bytes[0]), url.after(bytes[0]), has_value, bytes[1..])
  }
}
