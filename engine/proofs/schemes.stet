// Proves that the rules for a link read its start as a browser does.
// - Links with a character reference there are only tested.

part of link

// How far the URL standard has got with a link on a web page. It keeps a scheme in lower case. A
// host here includes any user and port.
pub spec type Url =
  | unfinished(List<u8>)
  | with_scheme(List<u8>)  // Other than http and https
  | at_root
  | relative
  | after_http  // After `http:` or `https:`. On a page with the other, a host needs no slashes.
  | after_http_slash
  | before_host  // After two slashes or more
  | in_host(List<u8>)
  | with_host(List<u8>)
  | may_have_host  // As `http:a` has
  | without_host

pub spec fn Url.after(self, byte: u8) -> Url {
  if byte is 0x09 | 0x0A | 0x0D { return self }
  if self is :at_root {
    return if byte is '/' | '\\' { :before_host } else { :relative }
  }

  if self is :after_http | :after_http_slash | :before_host {
    return match byte {
      '/' | '\\' => if self is :after_http { :after_http_slash } else { :before_host }
      '?' | '#' => :without_host
      else => if self is :before_host { :in_host([byte]) } else { :may_have_host }
    }
  }

  if self is :in_host(host) {
    return if byte is '/' | '\\' | '?' | '#' { :with_host(host) } else { :in_host(host + [byte]) }
  }

  :unfinished(scheme) = self else return self
  if scheme.size == 0 and byte <= 0x20 { return self }
  if byte.is_letter() { return :unfinished(scheme + [byte.lower_ascii()]) }
  if scheme.size == 0 {
    return if byte is '/' | '\\' { :at_root } else { :relative }
  }

  if byte.is_digit() or byte is '+' | '-' | '.' { return :unfinished(scheme + [byte]) }
  if byte != ':' { return :relative }
  if scheme == "http".bytes or scheme == "https".bytes { :after_http } else { :with_scheme(scheme) }
}

pub spec fn Url.after_all(self, bytes: [u8]) -> Url {
  if bytes.size == 0 { self } else { @after(bytes[0]).after_all(bytes[1..]) }
}

pub spec fn Link.after_all(self, bytes: [u8]) -> Link {
  if bytes.size == 0 { self } else { @after(bytes[0]).after_all(bytes[1..]) }
}

pub spec fn url_of(bytes: [u8]) -> Url { Url.unfinished([]).after_all(bytes) }

pub spec fn is_harmless(scheme: [u8]) -> Bool {
  scheme == "http".bytes
    or scheme == "https".bytes
    or scheme == "mailto".bytes
    or scheme == "tel".bytes
}

pub spec fn runs_script(scheme: [u8]) -> Bool {
  scheme == "javascript".bytes or scheme == "vbscript".bytes or scheme == "data".bytes
}

// The pieces are the template's text and a value's, in turn. So a value begins or ends after each.
pub spec fn link_after(pieces: [List<u8>]) -> Link {
  last = pieces.last() else return start
  edge: Edge = if pieces.size % 2 == 1 { :value_start } else { :value_end }
  link_after(pieces[..pieces.size - 1]).after_all(last).at_edge(edge)
}

pub spec fn url_after(pieces: [List<u8>]) -> Url {
  last = pieces.last() else return :unfinished([])
  url_after(pieces[..pieces.size - 1]).after_all(last)
}

// If a placeholder comes before the end of a scheme, then whoever writes the rest, the link is
// forbidden just if it gets a scheme other than http, https, mailto or tel.
pub proof fn a_value_only_makes_a_harmless_scheme(before: [List<u8>], rest: [u8]) {
  require before.size > 0 and not before.any(piece => piece.has('&')) and not rest.has('&')
  require url_after(before) is :unfinished(_)

  claim (link_after(before).after_all(rest) is :forbidden)
    == (url_after(before).after_all(rest) is :with_scheme(scheme) and not is_harmless(scheme))

  agree_at_placeholder(before)
  agree_after_all(link_after(before), url_after(before), true, rest)
}

// If a value begins or ends in a path on the page's own site, the link is forbidden just if it then
// names a host.
pub proof fn a_value_keeps_a_path_on_its_site(before: [List<u8>], rest: [u8]) {
  require before.size > 0 and not before.any(piece => piece.has('&')) and not rest.has('&')
  require url_after(before) is :at_root | :relative

  claim (link_after(before).after_all(rest) is :forbidden)
    == (url_after(before).after_all(rest) is not :at_root | :relative)

  agree_at_placeholder(before)
  only_a_host_is_forbidden(rest)
}

// A script link that the template writes is known for one, however it's spelled.
pub proof fn a_script_link_is_noticed(written: [u8]) {
  require not written.has('&')

  claim if url_of(written) is :with_scheme(scheme) and runs_script(scheme) {
    start.after_all(written) is :script
  }

  agree_after_all(start, :unfinished([]), false, written)
}

proof fn agree_at_placeholder(pieces: [List<u8>]) {
  require pieces.size > 0 and not pieces.any(piece => piece.has('&'))

  claim match url_after(pieces) {
    :unfinished(_) => agree(link_after(pieces), url_after(pieces), true)
    :at_root => link_after(pieces) == :after_slash(has_value: true)
    :relative => link_after(pieces) is :settled
    else => true
  }

  earlier = pieces[..pieces.size - 1]
  last = pieces[pieces.size - 1]
  if earlier.size > 0 { agree_at_placeholder(earlier) }
  if url_after(earlier) is :unfinished(_) {
    agree_after_all(link_after(earlier), url_after(earlier), earlier.size > 0, last)
  } else {
    only_a_host_is_forbidden(last)
    a_url_never_goes_back(url_after(earlier), last)
  }
}

proof fn a_url_never_goes_back(url: Url, rest: [u8]) {
  claim url is :unfinished(_) | :at_root | :relative
    or url.after_all(rest) is not :unfinished(_) | :at_root | :relative

  if rest.size > 0 { a_url_never_goes_back(url.after(rest[0]), rest[1..]) }
}

proof fn only_a_host_is_forbidden(rest: [u8]) {
  require not rest.has('&')

  claim Link.settled.after_all(rest) is :settled and Link.forbidden.after_all(rest) is :forbidden
  claim Url.relative.after_all(rest) is :relative
  claim Link.after_slash(has_value: true).after_all(rest) == match Url.at_root.after_all(rest) {
    :at_root => Link.after_slash(has_value: true)
    :relative => :settled
    else => :forbidden
  }

  claim Url.at_root.after_all(rest) is not :unfinished(_)

  if rest.size > 0 {
    only_a_host_is_forbidden(rest[1..])
    a_url_never_goes_back(:before_host, rest[1..])
  }
}

spec fn may_become_known(scheme: [u8]) -> Bool {
  any known in known_schemes { scheme.is_prefix_of(known.bytes) }
}

spec fn agree(link: Link, url: Url, has_value: Bool) -> Bool {
  match url {
    :unfinished(scheme) => link is :in_scheme(word, flag)
      and flag == has_value
      and word.size <= 10
      and (word.bytes == scheme or (word == words.other and not may_become_known(scheme)))
    :with_scheme(scheme) => if has_value and not is_harmless(scheme) {
      link is :forbidden
    } else if runs_script(scheme) {
      link is :script
    } else {
      link is :settled
    }
    :at_root => link == :after_slash(has_value: false)
    :after_http => link == :after_colon(has_value: false)
    :after_http_slash => link == :after_slash(has_value: false)
    :before_host => link == :before_host(has_value: false)
    :in_host(_) => link is :in_host(:unfinished | :whole)
    :with_host(_) | :may_have_host | :without_host | :relative => link is :settled
  }
}

proof fn agree_after_all(link: Link, url: Url, has_value: Bool, bytes: [u8]) {
  require agree(link, url, has_value) and not bytes.has('&')

  claim agree(link.after_all(bytes), url.after_all(bytes), has_value)

  if bytes.size > 0 {
    agree_after_all(link.after(bytes[0]), url.after(bytes[0]), has_value, bytes[1..])
  }
}
