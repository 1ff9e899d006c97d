// Proves what the rules for a link let a value, a section or a fragment do to its host, up to its
// first `&`.

part of link

// A path begins with just one slash. With two, the template itself is naming a host.
spec fn begins_path(text: [u8]) -> Bool {
  text.size > 0
    and text[0] is '/' | '\\'
    and (text.size == 1 or text[1] is not '/' | '\\' | '\t' | '\n' | '\r')
}

// If a value, a section, a row or a fragment begins or ends in a path on the page's own site, the
// link is forbidden just if it then names a host.
pub proof fn an_edge_keeps_a_path_on_its_site(before: [Piece], rest: [u8]) {
  require not has_ampersand(before) and not rest.has('&')
  require url_after(before) is :at_root | :relative

  claim (link_after(before).after_all(rest) is :forbidden)
    == (url_after(before).after_all(rest) is not :at_root | :relative)

  agree_after_pieces(before)
  only_a_host_is_forbidden(rest)
}

// If the template follows a value, a section, a row or a fragment with a path, and the link has no
// host yet, it never gets one.
pub proof fn a_path_never_becomes_a_host(pieces: [Piece], path_at: Int) {
  require not has_ampersand(pieces)
  require 0 < path_at < pieces.size and begins_path(pieces[path_at].bytes)
  require not is_in_value(pieces[..path_at]) and not url_after(pieces[..path_at]).has_host()

  claim link_after(pieces) is :forbidden or not url_after(pieces).has_host()

  a_path_shuts_hosts_out(pieces[..path_at], pieces[path_at])
  hosts_stay_shut_out_of(pieces, path_at + 1)
}

// Nor does it if a value begins with a slash after an empty base, whatever follows.
pub proof fn a_path_after_an_empty_base_has_no_host(pieces: [Piece]) {
  require not has_ampersand(pieces) and pieces.size > 3 and pieces[3].bytes.first() == '/'
  require pieces[..3].all(piece => piece.bytes.is_empty())
  require pieces[0].edge is :value_start and pieces[1].edge is :base_end
  require pieces[2].edge is :value_start

  claim link_after(pieces) is :forbidden or not url_after(pieces).has_host()

  hosts_stay_shut_out(:in_slashes(:one, :value), :at_root, pieces[3].bytes[1..])
  hosts_stay_shut_out_of(pieces, 4)
}

// A value that begins a link may name a host. If a placeholder comes before the end of any scheme,
// and the link gets none, or http or https, it's forbidden just if a path after an empty base names
// a host.
pub proof fn only_a_path_after_an_empty_base_is_kept_from_a_host(before: [Piece], rest: [u8]) {
  require has_placeholder(before) and not has_ampersand(before) and not rest.has('&')
  require url_after(before) is :unfinished(_)

  spec link = link_after(before)
  spec url = url_after(before).after_all(rest)
  spec is_path = link is :before_path and rest.first() == '/'

  claim if is_path or url is not :with_scheme(_) {
    (link.after_all(rest) is :forbidden) == (is_path and url is not :at_root | :relative)
  }

  agree_after_pieces(before)
  agree_after_all(link.without_base(), url_after(before), true, rest)
  if rest.size > 0 { only_a_host_is_forbidden(rest[1..]) }
}

// If a value is asked for after a whole host, it leaves that host as it was, or is forbidden. It's
// forbidden just if it begins with anything but `/`, `?` or `#`, and then at its first byte.
pub proof fn a_value_never_changes_a_whole_host(before: [Piece], host: List<u8>, value: [u8]) {
  require before.last()?.edge == :value_start and not is_in_value(before[..before.size - 1])
  require not has_ampersand(before)
  require url_after(before) == :in_host(host) and is_whole(host)
  require link_after(before).takes_value()
  require every byte in value { byte > ' ' }  // It has been escaped.

  spec link = link_after(before).after_all(value)
  spec url = url_after(before).after_all(value)

  claim link is :forbidden or url == :in_host(host) or url == :with_host(host)
  claim (link is :forbidden) == (value.size > 0 and value[0] is not '/' | '?' | '#')

  earlier = before[..before.size - 1]
  text = before[before.size - 1].bytes
  always_in_step(earlier)
  in_step_after_all(link_after(earlier), url_after(earlier), text)
  if value.size > 0 { nothing_changes_past_a_host(host, value[1..]) }
}

proof fn nothing_changes_past_a_host(host: List<u8>, rest: [u8]) {
  claim Link.settled.after_all(rest) is :settled and Link.forbidden.after_all(rest) is :forbidden
  claim Url.with_host(host).after_all(rest) == :with_host(host)

  if rest.size > 0 { nothing_changes_past_a_host(host, rest[1..]) }
}

// From here, whatever would give the link a host is forbidden.
spec fn shuts_hosts_out(link: Link, url: Url) -> Bool {
  link is :forbidden or match url {
    :with_scheme(_) | :without_host | :relative => true
    :at_root => link.guards_root()
    :after_http_slash => link is :in_slashes(:needs_second, :boundary | :value)
    else => false
  }
}

proof fn hosts_stay_shut_out(link: Link, url: Url, bytes: [u8]) {
  require shuts_hosts_out(link, url) and not bytes.has('&')

  claim shuts_hosts_out(link.after_all(bytes), url.after_all(bytes))

  if bytes.size > 0 {
    hosts_stay_shut_out(link.after(bytes[0]), url.after(bytes[0]), bytes[1..])
  }
}

proof fn hosts_stay_shut_out_of(pieces: [Piece], from: Int) {
  require not has_ampersand(pieces) and 0 <= from <= pieces.size
  require shuts_hosts_out(link_after(pieces[..from]), url_after(pieces[..from]))

  claim shuts_hosts_out(link_after(pieces), url_after(pieces))

  if from < pieces.size {
    earlier = pieces[..pieces.size - 1]
    hosts_stay_shut_out_of(earlier, from)
    hosts_stay_shut_out(link_after(earlier), url_after(earlier), pieces[pieces.size - 1].bytes)
  }
}

proof fn a_path_shuts_hosts_out(before: [Piece], path: Piece) {
  require before.size > 0 and not has_ampersand(before) and not is_in_value(before)
  require not url_after(before).has_host() and begins_path(path.bytes) and not path.bytes.has('&')

  spec link = link_after(before)
  spec url = url_after(before)
  spec text = path.bytes

  claim shuts_hosts_out(link.after_all(text).at_edge(path.edge), url.after_all(text))

  always_in_step(before)
  if text.size > 1 {
    hosts_stay_shut_out(
      link.after(text[0]).after(text[1]),
      url.after(text[0]).after(text[1]),
      text[2..],
    )
  }
}
