// Proves what the rules for a link let a value, a section or a fragment do to its host.
// - Links with a character reference are only tested.

part of link

spec fn Url.has_host(self) -> Bool { self is :in_host(_) | :with_host(_) | :may_have_host }

// A path begins with just one slash. With two, the template itself is naming a host.
spec fn begins_path(text: [u8]) -> Bool {
  text.size > 0
    and text[0] is '/' | '\\'
    and (text.size == 1 or text[1] is not '/' | '\\' | '\t' | '\n' | '\r')
}

spec fn is_in_value(pieces: [Piece]) -> Bool {
  last = pieces.last() else return false
  last.edge is :value_start or (last.edge is :boundary and is_in_value(pieces[..pieces.size - 1]))
}

// If the template follows a value, a section, a row or a fragment with a path, and the link has no
// host yet, it never gets one.
pub proof fn a_path_never_becomes_a_host(pieces: [Piece], path_at: Int) {
  require not has_ampersand(pieces)
  require 0 < path_at < pieces.size and begins_path(pieces[path_at].bytes)
  require not is_in_value(pieces[..path_at]) and not url_after(pieces[..path_at]).has_host()

  claim link_after(pieces) is :forbidden or not url_after(pieces).has_host()

  a_path_shuts_hosts_out(pieces[..path_at], pieces[path_at])
  hosts_stay_shut_out_of(pieces, path_at + 1)
}

// Nor does it if a value begins with a slash after an empty base, whatever follows.
pub proof fn a_path_after_an_empty_base_has_no_host(pieces: [Piece]) {
  require not has_ampersand(pieces) and pieces.size > 3 and pieces[3].bytes.first() == '/'
  require pieces[..3].all(piece => piece.bytes.is_empty())
  require pieces[0].edge is :value_start and pieces[1].edge is :base_end
  require pieces[2].edge is :value_start

  claim link_after(pieces) is :forbidden or not url_after(pieces).has_host()

  prove link_after(pieces[..3]) is :before_path and url_after(pieces[..3]) == :unfinished([]) by {
    unfold link_after(pieces[..3]) 4
    unfold url_after(pieces[..3]) 4
  }

  hosts_stay_shut_out(:in_slashes(:one, :value), :at_root, pieces[3].bytes[1..])
  hosts_stay_shut_out_of(pieces, 4)
}

spec fn is_whole(host: [u8]) -> Bool {
  host.size > 0 and host[host.size - 1] is not '.' | '-' | ':'
}

// If a value is asked for after a whole host, it leaves that host as it was, or is forbidden. It's
// forbidden just if it begins with anything but `/`, `?` or `#`, and then at its first byte.
pub proof fn a_value_never_changes_a_whole_host(before: [Piece], host: List<u8>, value: [u8]) {
  require before.last()?.edge == :value_start and not is_in_value(before[..before.size - 1])
  require not has_ampersand(before)
  require url_after(before) == :in_host(host) and is_whole(host)
  require link_after(before).takes_value()
  require every byte in value { byte > ' ' }  // It has been escaped.

  spec link = link_after(before).after_all(value)
  spec url = url_after(before).after_all(value)

  claim link is :forbidden or url == :in_host(host) or url == :with_host(host)
  claim (link is :forbidden) == (value.size > 0 and value[0] is not '/' | '?' | '#')

  earlier = before[..before.size - 1]
  text = before[before.size - 1].bytes
  always_in_step(earlier)
  in_step_after_all(link_after(earlier), url_after(earlier), text)
  if value.size > 0 { nothing_changes_past_a_host(host, value[1..]) }
}

proof fn nothing_changes_past_a_host(host: List<u8>, rest: [u8]) {
  claim Link.settled.after_all(rest) is :settled and Link.forbidden.after_all(rest) is :forbidden
  claim Url.with_host(host).after_all(rest) == :with_host(host)

  if rest.size > 0 { nothing_changes_past_a_host(host, rest[1..]) }
}

// The rules and the standard are at the same point, unless the link is already forbidden.
spec fn in_step(link: Link, url: Url) -> Bool {
  link is :forbidden or match url {
    :unfinished(_) =>
      agree(link.without_base(), url, false) or agree(link.without_base(), url, true)
    :at_root => link is :in_slashes(:one, _)
    :after_http => link is :in_slashes(:zero, _)
    :after_http_slash => link is :in_slashes(:one | :needs_second, _)
    :before_host =>
      link is :in_slashes(:two, _) or link is :in_host(:in_value(true) | :after_value(true))
    :in_host(host) => link is :in_host(:in_value(false) | :after_value(false))
      or if is_whole(host) {
        link is :in_host(:whole | :needs_path)
      } else {
        link is :in_host(:unfinished)
      }
    :with_scheme(_) => link.is_settled() or link is :script
    :with_host(_) | :may_have_host | :without_host | :relative => link.is_settled()
  }
}

proof fn in_step_after_all(link: Link, url: Url, bytes: [u8]) {
  require in_step(link, url) and not bytes.has('&')

  claim in_step(link.after_all(bytes), url.after_all(bytes))
  claim if link.after_all(bytes) is :in_host(:in_value(_)) { link is :in_host(:in_value(_)) }

  if bytes.size > 0 {
    in_step_after_all(link.after(bytes[0]), url.after(bytes[0]), bytes[1..])
  }
}

proof fn always_in_step(pieces: [Piece]) {
  require not has_ampersand(pieces)

  claim in_step(link_after(pieces), url_after(pieces))
  claim if link_after(pieces) is :in_host(:in_value(_)) { is_in_value(pieces) }

  if pieces.last() is some(last) {
    earlier = pieces[..pieces.size - 1]
    always_in_step(earlier)
    in_step_after_all(link_after(earlier), url_after(earlier), last.bytes)
  }
}

// From here, whatever would give the link a host is forbidden.
spec fn shuts_hosts_out(link: Link, url: Url) -> Bool {
  link is :forbidden or match url {
    :with_scheme(_) | :without_host | :relative => true
    :at_root => link.guards_root()
    :after_http_slash => link is :in_slashes(:needs_second, :boundary | :value)
    else => false
  }
}

proof fn hosts_stay_shut_out(link: Link, url: Url, bytes: [u8]) {
  require shuts_hosts_out(link, url) and not bytes.has('&')

  claim shuts_hosts_out(link.after_all(bytes), url.after_all(bytes))

  if bytes.size > 0 {
    hosts_stay_shut_out(link.after(bytes[0]), url.after(bytes[0]), bytes[1..])
  }
}

proof fn hosts_stay_shut_out_of(pieces: [Piece], from: Int) {
  require not has_ampersand(pieces) and 0 <= from <= pieces.size
  require shuts_hosts_out(link_after(pieces[..from]), url_after(pieces[..from]))

  claim shuts_hosts_out(link_after(pieces), url_after(pieces))

  if from < pieces.size {
    earlier = pieces[..pieces.size - 1]
    hosts_stay_shut_out_of(earlier, from)
    hosts_stay_shut_out(link_after(earlier), url_after(earlier), pieces[pieces.size - 1].bytes)
  }
}

proof fn a_path_shuts_hosts_out(before: [Piece], path: Piece) {
  require before.size > 0 and not has_ampersand(before) and not is_in_value(before)
  require not url_after(before).has_host() and begins_path(path.bytes) and not path.bytes.has('&')

  spec link = link_after(before)
  spec url = url_after(before)
  spec text = path.bytes

  claim shuts_hosts_out(link.after_all(text).at_edge(path.edge), url.after_all(text))

  always_in_step(before)
  if text.size > 1 {
    hosts_stay_shut_out(
      link.after(text[0]).after(text[1]),
      url.after(text[0]).after(text[1]),
      text[2..],
    )
  }
}
