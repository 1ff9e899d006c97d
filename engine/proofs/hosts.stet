// Proves what the rules for a link let a value do to its host.
// - Links with a character reference are only tested.

part of link

spec fn Url.has_host(self) -> Bool { self is :in_host(_) | :with_host(_) | :may_have_host }

// A path begins with just one slash. With two, the template itself is naming a host.
spec fn begins_path(text: [u8]) -> Bool {
  text.size > 0
    and text[0] is '/' | '\\'
    and (text.size == 1 or text[1] is not '/' | '\\' | '\t' | '\n' | '\r')
}

// If the template follows a value with a path, and the link has no host yet, it never gets one.
pub proof fn a_path_never_becomes_a_host(pieces: [List<u8>], path_at: Int) {
  require not pieces.any(piece => piece.has('&'))
  require 0 < path_at < pieces.size and path_at % 2 == 0 and begins_path(pieces[path_at])
  require not url_after(pieces[..path_at]).has_host()

  claim link_after(pieces) is :forbidden or not url_after(pieces).has_host()

  a_path_shuts_hosts_out(pieces, path_at)
}

spec fn is_whole(host: [u8]) -> Bool {
  host.size > 0 and host[host.size - 1] is not '.' | '-' | ':'
}

// If a value is asked for after a whole host, it leaves that host as it was, or is forbidden. It's
// forbidden just if it begins with anything but `/`, `?` or `#`, and then at its first byte.
pub proof fn a_value_never_changes_a_whole_host(before: [List<u8>], host: List<u8>, value: [u8]) {
  require before.size % 2 == 1 and not before.any(piece => piece.has('&'))
  require url_after(before) == :in_host(host) and is_whole(host)
  require link_after(before).takes_value()
  require every byte in value { byte > ' ' }  // It has been escaped.

  spec link = link_after(before).after_all(value)
  spec url = url_after(before).after_all(value)

  claim link is :forbidden or url == :in_host(host) or url == :with_host(host)
  claim (link is :forbidden) == (value.size > 0 and value[0] is not '/' | '?' | '#')

  earlier = before[..before.size - 1]
  text = before[before.size - 1]
  always_in_step(earlier)
  in_step_after_all(link_after(earlier), url_after(earlier), text)
  if value.size > 0 { nothing_changes_past_a_host(host, value[1..]) }
}

proof fn nothing_changes_past_a_host(host: List<u8>, rest: [u8]) {
  claim Link.settled.after_all(rest) is :settled and Link.forbidden.after_all(rest) is :forbidden
  claim Url.with_host(host).after_all(rest) == :with_host(host)

  if rest.size > 0 { nothing_changes_past_a_host(host, rest[1..]) }
}

// The rules and the standard are at the same point, unless the link is already forbidden.
spec fn in_step(link: Link, url: Url) -> Bool {
  link is :forbidden or match url {
    :unfinished(_) => agree(link, url, false) or agree(link, url, true)
    :at_root => link is :after_slash(_)
    :after_http => link is :after_colon(_)
    :after_http_slash => link is :after_slash(_) | :needs_slash(_)
    :before_host => link is :before_host(_) | :in_host(:in_value(true) | :after_value(true))
    :in_host(host) => link is :in_host(:in_value(false) | :after_value(false))
      or if is_whole(host) {
        link is :in_host(:whole | :needs_path)
      } else {
        link is :in_host(:unfinished)
      }
    :with_scheme(_) => link is :settled | :script
    :with_host(_) | :may_have_host | :without_host | :relative => link is :settled
  }
}

proof fn in_step_after_all(link: Link, url: Url, bytes: [u8]) {
  require in_step(link, url) and not bytes.has('&')

  claim in_step(link.after_all(bytes), url.after_all(bytes))
  claim if link.after_all(bytes) is :in_host(:in_value(_)) { link is :in_host(:in_value(_)) }

  if bytes.size > 0 {
    in_step_after_all(link.after(bytes[0]), url.after(bytes[0]), bytes[1..])
  }
}

proof fn always_in_step(pieces: [List<u8>]) {
  require not pieces.any(piece => piece.has('&'))

  claim in_step(link_after(pieces), url_after(pieces))

  if pieces.last() is some(last) {
    earlier = pieces[..pieces.size - 1]
    always_in_step(earlier)
    in_step_after_all(link_after(earlier), url_after(earlier), last)
  }
}

// From here, whatever would give the link a host is forbidden.
spec fn shuts_hosts_out(link: Link, url: Url) -> Bool {
  link is :forbidden or match url {
    :with_scheme(_) | :without_host | :relative => true
    :at_root => link == :after_slash(has_value: true)
    :after_http_slash => link == :needs_slash(has_value: true)
    else => false
  }
}

proof fn hosts_stay_shut_out(link: Link, url: Url, bytes: [u8]) {
  require shuts_hosts_out(link, url) and not bytes.has('&')

  claim shuts_hosts_out(link.after_all(bytes), url.after_all(bytes))

  if bytes.size > 0 {
    hosts_stay_shut_out(link.after(bytes[0]), url.after(bytes[0]), bytes[1..])
  }
}

proof fn a_path_shuts_hosts_out(pieces: [List<u8>], path_at: Int) {
  require not pieces.any(piece => piece.has('&'))
  require 0 < path_at < pieces.size and path_at % 2 == 0 and begins_path(pieces[path_at])
  require not url_after(pieces[..path_at]).has_host()

  claim shuts_hosts_out(link_after(pieces), url_after(pieces))

  earlier = pieces[..pieces.size - 1]
  last = pieces[pieces.size - 1]
  link = link_after(earlier)
  url = url_after(earlier)
  if path_at < earlier.size {
    a_path_shuts_hosts_out(earlier, path_at)
    hosts_stay_shut_out(link, url, last)
  } else {
    always_in_step(earlier)
    if last.size > 1 {
      hosts_stay_shut_out(
        link.after(last[0]).after(last[1]),
        url.after(last[0]).after(last[1]),
        last[2..],
      )
    }
  }
}
