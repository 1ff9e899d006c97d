// Proves which schemes the rules for a link allow, up to its first `&`.

part of link

// If a placeholder comes before the end of a scheme, then whoever writes the rest, the link is
// forbidden just if that scheme isn't a harmless one. hosts.stet covers http, https and none.
pub proof fn a_value_only_makes_a_harmless_scheme(before: [Piece], rest: [u8]) {
  require has_placeholder(before) and not has_ampersand(before) and not rest.has('&')
  require url_after(before) is :unfinished(_)

  spec link = link_after(before)

  claim if url_after(before).after_all(rest) is :with_scheme(scheme) {
    (link.after_all(rest) is :forbidden) == not is_harmless(scheme)
  }

  agree_after_pieces(before)
  agree_after_all(link.without_base(), url_after(before), true, rest)
  if rest.size > 0 { a_scheme_only_comes_first(:at_root, rest[1..]) }
}

// A script link that the template writes is known for one, however it's spelled.
pub proof fn a_script_link_is_noticed(written: [u8]) {
  require not written.has('&')

  claim if url_of(written) is :with_scheme(scheme) and runs_script(scheme) {
    start.after_all(written) is :script
  }

  agree_after_all(start, :unfinished([]), false, written)
}

proof fn a_scheme_only_comes_first(url: Url, rest: [u8]) {
  require url is not :unfinished(_) | :with_scheme(_)

  claim url.after_all(rest) is not :with_scheme(_)

  if rest.size > 0 { a_scheme_only_comes_first(url.after(rest[0]), rest[1..]) }
}
