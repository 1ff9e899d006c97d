// Proves that the rules for a link keep up with the URL standard, which schemes.stet and hosts.stet
// build on. There are three ways of saying so:
// - `agree` pairs their states exactly, through bytes that no edge interrupts.
// - `agree_at_edge` holds after any edge, but only speaks of a link that has no scheme or host yet.
//   There it's exact, and the link isn't forbidden, so it shows that nothing harmless is refused.
// - `in_step` holds anywhere and speaks of every link, but any that's forbidden meets it. So it can
//   only show that what's allowed is harmless.

part of link

spec fn agree(link: Link, url: Url, has_value: Bool) -> Bool {
  match url {
    :unfinished(scheme) => link is :in_scheme(word, flag)
      and flag == has_value
      and word.size <= 10
      and (word.bytes == scheme or (word == words.other and not may_become_known(scheme)))
    :with_scheme(scheme) => if has_value and not is_harmless(scheme) {
      link is :forbidden
    } else if runs_script(scheme) {
      link is :script
    } else {
      link is :settled
    }
    :at_root => link == :in_slashes(:one, :closed)
    :after_http => link == :in_slashes(:zero, :closed)
    :after_http_slash => link == :in_slashes(:one, :closed)
    :before_host => link == :in_slashes(:two, :closed)
    :in_host(_) => link is :in_host(:unfinished | :whole)
    :with_host(_) | :may_have_host | :without_host | :relative => link is :settled
  }
}

spec fn may_become_known(scheme: [u8]) -> Bool {
  any known in known_schemes { scheme.is_prefix_of(known.bytes) }
}

proof fn agree_after_all(link: Link, url: Url, has_value: Bool, bytes: [u8]) {
  require agree(link, url, has_value) and not bytes.has('&')

  claim agree(link.after_all(bytes), url.after_all(bytes), has_value)

  if bytes.size > 0 {
    agree_after_all(link.after(bytes[0]), url.after(bytes[0]), has_value, bytes[1..])
  }
}

// To a scheme, an empty base is like any other empty value.
spec fn Link.without_base(self) -> Link {
  if self is :after_empty_base | :before_path { :in_scheme("", has_value: true) } else { self }
}

// The link is one slash, and an edge has followed it.
spec fn Link.guards_root(self) -> Bool { self is :in_slashes(:one, :boundary | :value) }

spec fn Link.is_settled(self) -> Bool { self is :settled | :after_base }

spec fn agree_at_edge(link: Link, url: Url, has_value: Bool) -> Bool {
  match url {
    :unfinished(_) => agree(link.without_base(), url, has_value)
    :at_root => link.guards_root()
    :relative => link.is_settled()
    else => true
  }
}

proof fn agree_after_pieces(pieces: [Piece]) {
  require not has_ampersand(pieces)

  claim agree_at_edge(link_after(pieces), url_after(pieces), has_placeholder(pieces))

  if pieces.last() is some(last) {
    earlier = pieces[..pieces.size - 1]
    agree_after_pieces(earlier)
    agree_after_piece(link_after(earlier), url_after(earlier), has_placeholder(earlier), last)
  }
}

proof fn agree_after_piece(link: Link, url: Url, has_value: Bool, piece: Piece) {
  require agree_at_edge(link, url, has_value) and not piece.bytes.has('&')

  claim agree_at_edge(
    link.after_all(piece.bytes).at_edge(piece.edge),
    url.after_all(piece.bytes),
    has_value or piece.edge is not :boundary,
  )

  if url is :unfinished(_) {
    agree_after_all(link.without_base(), url, has_value, piece.bytes)
    if piece.bytes.size > 0 { only_a_host_is_forbidden(piece.bytes[1..]) }
  } else {
    only_a_host_is_forbidden(piece.bytes)
    a_url_never_goes_back(url, piece.bytes)
  }
}

proof fn a_url_never_goes_back(url: Url, rest: [u8]) {
  claim url is :unfinished(_) | :at_root | :relative
    or url.after_all(rest) is not :unfinished(_) | :at_root | :relative

  if rest.size > 0 { a_url_never_goes_back(url.after(rest[0]), rest[1..]) }
}

proof fn only_a_host_is_forbidden(rest: [u8]) {
  require not rest.has('&')

  claim Link.settled.after_all(rest) is :settled and Link.forbidden.after_all(rest) is :forbidden
  claim Url.relative.after_all(rest) is :relative
  claim Link.in_slashes(:one, :value).after_all(rest) == match Url.at_root.after_all(rest) {
    :at_root => Link.in_slashes(:one, :value)
    :relative => :settled
    else => :forbidden
  }

  spec parted = Link.in_slashes(:one, :boundary)
  claim parted.after_all(rest) == match Url.at_root.after_all(rest) {
    :at_root => parted
    :relative => :settled
    else => :forbidden
  }

  claim Link.after_base.after_all(rest).is_settled()
  claim Url.at_root.after_all(rest) is not :unfinished(_)

  if rest.size > 0 {
    only_a_host_is_forbidden(rest[1..])
    a_url_never_goes_back(:before_host, rest[1..])
  }
}

spec fn in_step(link: Link, url: Url) -> Bool {
  link is :forbidden or match url {
    :unfinished(_) =>
      agree(link.without_base(), url, false) or agree(link.without_base(), url, true)
    :at_root => link is :in_slashes(:one, _)
    :after_http => link is :in_slashes(:zero, _)
    :after_http_slash => link is :in_slashes(:one | :needs_second, _)
    :before_host =>
      link is :in_slashes(:two, _) or link is :in_host(:in_value(true) | :after_value(true))
    :in_host(host) => link is :in_host(:in_value(false) | :after_value(false))
      or if is_whole(host) {
        link is :in_host(:whole | :needs_path)
      } else {
        link is :in_host(:unfinished)
      }
    :with_scheme(_) => link.is_settled() or link is :script
    :with_host(_) | :may_have_host | :without_host | :relative => link.is_settled()
  }
}

proof fn in_step_after_all(link: Link, url: Url, bytes: [u8]) {
  require in_step(link, url) and not bytes.has('&')

  claim in_step(link.after_all(bytes), url.after_all(bytes))
  claim if link.after_all(bytes) is :in_host(:in_value(_)) { link is :in_host(:in_value(_)) }

  if bytes.size > 0 {
    in_step_after_all(link.after(bytes[0]), url.after(bytes[0]), bytes[1..])
  }
}

proof fn always_in_step(pieces: [Piece]) {
  require not has_ampersand(pieces)

  claim in_step(link_after(pieces), url_after(pieces))
  claim if link_after(pieces) is :in_host(:in_value(_)) { is_in_value(pieces) }

  if pieces.last() is some(last) {
    earlier = pieces[..pieces.size - 1]
    always_in_step(earlier)
    in_step_after_all(link_after(earlier), url_after(earlier), last.bytes)
  }
}
