// Proves what the rules for a link let a value do to its host.
// - Links with a character reference are only tested.

part of link

spec fn Url.has_host(self) -> Bool { self is :with_host }

// A path begins with just one slash. With two, the template itself is naming a host.
spec fn begins_path(text: [u8]) -> Bool {
  text.size > 0
    and text[0] is '/' | '\\'
    and (text.size == 1 or text[1] is not '/' | '\\' | '\t' | '\n' | '\r')
}

// If the template follows a value with a path, and the link has no host yet, it never gets one.
pub proof fn a_path_never_becomes_a_host(pieces: [List<u8>], path_at: Int) {
  require not pieces.any(piece => piece.has('&'))
  require 0 < path_at < pieces.size and path_at % 2 == 0 and begins_path(pieces[path_at])
  require not url_after(pieces[..path_at]).has_host()

  claim link_after(pieces) is :forbidden or not url_after(pieces).has_host()
}
