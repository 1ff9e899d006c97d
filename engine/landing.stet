// Where a value lands, and what it has to remember if it's one of the two that begin a link.
//
// In `{{base}}{{path}}`, the second value keeps its punctuation if it begins with `/`, `?` or `#`,
// and the base is empty or ends in a path. That takes four steps:
// 1. A value that begins a link is a base. Its `Role` follows its slashes, `?` and `#`. The reader
//    stops at the end of a host, and searching each piece is much faster than following each byte.
// 2. If the base is empty, or ends as a path would, its edge is `base_end`. Unless its slashes were
//    only a host's, the link is then `after_empty_base` or `after_base`, until a byte is written.
// 3. A value there has the role `path`, and its first byte decides where it lands.
// 4. After an empty base, the link is then `before_path`, which forbids a path that begins `//`.
//
// A base that ends in a whole host needs none of this, since any value there has to be a path.

import ./link { Edge }
import ./link_list { LinkList }

pub type Place = text | attribute | whole_link | listed_image | link_part

// Once a base has a `?` or a `#`, no path can follow it, so it's `other`.
pub type Role =
  | other
  | empty_base
  | base_before_slash
  | base_at_slash
  | base_past_slash
  | path(Place)  // It follows a base and has no byte yet. If it's a path, it lands in this place.

pub data Landing { place: Place, role: Role = :other }

// Returns none where no escape would make a value safe.
pub fn in_link(links: LinkList) -> Landing? {
  is_image = links.position is :before_image | :in_image | :after_comma
  punctuated: Place = if is_image { :listed_image } else { :whole_link }
  match links.current {
    _ if links.current == link.start => Landing { place: punctuated, role: :empty_base }
    :after_base | :after_empty_base => Landing { place: :link_part, role: :path(punctuated) }
    :in_host(:whole) => Landing { place: punctuated }
    else => if links.current.takes_value() { Landing { place: :link_part } } else { none }
  }
}

const ends_path = ascii_set("?#")

// Where the value lands, if this is its next byte.
pub inline fn Landing.place_for(self, next: u8?) -> Place {
  if @role is :path(place) and next is some('/' | '?' | '#') { place } else { @place }
}

pub inline fn Landing.after(self, bytes: [u8]) -> Landing {
  if @role is :other or bytes.is_empty() { return self }
  Landing { place: @place_for(bytes.first()), role: @role.after(bytes) }
}

fn Role.after(self, bytes: [u8]) -> Role {
  if self is :path(_) or bytes.find_in(ends_path) is not none { return :other }
  if bytes.last() == '/' { return :base_at_slash }

  // Many bases begin with a slash, which saves a search.
  has_slash = self is :base_at_slash | :base_past_slash or bytes.first() == '/' or bytes.has('/')
  if has_slash { :base_past_slash } else { :base_before_slash }
}

// The edge that the value has, if it ends here.
pub fn Landing.end(self) -> Edge {
  if @role is :empty_base | :base_past_slash { :base_end } else { :value_end }
}

// What `after` has to do, worked out a byte at a time.
pub spec fn Landing.plain_after(self, bytes: [u8]) -> Landing {
  claim bytes.is_empty()
    or (result.place == @place_for(bytes.first()) and result.role is not :path(_))

  byte = bytes.first() else return self
  @after_byte(byte).plain_after(bytes[1..])
}

spec fn Landing.after_byte(self, byte: u8) -> Landing {
  role: Role = match @role {
    :other | :path(_) => :other
    _ if byte is '?' | '#' => :other
    _ if byte == '/' => :base_at_slash
    :empty_base | :base_before_slash => :base_before_slash
    :base_at_slash | :base_past_slash => :base_past_slash
  }

  Landing { place: @place_for(byte), role }
}

pub proof fn a_piece_may_be_searched(start: Landing, bytes: [u8]) {
  require bytes.size <= Size.max_items()

  claim start.after(bytes) == start.plain_after(bytes)

  if bytes.size > 0 {
    a_piece_may_be_searched(start.after_byte(bytes[0]), bytes[1..])
  }
}

pub proof fn a_landing_may_be_cut(start: Landing, first: [u8], second: [u8]) {
  claim start.plain_after(first + second) == start.plain_after(first).plain_after(second)

  if first.size > 0 {
    a_landing_may_be_cut(start.after_byte(first[0]), first[1..], second)
  }
}
