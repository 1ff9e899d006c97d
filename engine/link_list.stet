// Finds where each link begins in an attribute that holds several. A ping has blanks between them.
// A srcset reads `a.jpg 1x, b.jpg 2x`, where a comma in the middle of a link is only part of it.

import ./link { Edge, Link }

pub type Position =
  | only_link
  | before_ping
  | in_ping
  | before_image
  | in_image
  | after_comma    // The comma ends the image if a blank follows it.
  | in_descriptor  // Such as 2x

// `lacks_image` says that a value has written nothing where an image would begin.
pub data LinkList { position: Position, current: Link = link.start, lacks_image: Bool = false }

type Separator = blank | comma | neither

table separator_of(byte: u8) -> Separator {
  ' ' or '\t' or '\n' or '\r' or 0x0C => :blank
  ','                                 => :comma
  else                                => :neither
}

table next_position(position: Position, separator: Separator) -> Position {
  :only_link                      | _        => :only_link
  :before_ping or :in_ping        | :blank   => :before_ping
  :before_ping or :in_ping        | _        => :in_ping
  :before_image or :after_comma   | :blank   => :before_image
  :before_image or :in_descriptor | :comma   => :before_image
  :in_descriptor                  | _        => :in_descriptor
  :in_image                       | :blank   => :in_descriptor
  _                               | :comma   => :after_comma
  _                               | :neither => :in_image
}

pub fn LinkList.after(self, byte: u8) -> LinkList {
  position = next_position(@position, separator_of(byte))
  current: Link = match position {
    // A browser would skip the blank, and take the image's size for its link.
    _ if @lacks_image and separator_of(byte) is :blank => :forbidden
    :before_ping | :before_image => link.start
    :in_descriptor => :settled
    else => @current.after(byte)
  }

  LinkList { position, current }
}

pub fn LinkList.at_edge(self, edge: Edge) -> LinkList {
  is_missing = edge is not :boundary and @position is :before_image | :after_comma
  LinkList { ..self, current: @current.at_edge(edge), lacks_image: @lacks_image or is_missing }
}

// Only here can the bytes of an escaped value change anything.
pub fn LinkList.is_undecided(self) -> Bool { @current.is_undecided() or @position is :after_comma }
