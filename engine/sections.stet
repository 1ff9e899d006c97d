// The fixed stack of sections that are open, which are conditions and lists.

import ./name { Name }
import ./problem { Problem }

pub const max_depth = 64

// The part of a section that's being read. A list's empty branch is its `else_branch`.
type Part = first_branch | row | separator | else_branch

fn Part.repeats(self) -> Bool { self is :row | :separator }

type Section { is_true: Bool = false, part: Part = :first_branch }

// There's always room to number one more item.
type Count = Int where 0 <= it < Int.max_value()

// `count` is how many items the caller has said that the list has.
pub data Progress { name: Name = Name(), row_offset: Int = 0, count: Count = 0 }

// `true_depth` counts the sections outside the first false branch, so that a tag needn't search the
// stack to learn whether it's hidden.
pub type Sections {
  stack: [Section; max_depth] = [Section {}; max_depth],
  // This has a place for each level. It's large, so it's only set up when the first list opens.
  lists: [Progress; max_depth]? = none,
  pub readonly depth: Size = 0,
  true_depth: Size = 0,
} where true_depth <= depth <= max_depth
  claim every level in 0..@true_depth { @stack[level].is_true }
  claim @true_depth == @depth or not @stack[@true_depth].is_true
  claim if @lists is none {
    every level in 0..@depth { not @stack[level].part.repeats() }
  }

pub fn Sections.new() -> Sections { Sections {} }

// Whether the branch that's being read is the true one, for each open section from the outermost
// in.
pub spec fn Sections.branches(self) -> [Bool] { @stack[..@depth].map(section => section.is_true) }

// How far each open section has got, if it's a list that hasn't reached its empty branch.
pub spec fn Sections.progress(self) -> [Progress?] {
  range_list(0, @depth)
    .map(level => if @stack[level].part.repeats() { some(@list_at(level)) } else { none })
}

// Whether each of the first `depth` sections that's a list has been told of an item to write.
pub spec fn Sections.have_items(self, depth: Int) -> Bool {
  every level in 0..min(depth, @true_depth) {
    match @stack[level].part {
      :row => @list_at(level).count >= 1
      :separator => @list_at(level).count >= 2
      :first_branch | :else_branch => true
    }
  }
}

pub spec fn Sections.is_in_else(self) -> Bool {
  @depth > 0 and @stack[@depth - 1].part is :else_branch
}

// Whether the innermost section is a list that hasn't reached its empty branch.
pub fn Sections.is_in_list(self) -> Bool { @depth > 0 and @stack[@depth - 1].part.repeats() }

pub fn Sections.is_in_row(self) -> Bool { @depth > 0 and @stack[@depth - 1].part is :row }

// Whether the innermost section is a list whose item is being asked about or written.
pub fn Sections.is_in_item(self) -> Bool { @is_in_list() and not @is_hidden() }

pub fn Sections.innermost_list(self) -> read Progress {
  require @is_in_list()

  @list_at(@depth - 1)
}

fn Sections.list_at(self, level: Size) -> read Progress {
  require level < @depth and @stack[level].part.repeats()

  (@lists else never)[level]
}

// A condition's else branch is the opposite of its first. A list's is true if it had no items.
pub spec fn Sections.else_is_true(self) -> Bool {
  if @is_in_list() {
    @innermost_list().count == 0
  } else {
    @depth > 0 and not @stack[@depth - 1].is_true
  }
}

pub fn Sections.is_hidden(self) -> Bool {
  claim result == any level in 0..@depth { not @stack[level].is_true }
  claim result == @branches().has(false)

  @true_depth < @depth
}

pub fn Sections.is_full(self) -> Bool { @depth == max_depth }

pub fn Sections.open(edit self, is_true: Bool) {
  require not @is_full()

  claim @branches() == (old self).branches() + [is_true] and not @is_in_else()

  was_hidden = @is_hidden()
  @stack[@depth] = Section { is_true }
  @depth += 1
  if is_true and not was_hidden { @true_depth = @depth }
}

// The row is true until `end_items`, unless the list is in a false branch.
pub fn Sections.open_list(edit self, name: Name, row_offset: Int) {
  require not @is_full()

  @open(not @is_hidden())
  if @lists is none { @lists = [Progress {}; max_depth] }
  edit lists = @lists else never
  lists[@depth - 1] = Progress { name, row_offset }
  @stack[@depth - 1].part = :row
}

pub fn Sections.count_item(edit self) {
  require @is_in_item()

  edit lists = @lists else never
  edit list = lists[@depth - 1]
  list.count = Count.of(list.count + 1) else panic("no list has 2^63 items")
}

// Makes the innermost list's row a false branch.
pub fn Sections.end_items(edit self) {
  require @is_in_item()

  @stack[@depth - 1].is_true = false
  @true_depth = @depth - 1
}

// The separator is true just if the row still is.
pub fn Sections.begin_separator(edit self) {
  require @is_in_row()

  @stack[@depth - 1].part = :separator
}

// Returns to the row, for the next item.
pub fn Sections.begin_row(edit self) {
  require @is_in_item()

  @stack[@depth - 1].part = :row
}

// Moves to the second branch of the innermost section.
pub fn Sections.switch_branch(edit self) fails Problem {
  require @depth > 0

  spec was = (old self).branches()
  claim fails == (old self).is_in_else()
  claim if fails {
    self == old self
  } else {
    @is_in_else() and @branches() == was[..@depth - 1] + [(old self).else_is_true()]
  }

  top = @depth - 1
  is_true = match @stack[top].part {
    :first_branch => not @stack[top].is_true
    :row | :separator => @list_at(top).count == 0
    :else_branch => fail :second_else
  }

  @stack[top] = Section { is_true, part: :else_branch }
  if @true_depth >= top {
    @true_depth = if is_true { @depth } else { top }
  }
}

pub fn Sections.close(edit self) {
  require @depth > 0

  claim @branches() == (old self).branches()[..old @depth - 1]

  @true_depth = min(@true_depth, @depth - 1)
  @depth -= 1
}

// `item` is the number, from 1, of the item that's being asked about or written. `row_offset` is
// the end of the list's opening tag, in the template or the fragment where it began.
pub data OpenList { name: Str, item: Int, row_offset: Int }

// Goes through the lists that have such an item, from the outermost in.
pub type OpenLists { sections: read Sections, is_asking: Bool, level: Size = 0 }

// `is_asking` says that the innermost section is a list that's waiting to hear of another item.
pub fn Sections.open_lists(self, is_asking: Bool) -> OpenLists {
  OpenLists { sections: self, is_asking }
}

pub OpenLists is Iterator {
  fn next(edit self) -> OpenList? {
    claim never allocates
    claim terminates

    for level in @level..@sections.true_depth {
      if not @sections.stack[level].part.repeats() { continue }
      @level = level + 1
      list = @sections.list_at(level)
      item = list.count + Int(@is_asking and @level == @sections.depth)
      return OpenList { name: list.name.text(), item, row_offset: list.row_offset }
    }

    none
  }
}
