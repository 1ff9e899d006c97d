// The fixed stack of conditional sections that are open.

import ./problem { Problem }

pub const max_depth = 64

type Section { is_true: Bool = false, has_else: Bool = false }

// `true_depth` counts the sections outside the first false branch, so that a tag needn't search the
// stack to learn whether it's hidden.
pub type Sections {
  stack: [Section; max_depth] = [Section {}; max_depth],
  pub readonly depth: Size = 0,
  true_depth: Size = 0,
} where true_depth <= depth <= max_depth
  claim every level in 0..@true_depth { @stack[level].is_true }
  claim @true_depth == @depth or not @stack[@true_depth].is_true

pub fn Sections.new() -> Sections { Sections {} }

// Whether the branch that's being read is the true one, for each open section from the outermost
// in.
pub spec fn Sections.branches(self) -> [Bool] { @stack[..@depth].map(section => section.is_true) }

pub spec fn Sections.is_in_else(self) -> Bool { @depth > 0 and @stack[@depth - 1].has_else }

pub fn Sections.is_hidden(self) -> Bool {
  claim result == any level in 0..@depth { not @stack[level].is_true }
  claim result == @branches().has(false)

  @true_depth < @depth
}

pub fn Sections.is_full(self) -> Bool { @depth == max_depth }

pub fn Sections.open(edit self, is_true: Bool) {
  require not @is_full()

  claim @branches() == (old self).branches() + [is_true] and not @is_in_else()

  was_hidden = @is_hidden()
  @stack[@depth] = Section { is_true }
  @depth += 1
  if is_true and not was_hidden { @true_depth = @depth }
}

// Moves to the second branch of the innermost section.
pub fn Sections.switch_branch(edit self) fails Problem {
  require @depth > 0

  spec was = (old self).branches()
  claim fails == (old self).is_in_else()
  claim if fails {
    self == old self
  } else {
    @is_in_else() and @branches() == was[..@depth - 1] + [not was[@depth - 1]]
  }

  top = @depth - 1
  if @stack[top].has_else { fail :second_else }

  is_true = not @stack[top].is_true
  @stack[top] = Section { is_true, has_else: true }
  if @true_depth >= top {
    @true_depth = if is_true { @depth } else { top }
  }
}

pub fn Sections.close(edit self) {
  require @depth > 0

  claim @branches() == (old self).branches()[..old @depth - 1]

  @true_depth = min(@true_depth, @depth - 1)
  @depth -= 1
}
