// The fixed stack of conditional sections that are open.

import ./problem { Problem }

pub const max_depth = 64

type Section { is_true: Bool = false, has_else: Bool = false }

// `true_depth` counts the sections outside the first false branch, so that a tag needn't search the
// stack to learn whether it's hidden.
pub type Sections {
  stack: [Section; max_depth] = [Section {}; max_depth],
  pub readonly depth: Size = 0,
  true_depth: Size = 0,
} where true_depth <= depth <= max_depth
  claim every level in 0..@true_depth { @stack[level].is_true }
  claim @true_depth == @depth or not @stack[@true_depth].is_true

pub fn Sections.new() -> Sections { Sections {} }

pub fn Sections.is_hidden(self) -> Bool {
  claim result == any level in 0..@depth { not @stack[level].is_true }

  @true_depth < @depth
}

pub fn Sections.is_full(self) -> Bool { @depth == max_depth }

pub fn Sections.open(edit self, is_true: Bool) {
  require not @is_full()

  was_hidden = @is_hidden()
  @stack[@depth] = Section { is_true }
  @depth += 1
  if is_true and not was_hidden { @true_depth = @depth }
}

// Moves to the second branch of the innermost section.
pub fn Sections.switch_branch(edit self) fails Problem {
  require @depth > 0

  top = @depth - 1
  if @stack[top].has_else { fail :second_else }

  is_true = not @stack[top].is_true
  @stack[top] = Section { is_true, has_else: true }
  if @true_depth >= top {
    @true_depth = if is_true { @depth } else { top }
  }
}

pub fn Sections.close(edit self) {
  require @depth > 0

  @true_depth = min(@true_depth, @depth - 1)
  @depth -= 1
}
