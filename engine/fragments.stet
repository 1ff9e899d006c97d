// The fixed stack of fragments that are being read. The caller holds their bytes.

import ./name { Name }
import ./problem { Problem }

pub const max_depth = 32

pub data Inclusion {
  name: Name = Name(),
  outer_sections: Size = 0,  // These were open before the fragment began, so it can't close them.
  outer_offset: Int = 0,     // This is where the source that included it resumes.
}

pub type Fragments {
  stack: [Inclusion; max_depth] = [Inclusion {}; max_depth],
  pub readonly depth: Size = 0,
} where depth <= max_depth
  // No fragment is ever open inside itself.
  claim every inner in 0..@depth {
    every outer in 0..inner { @stack[outer].name.text() != @stack[inner].name.text() }
  }

pub fn Fragments.new() -> Fragments { Fragments {} }

pub fn Fragments.innermost(self) -> read Inclusion? { @stack[..@depth].last() }

// The names of those that are open, from the outermost in.
pub spec fn Fragments.names(self) -> [Name] { @stack[..@depth].map(open => open.name) }

// How many sections were open when the innermost fragment began.
pub spec fn Fragments.outer_sections(self) -> Int {
  if @depth == 0 { 0 } else { @stack[@depth - 1].outer_sections }
}

pub fn Fragments.is_open(self, name: Str) -> Bool {
  claim result == any level in 0..@depth { @stack[level].name.text() == name }
  claim result == any open in @names() { open.text() == name }

  @stack[..@depth].any(open => open.name.text() == name)
}

pub fn Fragments.enter(edit self, inclusion: Inclusion) fails Problem {
  claim fails == ((old self).is_open(inclusion.name.text()) or old @depth == max_depth)
  claim if (old self).is_open(inclusion.name.text()) { fails :includes_itself }
  claim @names() == (old self).names() + if fails { [] } else { [inclusion.name] }

  if @is_open(inclusion.name.text()) { fail :includes_itself }
  if @depth == max_depth { fail :fragments_too_deep }
  @stack[@depth] = inclusion
  @depth += 1
}

// Returns the offset at which the outer source resumes.
pub fn Fragments.leave(edit self) -> Int {
  require @depth > 0

  claim @names() == (old self).names()[..old @depth - 1]

  @depth -= 1
  @stack[@depth].outer_offset
}
