// Follows the HTML that's written, at one table lookup for each byte. The table is made from the
// rules in markup.stet at build time.

import ./landing as landings { Landing, Place }
import ./link { Edge }
import ./markup { Landmark, State }

// If the rules outgrow these, the build fails. A power of two for the states would make the columns
// compete for the same cache sets.
const max_states = 3104
const max_classes = 56

const edge_count = 4

// A state's number in the table.
pub type Context = u16 where it < max_states

// Bytes that the rules treat alike have the same class.
type Class = u8 where it < max_classes

// What a byte makes of each context.
type Column = [Context; max_states]

type Table {
  classes: [Class; 256] = [0; 256],
  columns: [Column; max_classes] = [[0; max_states]; max_classes],
  landings: [Landing?; max_states] = [none; max_states],
  is_undecided: [Bool; max_states] = [false; max_states],
  is_in_reference: [Bool; max_states] = [false; max_states],
  at_edge: [Column; edge_count] = [[0; max_states]; edge_count],
  landmarks: [Landmark?; max_states] = [none; max_states],
  first_marked: Size = 0,
}

// As one constant, these two would take more steps than a build allows.
const all_states: List<State> = reachable_states()
const compiled: Table = compile(all_states)

// These states come first in the table, so that they can be named.
const named_states: List<State> = [
  :text,
  :unsafe_link,
  :lost,
  :raw_text(recent: ""),
  :tag_open,
  :doubtful_code(:script, recent: ""),
  :doubtful_code(:style, recent: ""),
]

pub const text: Context = 0
pub const unsafe_link: Context = 1
pub const lost: Context = 2
pub const raw_text: Context = 3
pub const tag_open: Context = 4
pub const doubtful_script: Context = 5
pub const doubtful_style: Context = 6

const first_marked = compiled.first_marked

pub fn after(context: Context, byte: u8) -> Context {
  compiled.columns[compiled.classes[byte]][context]
}

// Returns none where no escape would make a value safe.
pub fn landing(context: Context) -> Landing? { compiled.landings[context] }

pub fn place(context: Context) -> Place? { compiled.place(context) }

fn Table.place(self, context: Context) -> Place? { @landings[context]?.place }

pub fn is_undecided(context: Context) -> Bool { compiled.is_undecided[context] }

pub fn is_in_reference(context: Context) -> Bool { compiled.is_in_reference[context] }

pub fn at_edge(context: Context, edge: Edge) -> Context { compiled.at_edge[Int(edge)][context] }

pub fn has_landmark(context: Context) -> Bool { context >= first_marked }

// Most contexts have none, which is quicker to test than to look up.
pub fn landmark(context: Context) -> Landmark? {
  if has_landmark(context) { compiled.landmarks[context] } else { none }
}

pub proof fn only_markup_ends_text(byte: u8) {
  require byte is not '<' | '&'

  claim after(text, byte) == text and after(raw_text, byte) == raw_text
  claim landmark(text) is none and landmark(raw_text) is none

  prove is_text_steady
}

// The build works this out, and the proof takes it from there.
const is_text_steady: Bool = compiled.has_steady_text()

fn Table.has_steady_text(self) -> Bool {
  every byte in 0..256 { byte == '<' or byte == '&' or @keeps_text(u8(byte)) }
}

fn Table.keeps_text(self, byte: u8) -> Bool {
  column = @columns[@classes[byte]]
  column[text] == text
    and column[raw_text] == raw_text
    and @landmarks[text] is none
    and @landmarks[raw_text] is none
}

pub proof fn a_placeholder_is_safe(context: Context) {
  claim if place(context) is not none { at_edge(context, :value_start) != unsafe_link }

  prove are_placeholders_safe
}

const are_placeholders_safe: Bool = compiled.has_safe_placeholders()

fn Table.has_safe_placeholders(self) -> Bool {
  every context in 0..max_states {
    @landings[context] is none or @at_edge[Int(Edge.value_start)][context] != unsafe_link
  }
}

pub proof fn only_an_angle_leaves_text(context: Context, byte: u8) {
  require place(context) == :text and byte != '<'

  claim place(after(context, byte)) == :text and not has_landmark(after(context, byte))
  claim place(at_edge(context, :value_start)) == :text and context != unsafe_link

  prove does_text_last

  each_text_lasts(compiled, context, byte)
}

proof fn each_text_lasts(table: Table, context: Context, byte: u8) {
  require table.has_lasting_text() and table.place(context) == :text

  claim table.text_lasts(context, byte)
}

const does_text_last: Bool = compiled.has_lasting_text()

fn Table.has_lasting_text(self) -> Bool {
  every context in 0..max_states {
    @place(u16(context)) != :text or every byte in 0..256 { @text_lasts(u16(context), u8(byte)) }
  }
}

fn Table.text_lasts(self, context: Context, byte: u8) -> Bool {
  next = @columns[@classes[byte]][context]
  context != unsafe_link
    and @place(@at_edge[Int(Edge.value_start)][context]) == :text
    and (byte == '<' or (@place(next) == :text and next < @first_marked))
}

// Those with a landmark come last, so that telling them from the others takes no lookup.
fn reachable_states() -> List<State> {
  var found = copy named_states, explored = 0
  var seen = Set.of(found)
  while explored < found.size {
    state = found[explored]
    at_edges = Edge.all.map(edge => state.at_edge(edge))
    for next in List.filled_by(256, byte => state.after(u8(byte))) + at_edges {
      if not seen.has(next) {
        seen.add(next)
        found.push(next)
      }
    }

    explored += 1
  }

  found.sorted_by(state => state is :marked(_, _))
}

fn compile(states: [State]) -> Table {
  var table = Table {}, contexts = Map<State, Context>(), classes = Map<Column, Class>()
  for context, state in states {
    contexts[state] = Context.of(context) else panic("max_states is too small")
  }

  table.first_marked = states.count(state => state is not :marked(_, _))
  for context, state in states {
    table.landmarks[context] = state.landmark()
    table.landings[context] = state.landing()
    table.is_undecided[context] = state.is_undecided()
    table.is_in_reference[context] = state is :in_reference(_)
    for edge in Edge.all {
      table.at_edge[Int(edge)][context] = context_of(state.at_edge(edge), contexts)
    }
  }

  for byte in 0..256 {
    var column: Column = [0; max_states]
    for context, state in states {
      column[context] = context_of(state.after(u8(byte)), contexts)
    }

    class = classes.get(column) else Class.of(classes.size) else panic("max_classes is too small")
    classes[column] = class
    table.classes[byte] = class
    table.columns[class] = column
  }

  table
}

fn context_of(state: State, contexts: Map<State, Context>) -> Context {
  contexts.get(state) else panic("every state was reached")
}
