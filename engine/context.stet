// Follows the HTML that's written, at one table lookup for each byte. The table is made from the
// rules in markup.stet at build time.

import ./markup { Place, State }

// If the rules outgrow these, the build fails.
const max_states = 512
const max_classes = 48

// A state's number in the table.
pub type Context = u16 where it < max_states

// Bytes that the rules treat alike have the same class.
type Class = u8 where it < max_classes

// What a byte makes of each context.
type Column = [Context; max_states]

type Table {
  classes: [Class; 256] = [0; 256],
  columns: [Column; max_classes] = [[0; max_states]; max_classes],
  places: [Place?; max_states] = [none; max_states],
}

const compiled: Table = compile(reachable_states())

pub const text: Context = 0

pub fn after(context: Context, byte: u8) -> Context {
  compiled.columns[compiled.classes[byte]][context]
}

// Returns none where no escape would make a value safe.
pub fn place(context: Context) -> Place? { compiled.places[context] }

fn reachable_states() -> List<State> {
  var found: List<State> = [:text], explored = 0
  var seen = Set.of(found)
  while explored < found.size {
    for byte in 0..256 {
      next = found[explored].after(u8(byte))
      if not seen.has(next) {
        seen.add(next)
        found.push(next)
      }
    }

    explored += 1
  }

  found
}

fn compile(states: [State]) -> Table {
  var table = Table {}, contexts = Map<State, Context>(), classes = Map<Column, Class>()
  for context, state in states {
    contexts[state] = u16(context)
    table.places[context] = state.place()
  }

  for byte in 0..256 {
    var column: Column = [0; max_states]
    for context, state in states {
      column[context] = contexts.get(state.after(u8(byte))) else panic("every state was reached")
    }

    class = classes.get(column) else u8(classes.size)
    classes[column] = class
    table.classes[byte] = class
    table.columns[class] = column
  }

  table
}
