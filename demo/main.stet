// Fills a delivery service's launch page for two cities. Templates go in 16 bytes at a time, as
// they might from a file or a socket, and the pages come out through one 64-byte buffer.

import filler { Filler, Step }
import system { Stdout }

const templates = embed "templates/"
const piece_size = 16

data Course { title: Text, dishes: List<Text> }

// The conditions in `truths` hold in this city.
data City { values: Map<Text, Text>, truths: Set<Text>, courses: List<Course> = [] }

type Missing = template(Text) | value(Text) | list(Text)

type Printer { filler: Filler = Filler(), buffer: [u8; 64] = [0; 64] }

// A fragment is printed by a nested call, so each call remembers its own position.
fn Printer.print_template(edit self, template: [u8], city: City) {
  var rest = template
  loop {
    piece = rest.first_items(piece_size)
    step = @filler.feed(piece, edit @buffer, is_last: piece.size == rest.size)
    @send(step)
    rest = rest[step.consumed..]
    match step.pause {
      :needs_input | :needs_room => {}
      :needs_value => @print_value(city.value(@filler))
      :needs_condition => @filler.answer(city.truths.has(@filler.name()))
      :needs_item => @filler.answer_item(city.has_item(@filler))
      :needs_rewind(offset) => rest = template[offset..]
      // allow(may-not-terminate): the filler limits how deep fragments nest.
      :needs_fragment => @print_template(find_template(templates, @filler.name()), city)
      :ended => return
      :refused(refusal) => fail refusal
    }
  }
}

fn Printer.print_value(edit self, value: [u8]) {
  // If the value is refused, the next `feed` says so too.
  var rest = value
  while @filler.needs_value() {
    step = @filler.feed_value(rest, edit @buffer, is_last: true)
    @send(step)
    rest = rest[step.consumed..]
  }
}

fn Printer.send(self, step: Step) { Stdout.write(@buffer[..step.written]) }

fn City.value(self, filler: Filler) -> Str {
  from self

  match filler.name() {
    "course" => @course(filler).title
    "name" => @course(filler).dishes[item_of("dishes", filler) - 1]
    name => @values.get(name) else fail Missing.value(name)
  }
}

fn City.has_item(self, filler: Filler) -> Bool {
  match filler.name() {
    "courses" => item_of("courses", filler) <= @courses.size
    "dishes" => item_of("dishes", filler) <= @course(filler).dishes.size
    name => fail Missing.list(name)
  }
}

fn City.course(self, filler: Filler) -> read Course {
  from self

  @courses[item_of("courses", filler) - 1]
}

// The number of the item that a list has got to, from 1.
fn item_of(name: Str, filler: Filler) -> Int {
  filler.lists().first_where(list => list.name == name)?.item else fail Missing.list(name)
}

fn find_template(files: [(Str, [u8])], name: Str) -> [u8] {
  from files

  for (file, contents) in files {
    if file == name { return contents }
  }

  fail Missing.template(name)
}

fn main() {
  sao_paulo = City {
    values: Map.of_pairs([
      ("city", "São Paulo"),
      ("dish", `Rice & "Feijão"`),
      ("fee", "R$ 4,90"),
      ("hours", "Mon-Fri 9-22\nSat & Sun 11-23"),
      ("help_link", "https://help.example/br?lang=pt&from=launch"),
    ]),
    truths: Set.of(["is_open", "has_fee"]),
    courses: [
      Course { title: "Mains", dishes: [`Rice & "Feijão"`, "Moqueca", "Pastel"] },
      Course { title: "Soups", dishes: [] },
      Course { title: "Desserts", dishes: ["Brigadeiro"] },
    ],
  }

  // It has no fee, and is never asked for one.
  st_johns = City {
    values: Map.of_pairs([
      ("city", "St. John's"),
      ("dish", "Fish & Chips <3"),
      ("help_link", "tel:+17095550100"),
    ]),
    truths: Set(),
  }

  for city in [sao_paulo, st_johns] {
    var printer = Printer {}
    printer.print_template(find_template(templates, "page.html"), city)
  }
}
