// Compares a list with the same template written out by hand, which has no list in it.

import random
import ./caller { Pace, Site, run_at }

// These leave a row's start and end anywhere in a link, a tag or a script. Each X is a placeholder.
const scraps: List<Text> = link_scraps + markup_scraps + ["X", "X", "X", "X", `{{{}}`]
const link_scraps: List<Text> = ["/", "/", ":", ".", ",", " ", "&", "https://", "java", "script"]
const markup_scraps: List<Text> = [`">`, "<", `<a href="`, "<script>", "</script>", "<textarea>"]

const values: List<Text> = ["", "/", "/a,b", "evil.example", "https://a", "script:", `">&{{/}}`]
const openings: List<Text> = ["", `<a href="`, `<a href="//`, `<img srcset="`, `<p id="`]

fn pick(edit rng: random.Rng, choices: [Text]) -> Text { choices[rng.below(choices.size)] }

fn draw_part(edit rng: random.Rng) -> Text {
  List.filled_by(rng.below(4), _ => pick(edit rng, scraps)).join("")
}

fn named(part: Str, name: Str) -> Text { part.replace("X", `{{` + name + `}}`) }

test "a list gives the same page as its row written out for each item" (seed: u32) {
  var rng = random.new(seed)
  count = rng.below(5)
  before = pick(edit rng, openings) + named(draw_part(edit rng), "x0")
  row = draw_part(edit rng)
  separator = draw_part(edit rng)
  empty = named(draw_part(edit rng), "x0")
  after = named(draw_part(edit rng), "x0")

  var site = Site { values: [("x0", pick(edit rng, values))], lists: [("a", count)] }
  var rows: Text = if count == 0 { copy empty } else { "" }
  for item in 1..=count {
    value = pick(edit rng, values)
    site.values.extend([("x {item}", value), ("x{item}", value)])
    rows.add(named(if item == 1 { row } else { separator + row }, "x{item}"))
  }

  list = named(`{{*a}}` + row + `{{,}}` + separator, "x") + `{{:}}` + empty + `{{/}}`
  pace = Pace { pieces: [1 + rng.below(9)], buffers: [1 + rng.below(9)] }
  listed = run_at(pace, before + list + after, site)
  written_out = run_at(pace, before + rows + after, site)
  expect listed.output.utf8_lossy() == written_out.output.utf8_lossy()
  expect listed.refusal?.problem == written_out.refusal?.problem
  expect listed.asked.count(question => question[0] == 'x') == written_out.asked.size
}
