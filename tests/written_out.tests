// Compares a list with the same template written out by hand, which has no list in it.

import random
import ./caller { Pace, Site, ends_in_first_slashes, run_at }
import ./draws { jumble, pick }

// These leave a row's start and end anywhere in a link, a tag or a script. Each X is a placeholder.
const scraps: List<Text> = link_scraps + markup_scraps + ["X", "X", "X", "X", `{{{}}`]
const link_scraps: List<Text> = ["/", "/", ":", ".", ",", " ", "&", "https://", "java", "script"]
const markup_scraps: List<Text> = [`">`, "<", `<a href="`, "<script>", "</script>", "<textarea>"]

const values: List<Text> = ["", "/", "/a,b", "evil.example", "https://a", "script:", `">&{{/}}`]
const openings: List<Text> = ["", `<a href="`, `<a href="//`, `<img srcset="`, `<p id="`]

fn draw_part(edit rng: random.Rng) -> Text { jumble(edit rng, scraps, rng.below(4)) }

fn named(part: Str, name: Str) -> Text { part.replace("X", `{{` + name + `}}`) }

// This stands where each of the list's tags did, and writes nothing.
const gap = `{{!no}}{{/}}`

test "a list gives the same page as its row written out for each item" (seed: u32) {
  compare_list(seed)
}

test "a list that parts a link's first slashes matches its rows written out, until it's refused" {
  compare_list(3_616_038_681)
}

fn compare_list(seed: u32) {
  var rng = random.new(seed)
  count = rng.below(5)
  before = pick(edit rng, openings) + named(draw_part(edit rng), "x0")
  row = draw_part(edit rng)
  separator = draw_part(edit rng)
  empty = named(draw_part(edit rng), "x0")
  after = named(draw_part(edit rng), "x0")

  var site = Site { values: [("x0", pick(edit rng, values))], lists: [("a", count)] }
  var rows: Text = if count == 0 { copy empty } else { "" }
  for item in 1..=count {
    value = pick(edit rng, values)
    site.values.extend([("x {item}", value), ("x{item}", value)])
    rows.add(named(if item == 1 { row } else { gap + separator + gap + row }, "x{item}"))
  }

  list = named(`{{*a}}` + row + `{{,}}` + separator, "x") + `{{:}}` + empty + `{{/}}`
  pace = Pace { pieces: [1 + rng.below(9)], buffers: [1 + rng.below(9)] }
  listed = run_at(pace, before + list + after, site)
  with_gaps = before + gap + rows + gap + after
  var written_out = run_at(pace, with_gaps.replace(gap, ""), site)

  // The one exception is a slash that would join a link's first ones, across one of the tags.
  if listed.refusal?.problem == :unsafe_link and ends_in_first_slashes(listed.output) {
    expect written_out.output.starts_with(listed.output)
    written_out = run_at(pace, with_gaps, site)
  }

  expect listed.output.utf8_lossy() == written_out.output.utf8_lossy()
  expect listed.refusal?.problem == written_out.refusal?.problem
  expect listed.asked.count(question => question[0] == 'x')
    == written_out.asked.count(question => question[0] == 'x')
}
