// Compares the filler with a plain version. That one expands a page that's held as a tree, so it
// scans nothing, and knows each value's place from where it is in the tree.

import random
import ./caller { Pace, Site, look_up, run_at }

type Where = text | attribute | link_part

type Node =
  | literal(Text)
  | value(Text)
  | section(name: Text, wanted: Bool, first: List<Node>, second: List<Node>)
  | fragment(Int)
  | element(Where, List<Node>)  // The nodes are inside its attribute.

type Page { body: List<Node>, fragments: List<List<Node>>, site: Site }
type Expansion { output: Text = "", asked: List<Text> = [] }
type Cycle {}

const names: List<Text> = ["a", "ab", "c.d"]
const fragment_count = 3

fn Expansion.add(edit self, nodes: [Node], place: Where, open: [Int], page: Page) fails Cycle {
  for node in nodes {
    match node {
      :literal(text) => @output.add(text)
      :value(name) => {
        @asked.push(name)
        @output.add(escape(look_up(page.site.values, name), place))
      }
      :section(name, wanted, first, second) => {
        @asked.push("?{name}")
        @add(if page.site.truths.has(name) == wanted { first } else { second }, place, open, page)
      }
      :fragment(number) => {
        if open.has(number) { fail Cycle {} }
        @asked.push(">{number}")
        @add(page.fragments[number], place, open.list() + [number], page)
      }
      :element(inner, children) => {
        @output.add(opening(inner))
        @add(children, inner, open, page)
        @output.add(`">`)
      }
    }
  }
}

fn escape(value: Str, place: Where) -> Text {
  as_text = value.replace("&", "&amp;").replace("<", "&lt;").replace(">", "&gt;")
  match place {
    :text => as_text
    :attribute => as_text.replace(`"`, "&quot;").replace("'", "&#39;")
    :link_part => value.percent_encode()
  }
}

fn opening(place: Where) -> Str {
  if place is :link_part { `<a href="/` } else { `<p title="` }
}

fn source_of(nodes: [Node]) -> Text {
  sources = nodes.map(node => match node {
    :literal(text) => text
    :value(name) => tag(name)
    :section(name, wanted, first, second) => {
      otherwise = if second.is_empty() { tag("# no else") } else { tag(":") + source_of(second) }
      tag("{if wanted { "?" } else { "!" }}{name}") + source_of(first) + otherwise + tag("/")
    }
    :fragment(number) => tag("> {number} ")
    :element(inner, children) => opening(inner) + source_of(children) + `">`
  })

  sources.join("")
}

fn tag(inside: Str) -> Text { `{{` + inside + `}}` }

fn pick(edit rng: random.Rng, choices: [Text]) -> Text { choices[rng.below(choices.size)] }

fn draw_text(edit rng: random.Rng, choices: [Text]) -> Text {
  List
    .filled_by(rng.below(8), _ => pick(edit rng, choices) + "z".repeat(rng.below(7).pow(2)))
    .join("")
}

fn draw_nodes(edit rng: random.Rng, place: Where, depth: Int) -> List<Node> {
  if depth == 0 { return [] }
  List.filled_by(rng.below(6), _ => match rng.below(if place is :text { 6 } else { 3 }) {
    0 => Node.literal(draw_text(edit rng, [`{ `, `}}`, "é", "&amp;", "<br>", "'", "\n"]))
    1 => :value(pick(edit rng, names))
    2 => :section(
      name: pick(edit rng, names),
      wanted: rng.below(2) == 0,
      first: draw_nodes(edit rng, place, depth - 1),
      second: draw_nodes(edit rng, place, depth - 1),
    )
    3 => :fragment(rng.below(fragment_count))
    4 => :element(:attribute, draw_nodes(edit rng, :attribute, depth - 1))
    else => :element(:link_part, draw_nodes(edit rng, :link_part, depth - 1))
  })
}

fn draw_page(edit rng: random.Rng) -> Page {
  awkward: List<Text> = [
    `{{a}}`,
    `{{>0}}`,
    `{{/}}`,
    `{`,
    "<",
    ">",
    "&",
    `"`,
    "'",
    " /",
    "ó",
    "\u{0}",
  ]
  fragments = List.filled_by(fragment_count, _ => draw_nodes(edit rng, :text, 2))
  site = Site {
    values: names.map(name => (name, draw_text(edit rng, awkward))),
    truths: names.filter(_ => rng.below(2) == 0),
    fragments: List.filled_by(fragment_count, number => ("{number}", source_of(fragments[number]))),
  }

  Page { body: draw_nodes(edit rng, :text, 4), fragments, site }
}

// The sizes may be 0, apart from the last.
fn draw_sizes(edit rng: random.Rng) -> List<Size> {
  limit = 1 << rng.below(10)
  [rng.below(limit), rng.below(limit), 1 + rng.below(limit)]
}

fn draw_pace(edit rng: random.Rng) -> Pace {
  Pace { pieces: draw_sizes(edit rng), buffers: draw_sizes(edit rng) }
}

test "at any pace, the filler asks and writes what the plain version does" (seed: u32) {
  var rng = random.new(seed), expected = Expansion {}, has_cycle = false
  page = draw_page(edit rng)
  expected.add(page.body, :text, [], page) catch _ { has_cycle = true }

  outcome = run_at(draw_pace(edit rng), source_of(page.body), page.site)
  expect outcome.output.utf8_lossy() == expected.output
  expect outcome.asked == expected.asked
  expect outcome.refusal?.problem == if has_cycle { :includes_itself } else { none }
}

test "a damaged template has the same outcome at any pace" (seed: u32) { compare_damaged(seed) }

test "so does one whose damage happens to make a new placeholder" { compare_damaged(307_039_943) }

fn compare_damaged(seed: u32) {
  var rng = random.new(seed)
  page = draw_page(edit rng)
  var source = source_of(page.body).into_bytes()
  for _ in 0..3 {
    at = rng.below(source.size + 1)
    damage = pick(edit rng, [
      `{`,
      `"`,
      "<",
      "<!--",
      "<style>",
      `{{/}}`,
      `{{:}}`,
      `{{?a}}`,
      `<a href='{{a}}:`,
    ])
    source = concat([source[..at], damage, source[at..]])
  }

  by_bytes = run_at(Pace { pieces: [1], buffers: [1] }, source, page.site)
  expect run_at(draw_pace(edit rng), source, page.site) == by_bytes
}
