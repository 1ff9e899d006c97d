// Compares the filler with a plain version. That one expands a page that's held as a tree, so it
// scans nothing, and knows each value's place from where it is in the tree.

import filler { Problem }
import random
import ./caller { Pace, Site, look_up, run, run_at }

type Where = text | attribute | link_part

type Node =
  | literal(Text)
  | value(Text)
  | section(name: Text, wanted: Bool, first: List<Node>, second: List<Node>)
  | fragment(Int)
  | element(Where, quote: Text, List<Node>)          // The nodes are inside its attribute.
  | link(quote: Text, name: Text, path: List<Node>)  // The value of `name` begins it.

type Page { body: List<Node>, fragments: List<List<Node>>, site: Site }
type Expansion { output: Text = "", asked: List<Text> = [] }

const names: List<Text> = ["a", "ab", "c.d"]
const url_names: List<Text> = ["url", "home"]

// The first few fragments have no elements, so that they can be included inside an attribute too.
const fragment_count = 5
const inline_fragment_count = 3

fn Expansion.add(edit self, nodes: [Node], place: Where, open: [Int], page: Page) fails Problem {
  for node in nodes {
    match node {
      :literal(text) => @output.add(text)
      :value(name) => {
        @asked.push(name)
        @output.add(escape(look_up(page.site.values, name), place))
      }
      :section(name, wanted, first, second) => {
        @asked.push("?{name}")
        @add(if page.site.truths.has(name) == wanted { first } else { second }, place, open, page)
      }
      :fragment(number) => {
        if open.has(number) { fail :includes_itself }
        @asked.push(">{number}")
        @add(page.fragments[number], place, open.list() + [number], page)
      }
      :element(inner, quote, children) => {
        @output.add(opening(inner, quote))
        @add(children, inner, open, page)
        @output.add("{quote}>")
      }
      :link(quote, name, path) => {
        @output.add("<a href={quote}")
        @asked.push(name)
        @add_url(look_up(page.site.values, name))
        @output.add("/")
        @add(path, :link_part, open, page)
        @output.add("{quote}>")
      }
    }
  }
}

fn Expansion.add_url(edit self, url: Str) fails Problem {
  (scheme, rest) = url.cut(':')
  has_scheme = rest is not none
    and scheme.size > 0
    and scheme[0].is_letter()
    and scheme.bytes.all(byte => byte.is_letter() or byte.is_digit() or "+-.".bytes.has(byte))
  if has_scheme and scheme.lower_ascii() is not "http" | "https" | "mailto" | "tel" {
    @output.add(scheme)
    fail :unsafe_link
  }

  for char in url.chars {
    is_punctuation = ":/?#[]@%!$&()*+,;=".contains("{char}")
    @output.add(escape("{char}", if is_punctuation { :attribute } else { :link_part }))
  }
}

fn escape(value: Str, place: Where) -> Text {
  as_text = value.replace("&", "&amp;").replace("<", "&lt;").replace(">", "&gt;")
  match place {
    :text => as_text
    :attribute => as_text.replace(`"`, "&quot;").replace("'", "&#39;")
    :link_part => value.percent_encode()
  }
}

fn opening(place: Where, quote: Str) -> Text {
  if place is :link_part { "<a href={quote}/" } else { "<p title={quote}" }
}

fn source_of(nodes: [Node]) -> Text {
  sources = nodes.map(node => match node {
    :literal(text) => text
    :value(name) => tag(name)
    :section(name, wanted, first, second) => {
      otherwise = if second.is_empty() { tag("# no else") } else { tag(":") + source_of(second) }
      tag("{if wanted { "?" } else { "!" }}{name}") + source_of(first) + otherwise + tag("/")
    }
    :fragment(number) => tag("> {number} ")
    :element(inner, quote, children) => "{opening(inner, quote)}{source_of(children)}{quote}>"
    :link(quote, name, path) => "<a href={quote}{tag(name)}/{source_of(path)}{quote}>"
  })

  sources.join("")
}

fn tag(inside: Str) -> Text { `{{` + inside + `}}` }

fn pick(edit rng: random.Rng, choices: [Text]) -> Text { choices[rng.below(choices.size)] }

fn draw_text(edit rng: random.Rng, choices: [Text]) -> Text {
  List
    .filled_by(rng.below(8), _ => pick(edit rng, choices) + "z".repeat(rng.below(7).pow(2)))
    .join("")
}

// `quotes` has each quote that could end the attribute that the nodes are in. It's empty in text.
fn draw_nodes(edit rng: random.Rng, quotes: Str, depth: Int) -> List<Node> {
  if depth == 0 { return [] }
  scraps: List<Text> = [`{ `, `}}`, "é", "&amp;", "<br>", "'", `"`, "\n"]
  literals = scraps.filter(scrap => not quotes.contains(scrap))
  quote = pick(edit rng, [`"`, "'"])
  List.filled_by(rng.below(6), _ => match rng.below(if quotes.is_empty() { 7 } else { 4 }) {
    0 => Node.literal(draw_text(edit rng, literals))
    1 => :value(pick(edit rng, names))
    2 => :section(
      name: pick(edit rng, names),
      wanted: rng.below(2) == 0,
      first: draw_nodes(edit rng, quotes, depth - 1),
      second: draw_nodes(edit rng, quotes, depth - 1),
    )
    3 => :fragment(
      rng.below(if quotes.is_empty() { fragment_count } else { inline_fragment_count })
    )
    4 => :element(:attribute, quote, draw_nodes(edit rng, quote, depth - 1))
    5 => :element(:link_part, quote, draw_nodes(edit rng, quote, depth - 1))
    else =>
      :link(quote, name: pick(edit rng, url_names), path: draw_nodes(edit rng, quote, depth - 1))
  })
}

const url_starts: List<Text> = [
  "", "/a:b", "HTTPS://a/?b=1&c=%20#", "mailto:a@", "tel:+", "a&b:", "java script:", "web+app:",
]

fn draw_page(edit rng: random.Rng) -> Page {
  awkward: List<Text> = [
    `{{a}}`,
    `{{>0}}`,
    `{{/}}`,
    `{`,
    "<",
    ">",
    "&",
    `"`,
    "'",
    " /",
    "ó",
    "\u{0}",
  ]
  fragments = List.filled_by(
    fragment_count,
    number => draw_nodes(edit rng, if number < inline_fragment_count { `"'` } else { "" }, 2),
  )
  site = Site {
    values: names.map(name => (name, draw_text(edit rng, awkward)))
      + url_names.map(name => (name, pick(edit rng, url_starts) + draw_text(edit rng, awkward))),
    truths: names.filter(_ => rng.below(2) == 0),
    fragments: List.filled_by(fragment_count, number => ("{number}", source_of(fragments[number]))),
  }

  Page { body: draw_nodes(edit rng, "", 4), fragments, site }
}

// The sizes may be 0, apart from the last.
fn draw_sizes(edit rng: random.Rng) -> List<Size> {
  limit = 1 << rng.below(10)
  [rng.below(limit), rng.below(limit), 1 + rng.below(limit)]
}

fn draw_pace(edit rng: random.Rng) -> Pace {
  Pace { pieces: draw_sizes(edit rng), buffers: draw_sizes(edit rng) }
}

test "at any pace, the filler asks and writes what the plain version does" (seed: u32) {
  var rng = random.new(seed), expected = Expansion {}, problem: Problem? = none
  page = draw_page(edit rng)
  expected.add(page.body, :text, [], page) catch found { problem = found }

  outcome = run_at(draw_pace(edit rng), source_of(page.body), page.site)
  expect outcome.output.utf8_lossy() == expected.output
  expect outcome.asked == expected.asked
  expect outcome.refusal?.problem == problem
}

test "a damaged template has the same outcome at any pace" (seed: u32) {
  var rng = random.new(seed)
  page = draw_page(edit rng)
  var source = source_of(page.body).into_bytes()
  for _ in 0..3 {
    at = rng.below(source.size + 1)
    damage = pick(edit rng, [
      `{`,
      `"`,
      "<",
      "<!--",
      "<style>",
      `{{/}}`,
      `{{:}}`,
      `{{?a}}`,
      `<a href='{{a}}:`,
    ])
    source = concat([source[..at], damage, source[at..]])
  }

  by_bytes = run_at(Pace { pieces: [1], buffers: [1] }, source, page.site)
  expect run_at(draw_pace(edit rng), source, page.site) == by_bytes
}

test "so does one whose damage happens to make a new placeholder" {
  outcome = run(`{{ zzz}}zz}}z{{?a}}{{!ab}}{{a}}<a href="/{{a}}{{?c".d}}{{# no else}}{{/}}`)
  expect outcome.asked == ["zzz", "?a"] and outcome.refusal?.problem == :malformed_tag
}
