// Compares the filler with a plain version. That one expands a page that's held as a tree, so it
// scans nothing, and knows each value's place from where it is in the tree.

import filler { Problem }
import random
import ./caller { Pace, Site, look_up, run, run_at }
import ./draws { pick }

type Where = text | attribute | link_part

type Node =
  | literal(Text)
  | value(Text)
  | lines(Text)
  | section(name: Text, wanted: Bool, first: List<Node>, second: List<Node>)
  | list(name: Text, row: List<Node>, separator: List<Node>?, empty: List<Node>?)
  | fragment(Int)
  | element(Where, quote: Text, List<Node>)          // The nodes are inside its attribute.
  | link(quote: Text, name: Text, path: List<Node>)  // The value of `name` begins it.

type Page { body: List<Node>, fragments: List<List<Node>>, site: Site }
type Expansion { output: Text = "", asked: List<Text> = [], items: List<(Text, Int)> = [] }

const names: List<Text> = ["a", "ab", "c.d"]
const url_names: List<Text> = ["url", "home"]

// The first few fragments have no elements, so that they can be included inside an attribute too.
const fragment_count = 5
const inline_fragment_count = 3

// `start` is the offset of the nodes in their template or fragment.
fn Expansion.add(edit self, nodes: [Node], start: Int, place: Where, open: [Int], page: Page)
    fails Problem {
  var end = start
  for node in nodes {
    inside = end + opening_of(node).size
    end += source_of([node]).size
    match node {
      :literal(text) => @output.add(text)
      :value(name) => {
        @ask(name)
        @output.add(escape(@value_of(name, page.site), place))
      }
      :lines(name) => {
        @ask(name)
        escaped = escape(@value_of(name, page.site), place)
        @output.add(if place is :text { with_br(escaped) } else { escaped })
      }
      :section(name, wanted, first, second) => {
        @ask("?{name}")
        is_true = page.site.truths.has(name) or page.site.truths.has(@key(name))
        if is_true == wanted {
          @add(first, inside, place, open, page)
        } else {
          @add(second, start_of_last(second, end), place, open, page)
        }
      }
      :list(name, row, separator, empty) => {
        count = @count_of(name, page.site)
        for item in 1..=count + 1 {
          @items.push((name, item))
          @ask("*{name}")
          if 1 < item <= count {
            @add(separator else [], inside + source_of(row).size + tag(",").size, place, open, page)
            @ask("back to {inside}")
          }

          if item <= count { @add(row, inside, place, open, page) }
          _ = @items.pop()
        }

        if count == 0 and empty is some(branch) {
          @add(branch, start_of_last(branch, end), place, open, page)
        }
      }
      :fragment(number) => {
        if open.has(number) { fail :includes_itself }
        @ask(">{number}")
        @add(page.fragments[number], 0, place, open.list() + [number], page)
      }
      :element(inner, quote, children) => {
        @output.add(opening(inner, quote))
        @add(children, inside, inner, open, page)
        @output.add("{quote}>")
      }
      :link(quote, name, path) => {
        @output.add("<a href={quote}")
        @ask(name)
        @add_url(@value_of(name, page.site))
        @output.add("/")
        @add(path, inside, :link_part, open, page)
        @output.add("{quote}>")
      }
    }
  }
}

// Where the last branch begins, in a section that ends at `end`.
fn start_of_last(branch: [Node], end: Int) -> Int { end - tag("/").size - source_of(branch).size }

fn Expansion.ask(edit self, question: Str) {
  lists = @items.map(((name, item)) => "{name} {item}").join(", ")
  @asked.push(if lists.is_empty() { question } else { "{question}: {lists}" })
}

fn Expansion.key(self, name: Str) -> Text { name + @items.map(((_, item)) => " {item}").join("") }

fn Expansion.count_of(self, name: Str, site: Site) -> Int {
  site.lists.first_where(list => list.0 == @key(name))?.1
    else site.lists.first_where(list => list.0 == name)?.1
    else 0
}

fn Expansion.value_of(self, name: Str, site: Site) -> Text {
  site.values.first_where(pair => pair.0 == @key(name))?.1 else look_up(site.values, name)
}

fn Expansion.add_url(edit self, url: Str) fails Problem {
  (scheme, rest) = url.cut(':')
  has_scheme = rest is not none
    and scheme.size > 0
    and scheme[0].is_letter()
    and scheme.bytes.all(byte => byte.is_letter() or byte.is_digit() or "+-.".bytes.has(byte))
  if has_scheme and scheme.lower_ascii() is not "http" | "https" | "mailto" | "tel" {
    @output.add(scheme)
    fail :unsafe_link
  }

  for char in url.chars {
    is_punctuation = ":/?#[]@%!$&()*+,;=".contains("{char}")
    @output.add(escape("{char}", if is_punctuation { :attribute } else { :link_part }))
  }
}

fn escape(value: Str, place: Where) -> Text {
  as_text = value.replace("&", "&amp;").replace("<", "&lt;").replace(">", "&gt;")
  match place {
    :text => as_text
    :attribute => as_text.replace(`"`, "&quot;").replace("'", "&#39;")
    :link_part => value.percent_encode()
  }
}

fn with_br(text: Str) -> Text {
  text.replace("\r\n", "\n").replace("\r", "\n").trim_chars("\n").replace("\n", "<br>")
}

fn opening(place: Where, quote: Str) -> Text {
  if place is :link_part { "<a href={quote}/" } else { "<p title={quote}" }
}

// A node's source, up to its first child.
fn opening_of(node: Node) -> Text {
  match node {
    :literal(text) => text
    :value(name) => tag(name)
    :lines(name) => tag("+{name}")
    :section(name, wanted, _, _) => tag("{if wanted { "?" } else { "!" }}{name}")
    :list(name, _, _, _) => tag("*{name}")
    :fragment(number) => tag("> {number} ")
    :element(inner, quote, _) => opening(inner, quote)
    :link(quote, name, _) => "<a href={quote}{tag(name)}/"
  }
}

fn source_of(nodes: [Node]) -> Text {
  sources = nodes.map(
    node => opening_of(node) + match node {
      :literal(_) | :value(_) | :lines(_) | :fragment(_) => ""
      :section(_, _, first, second) => {
        otherwise = if second.is_empty() { tag("# no else") } else { tag(":") + source_of(second) }
        source_of(first) + otherwise + tag("/")
      }
      :list(_, row, separator, empty) =>
        source_of(row) + part_of(",", separator) + part_of(":", empty) + tag("/")
      :element(_, quote, children) | :link(quote, _, children) => "{source_of(children)}{quote}>"
    }
  )

  sources.join("")
}

fn part_of(sign: Str, part: List<Node>?) -> Text {
  if part is some(nodes) { tag(sign) + source_of(nodes) } else { "" }
}

fn tag(inside: Str) -> Text { `{{` + inside + `}}` }

fn draw_text(edit rng: random.Rng, choices: [Text]) -> Text {
  List
    .filled_by(rng.below(8), _ => pick(edit rng, choices) + "z".repeat(rng.below(7).pow(2)))
    .join("")
}

// `quotes` has each quote that could end the attribute that the nodes are in. It's empty in text.
fn draw_nodes(edit rng: random.Rng, quotes: Str, depth: Int) -> List<Node> {
  if depth == 0 { return [] }
  scraps: List<Text> = [`{ `, `}}`, "é", "&amp;", "<br>", "'", `"`, "\n"]
  literals = scraps.filter(scrap => not quotes.contains(scrap))
  quote = pick(edit rng, [`"`, "'"])
  List.filled_by(rng.below(6), _ => match rng.below(if quotes.is_empty() { 8 } else { 5 }) {
    0 => Node.literal(draw_text(edit rng, literals))
    1 if rng.below(2) == 0 => :lines(pick(edit rng, names))
    1 => :value(pick(edit rng, names))
    2 => :section(
      name: pick(edit rng, names),
      wanted: rng.below(2) == 0,
      first: draw_nodes(edit rng, quotes, depth - 1),
      second: draw_nodes(edit rng, quotes, depth - 1),
    )
    3 => :fragment(
      rng.below(if quotes.is_empty() { fragment_count } else { inline_fragment_count })
    )
    4 => :list(
      name: pick(edit rng, names),
      row: draw_nodes(edit rng, quotes, depth - 1),
      separator: if rng.below(2) == 0 { none } else { draw_nodes(edit rng, quotes, depth - 1) },
      empty: if rng.below(2) == 0 { none } else { draw_nodes(edit rng, quotes, depth - 1) },
    )
    5 => :element(:attribute, quote, draw_nodes(edit rng, quote, depth - 1))
    6 => :element(:link_part, quote, draw_nodes(edit rng, quote, depth - 1))
    else =>
      :link(quote, name: pick(edit rng, url_names), path: draw_nodes(edit rng, quote, depth - 1))
  })
}

const url_starts: List<Text> = [
  "", "/a:b", "HTTPS://a/?b=1&c=%20#", "mailto:a@", "tel:+", "a&b:", "java script:", "web+app:",
]

const item_paths: List<Text> = ["", " 1", " 2", " 3", " 1 2", " 2 1", " 2 2", " 3 1", " 2 1 2"]

fn draw_page(edit rng: random.Rng) -> Page {
  awkward: List<Text> = [
    `{{a}}`,
    `{{>0}}`,
    `{{/}}`,
    `{`,
    "<",
    ">",
    "&",
    `"`,
    "'",
    " /",
    "ó",
    "\u{0}",
    "\n",
    "\r",
    "\r\n",
    "\n\r\r\n",
  ]
  fragments = List.filled_by(
    fragment_count,
    number => draw_nodes(edit rng, if number < inline_fragment_count { `"'` } else { "" }, 2),
  )

  // Answers differ from one item to the next.
  keys = names.flat_map(name => item_paths.map(path => name + path))
  site = Site {
    values: keys.map(key => (key, draw_text(edit rng, awkward)))
      + url_names.map(name => (name, pick(edit rng, url_starts) + draw_text(edit rng, awkward))),
    truths: keys.filter(_ => rng.below(2) == 0),
    lists: keys.map(key => (key, rng.below(4))),
    fragments: List.filled_by(fragment_count, number => ("{number}", source_of(fragments[number]))),
  }

  Page { body: draw_nodes(edit rng, "", 4), fragments, site }
}

// The sizes may be 0, apart from the last.
fn draw_sizes(edit rng: random.Rng) -> List<Size> {
  limit = 1 << rng.below(10)
  [rng.below(limit), rng.below(limit), 1 + rng.below(limit)]
}

fn draw_pace(edit rng: random.Rng) -> Pace {
  Pace { pieces: draw_sizes(edit rng), buffers: draw_sizes(edit rng) }
}

test "at any pace, the filler asks and writes what the plain version does" (seed: u32) {
  var rng = random.new(seed), expected = Expansion {}, problem: Problem? = none
  page = draw_page(edit rng)
  expected.add(page.body, 0, :text, [], page) catch found { problem = found }

  outcome = run_at(draw_pace(edit rng), source_of(page.body), page.site)
  expect outcome.output.utf8_lossy() == expected.output
  expect outcome.asked == expected.asked
  expect outcome.refusal?.problem == problem
}

test "a damaged template has the same outcome at any pace" (seed: u32) {
  var rng = random.new(seed)
  page = draw_page(edit rng)
  var source = source_of(page.body).into_bytes()
  for _ in 0..3 {
    at = rng.below(source.size + 1)
    damage = pick(edit rng, [
      `{`,
      `"`,
      "<",
      "<!--",
      "<style>",
      `{{/}}`,
      `{{:}}`,
      `{{?a}}`,
      `{{*a}}`,
      `{{,}}`,
      `{{+a}}`,
      `<a href='{{a}}:`,
    ])
    source = concat([source[..at], damage, source[at..]])
  }

  by_bytes = run_at(Pace { pieces: [1], buffers: [1] }, source, page.site)
  expect run_at(draw_pace(edit rng), source, page.site) == by_bytes
}

test "a template whose damage makes a new placeholder has the same outcome at any pace" {
  outcome = run(`{{ zzz}}zz}}z{{?a}}{{!ab}}{{a}}<a href="/{{a}}{{?c".d}}{{# no else}}{{/}}`)
  expect outcome.asked == ["zzz", "?a"] and outcome.refusal?.problem == :malformed_tag
}
