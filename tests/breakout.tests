// Reads the output with someone else's HTML tokenizer, which shares none of the filler's rules.

import html
import random
import ./caller { Outcome, Pace, Site, ends_in_first_slashes, filled, run_at, run_once, with_x }
import ./draws { jumble, pick }

const scraps: List<Text> = [
  "<p",
  "<a ",
  "</p",
  ">",
  ">",
  "/",
  " ",
  "=",
  `"`,
  "'",
  " id=",
  ` id="`,
  " id='",
  ` href="`,
  " src='/",
  ` onclick="`,
  "<",
  "</",
  "<!",
  "<?",
  "<!--",
  "-",
  "-->",
  "--!>",
  "<script>",
  "</script>",
  "<style>",
  "</style>",
]

const hostile = `"'></script></style>--><b onclick=f() `

// A page's tags, attribute names and comments.
fn shape(page: [u8]) -> List<Text> {
  html.tokens(page.utf8_lossy()).filter_map(token => match token {
    :start(tag) => "{tag.name} {tag.attributes.map(attribute => attribute.0)}"
    :end(name) => "/{name}"
    :comment(text) => "!{text}"
    :text(_) => none
  })
}

test "in any jumble of markup, a value leaves the page's shape alone" (seed: u32) {
  attack_jumble(scraps, seed)
}

test "a value leaves the page's shape alone around an element with two readings" (seed: u32) {
  name = each("textarea", "title", "script", "style")
  attack_jumble(
    ["<{name}>", "</{name}>", "<svg>", "</svg>", "<![CDATA[", "]]>", "<a id='", "'>", ">", "<img "],
    seed,
  )
}

test "a value leaves the page's shape alone however SVGs, titles and textareas nest" (seed: u32) {
  tags = ["svg", "title", "textarea"].flat_map(name => ["<{name}>", "</{name}>"].list())
  attack_jumble(tags + ["<p>", "<svg/>"], seed)
}

test "a value leaves the page's shape alone in a jumble that ends in a host, as src='//<p does" {
  attack_jumble(scraps, 7_929_867)
}

fn attack_jumble(choices: [Text], seed: u32) {
  var rng = random.new(seed), before = ""
  for _ in 0..20 {
    before.add(pick(edit rng, choices))
    template = before + `{{x}}"'><hr>`
    harmless = run_once(template, "/a")
    var attacked = run_once(template, hostile)

    // Straight after a whole host, only a path gets in.
    if before.contains("//") and attacked.refusal?.problem == :unsafe_link {
      expect attacked.output == before.bytes
      attacked = run_once(template, "/" + hostile)
    }

    expect attacked.refusal == harmless.refusal
    expect shape(attacked.output) == shape(harmless.output)

    // `{{+x}}` does just as a plain tag of its size does, or else adds a `<br>` that's read as a
    // tag.
    plain = run_once(template.replace(`{{x}}`, `{{ x}}`), "{hostile}\n{hostile}")
    lined = run_once(template.replace(`{{x}}`, `{{+x}}`), "{hostile}\n{hostile}")
    if lined == plain { continue }
    expect lined == Outcome { ..plain, output: plain.output.replace("\n", "<br>") }
    expect shape(lined.output).count(part => part == "br []") == 1
    expect shape(lined.output).filter(part => part != "br []") == shape(plain.output)
  }
}

test "neither a value nor a fragment's edge makes the filler lose its place" (seed: u32) {
  var rng = random.new(seed), flat = "", spliced = "", site = Site { values: [("x", hostile)] }
  choices = scraps + [`<script id="`, `">`, "<svg>", "<textarea>", "</textarea>"]
  for number in 0..20 {
    scrap = pick(edit rng, choices)
    site.fragments.push(("{number}", scrap))

    // A slash can't join a link's first ones across a fragment's edge, or across a section's.
    if scrap == "/" and ends_in_first_slashes(flat) { flat.add(`{{!no}}{{/}}`) }
    flat.add(scrap)
    spliced.add(`{{>` + "{number}" + `}}`)
    expected = run_once(flat + `{{x}}`, hostile)
    outcome = run_at(Pace { pieces: [256], buffers: [256] }, spliced + `{{x}}`, site)
    expect outcome.output == expected.output
      and outcome.refusal?.problem == expected.refusal?.problem
    if expected.refusal is none {
      flat.add("_")
      spliced.add(`{{_}}`)
    }
  }
}

test "a value reads back as it was supplied" (text: Text) {
  // HTML itself rewrites these two as it reads.
  value = text.replace("\r", "").replace("\u{0}", "") + hostile
  [:start(tag), :text(content)] =
    html.tokens(with_x(`<a id='{{x}}' href="/{{x}}">{{x}}`, value)) else panic("the shape changed")
  expect content == value and tag.get("id") == value
  expect (try tag.get("href")).percent_decode() == "/{value}"
}

test "where line breaks are shown, each line of a value reads back as it was supplied" (
  texts: List<Text>,
) {
  lines = texts.map(text => "lt;" + text.replace("\r", "").replace("\n", "").replace("\u{0}", ""))
  page = with_x(`&{{+x}}`, "\n" + lines.join(each("\n", "\r", "\r\n")))
  parts = html.tokens(page).map(token => match token {
    :text(text) => "{text}"
    :start(tag) if tag.name == "br" => "\n"
    else => panic("the shape changed")
  })

  expect parts.join("") == "&" + lines.join("\n")
}

const reference_scraps: List<Text> = [
  "&", "&", "&#", "#", "x", "3", "8", ";", "=", "_", " ", "n", "ot", "not", "in;", "amp", "LT", "é",
]

test "a value and the template's text around it don't change how each other is read" (seed: u32) {
  var rng = random.new(seed)
  for opening in ["", "<title>", `<p id="`, "<script id='", `<a href="?`, "<img srcset='a,"] {
    before = "&" + jumble(edit rng, reference_scraps, rng.below(3))
    value = jumble(edit rng, reference_scraps, 1 + rng.below(3))
    after = jumble(edit rng, reference_scraps, rng.below(3))
    site = Site { values: [("empty", ""), ("x", value)] }
    page = filled(opening + before + `{{empty}}{{x}}` + after, site)

    is_attribute = opening.contains("=")
    expect decoded(page[opening.size..], is_attribute)
      == decoded(before, is_attribute) + value + decoded(after, is_attribute)
  }
}

// No scrap has a %, so only a value in a link is percent-encoded.
fn decoded(source: Str, is_attribute: Bool) -> Text {
  text = if is_attribute { html.unescape_attribute(source) } else { html.unescape(source) }
  text.percent_decode() else panic("a % is out of place")
}

test "no mix of values and template text makes a script link" {
  parts = ["", " ", "\t", "java", "script", "javascript", ":", "script:", "&#58;", "&", "colon;"]
  for before in parts {
    for value in parts {
      for after in parts {
        // What was written before a refusal counts too, since the caller may have sent it.
        outcome = run_once(`<a href="` + before + `{{x}}` + after, value)
        if outcome.asked.is_empty() { continue }
        [:start(tag)] =
          html.tokens(outcome.output.utf8_lossy() + `">`) else panic("the shape changed")
        expect not (try tag.get("href")).replace("\t", "").trim().starts_with("javascript:")
      }
    }
  }
}
