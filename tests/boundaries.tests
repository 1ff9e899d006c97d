// What may follow a link's first slashes, where a section, a branch, a row or a fragment begins or
// ends.

import filler { Refusal }
import ./caller { Outcome, Pace, Site, href, link, run, run_at }
import ./draws { runs_of }
import ./urls { host_of }

const lyon: List<(Text, Text)> = [("city", "lyon"), ("language", "")]

test "a skipped section can't turn the next part of a path into a host" {
  template = `/{{?has_language}}{{language}}{{/}}/{{city}}/menu`
  outcome = run(href + template, Site { values: lyon })
  expect outcome.refusal == Refusal { problem: :unsafe_link, offset: 44 }
  expect outcome.output.utf8() == `<a href="/` and outcome.asked == ["?has_language"]

  french: List<(Text, Text)> = [("city", "lyon"), ("language", "fr")]
  expect link(template, french, Site { truths: ["has_language"] }) == ("/fr/lyon/menu", none)
  expect link(`https://{{?cdn}}cdn.example{{/}}/{{city}}`, lyon) == ("https://", :unsafe_link)
}

test "an empty list can't turn the next part of a path into a host" {
  template = `/{{*areas}}{{area}}{{,}}/{{/}}/{{city}}`
  expect link(template, lyon) == ("/", :unsafe_link)

  values: List<(Text, Text)> = [("city", "lyon"), ("area 1", "a"), ("area 2", "b")]
  expect link(template, values, Site { lists: [("areas", 2)] }) == ("/a/b/lyon", none)
}

test "a fragment that's empty, or that begins with a slash, can't turn a path into a host" {
  site = Site { fragments: [("language", ""), ("page", `/{{city}}`)] }
  expect link(`/{{>language}}/{{city}}`, lyon, site) == ("/", :unsafe_link)

  outcome = run(href + `/{{>page}}`, site)
  expect outcome.refusal == Refusal { problem: :unsafe_link, offset: 0 }
  expect outcome.output.utf8() == `<a href="/` and outcome.stopped_in == "page"
}

test "a section may be skipped in a link if that joins none of its first slashes" {
  for (template, written) in [
    (`{{?a}}/fr{{/}}/{{city}}`, "/lyon"),
    (`/{{?a}}fr/{{/}}{{city}}`, "/lyon"),
    (`/menu/{{?a}}fr{{/}}/{{city}}`, "/menu//lyon"),
    (`{{?a}}https:{{/}}//{{city}}.example`, "//lyon.example"),
    (`https://{{?a}}test.{{/}}{{city}}.example`, "https://lyon.example"),
  ] {
    expect link(template, lyon) == (written, none)
  }
}

test "both slashes of a host may follow a section that ends in a scheme, but one alone may not" {
  expect link(`{{!a}}https:{{/}}//{{city}}.example`, lyon) == ("https://lyon.example", none)
  expect link(`http:{{?a}}//cdn.example{{/}}/{{city}}`, lyon) == ("http:/", :unsafe_link)
}

test "each row may write a slash, unless the link has nothing else yet" {
  site = Site { lists: [("a", 2)] }
  expect link(`{{*a}}/{{/}}menu`, lyon, site) == ("/", :unsafe_link)
  expect link(`{{*a}}/menu{{/}}`, lyon, site) == ("/menu/menu", none)
}

test "a link's first slashes may join across a template's comment" {
  expect link(`/{{# a note }}/{{city}}`, lyon) == ("//lyon", none)
}

test "each link in a list has its own first slashes" {
  start = each(`<a ping="/a `, `<img srcset="/a.jpg 1x,`)
  outcome = run(start + `/{{?a}}fr{{/}}/{{city}}`, Site { values: lyon })
  expect outcome.output.utf8() == "{start}/" and outcome.refusal?.problem == :unsafe_link
  expect run(start + `/{{?a}}fr{{/}} ,/{{city}}`, Site { values: lyon }).refusal is none
}

// These two are the limits of rule 5 in NOTES.md.
test "a skipped section that held a whole host leaves the host to a value" {
  expect link(`https://{{?own}}shop.example/{{/}}{{city}}`, lyon) == ("https://lyon", none)
}

test "a section may be skipped after a slash that's a character reference, but no value may follow" {
  start = `&#47;{{?fr}}fr{{/}}/`
  expect link(start + "menu", lyon) == ("&#47;/menu", none)
  expect run(href + start + `{{city}}`).refusal == Refusal { problem: :misplaced_value, offset: 37 }
}

// Each writes A and then B, with a section, a branch, a row or a fragment beginning or ending
// there.
const partings: List<Text> = [
  `A{{?no}}x{{/}}B`,
  `A{{!no}}B{{/}}`,
  `{{!no}}A{{/}}B`,
  `A{{?no}}x{{:}}B{{/}}`,
  `{{!no}}A{{:}}x{{/}}B`,
  `A{{*none}}x{{/}}B`,
  `A{{*none}}x{{:}}B{{/}}`,
  `A{{*one}}B{{/}}`,
  `{{*one}}A{{,}}x{{/}}B`,
  `{{*two}}{{?first}}A{{:}}B{{/}}{{/}}`,
  `A{{*two}}{{,}}B{{/}}`,
  `A{{>empty}}B`,
  `{{>a}}B`,
  `A{{>b}}`,
]

fn parted(parting: Str, first: Str, second: Str) -> Outcome {
  site = Site {
    values: [("x", "")],
    truths: ["first 1"],
    fragments: [("empty", ""), ("a", first), ("b", second)],
    lists: [("one", 1), ("two", 2)],
  }

  template = href + parting.replace("A", first).replace("B", second)
  run_at(Pace { pieces: [1], buffers: [1] }, template, site)
}

test "a path after a section, a row or a fragment is refused just if it would become the host" {
  path = each("/lyon", "\t\\lyon", "&#47;lyon", "&sol;lyon", "&bsol;lyon", "&Tab;/lyon")
  for start in runs_of(["https:", "/", "\\", "\t", " ", "a"], 3) {
    for parting in partings {
      outcome = parted(parting, start, path)
      written = outcome.output.utf8_lossy().trim_prefix(href)

      // A reference's `&` is written before the byte that shows what it may be.
      expect (parting, start, host_of(written.trim_suffix("&"))) == (parting, start, host_of(start))
      if host_of(start + path) == host_of(start) {
        expect (written, outcome.refusal) == (start + path, none)
      } else {
        expect (start, outcome.refusal?.problem) == (start, :unsafe_link)
      }
    }
  }
}

test "no character reference before a boundary lets the path become the host" {
  slash = each("/", "https:")
  for scraps in runs_of(["/", "&#47;", "&#92", "&sol;", "&Tab;", "&eacute;", "_"], 2) {
    start = slash + scraps
    for parting in partings {
      written = parted(parting, start, "/lyon").output.utf8_lossy().trim_prefix(href)
      expect (parting, start, host_of(written)) == (parting, start, host_of(start))
    }
  }
}

test "a boundary makes no difference to a link unless a slash may follow it" {
  rest = each("lyon", "?/", " /", "courier:", "&eacute;/", "&/", `&amp;{{x}}/`, `&{{x}}`, `{{x}}`)
  for start in runs_of(["https:", "/", "&eacute;", "a"], 3) {
    together = parted("AB", start, rest)
    for parting in partings {
      apart = parted(parting, start, rest)
      expect (apart.output.utf8_lossy(), apart.refusal?.problem)
        == (together.output.utf8_lossy(), together.refusal?.problem)
    }
  }
}
