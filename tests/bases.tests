// Links that begin with two placeholders, as `{{base}}{{path}}` does.

import filler { Refusal }
import ./caller { Pace, Site, filled, href, link, run, run_at }

const joined = `{{base}}{{path}}`

fn parts(base: Str, path: Str) -> List<(Text, Text)> { [("base", base), ("path", path)] }

test "a path keeps its punctuation after a base that's empty, or that has a path" {
  base = each("https://shop.example/app", "/fr", "")
  expect link(joined, parts(base, "/fish pie?a=1&b=2")) == ("{base}/fish%20pie?a=1&amp;b=2", none)
  expect link(joined, parts(base, "#fees")) == ("{base}#fees", none)
}

test "in a srcset, a path after a base still has its commas encoded" {
  site = Site { values: [("base", "/img"), ("path", "/w_4,h_3/a.jpg")] }
  expect filled(`<img srcset="{{base}}{{path}} 1x">`, site)
    == `<img srcset="/img/w_4%2Ch_3/a.jpg 1x">`
}

test "a second value is one part of the link, unless it's a path that follows a base" {
  expect link(joined, parts("/menu/", "/a?b")) == ("/menu/%2Fa%3Fb", none)
  expect link(joined, parts("/find?in=a/b", "/a?b")) == ("/find?in=a/b%2Fa%3Fb", none)
  expect link(joined, parts("/orders/no-", "7/cancel")) == ("/orders/no-7%2Fcancel", none)
  expect link(joined, parts("", "https://evil.example")) == ("https%3A%2F%2Fevil.example", none)
}

test "a path can't name a host after an empty base" {
  expect link(joined, parts("", "/\\evil.example")) == ("/%5Cevil.example", none)
  expect link(joined, parts("", "//evil.example")) == ("/", :unsafe_link)
  expect link(joined + `/{{city}}`, parts("", "/")) == ("/", :unsafe_link)
}

test "a base only ends in a path if it has a slash past any host" {
  for base in ["fr", "https://shop.", "https://shop.example/", "/a#b/c"] {
    expect link(joined, parts(base, "/menu")) == ("{base}%2Fmenu", none)
  }
}

test "only a link's second placeholder is a path, and only straight after its first" {
  for (template, written) in [
    (`{{base}}{{?a}}x{{/}}{{!a}}{{path}}{{/}}`, "/fr/menu"),
    (`{{base}}{{+path}}{{path}}`, "/fr/menu%2Fmenu"),
    (`{{base}}` + "\n" + `{{path}}`, "/fr\n%2Fmenu"),
    (`/a{{base}}{{path}}`, "/a%2Ffr%2Fmenu"),
    (`//a{{base}}{{path}}`, "//a/fr%2Fmenu"),
  ] {
    expect link(template, parts("/fr", "/menu")) == (written, none)
  }
}

test "a fragment may stand between a base and its path" {
  fragments: List<(Text, Text)> = [("page", `{{path}}`), ("root", `{{base}}`)]
  for template in [`{{base}}{{>page}}`, `{{>root}}{{path}}`] {
    expect link(template, parts("/fr", "/menu?a=1"), Site { fragments }) == ("/fr/menu?a=1", none)
  }

  outcome = run(href + `{{base}}{{>page}}`, Site { values: parts("", "//evil.example"), fragments })
  expect outcome.refusal == Refusal { problem: :unsafe_link, offset: 8 }
  expect outcome.output.utf8() == `<a href="/` and outcome.stopped_in == "page"
}

test "each row of a srcset has its own base" {
  site = Site {
    values: [
      ("base 1", "/img"),
      ("w 1", "400"),
      ("base 2", ""),
      ("w 2", "800"),
      ("path", "/a,b.jpg"),
    ],
    lists: [("sizes", 2)],
  }

  expect filled(`<img srcset="{{*sizes}}{{base}}{{path}} {{w}}w{{,}}, {{/}}">`, site)
    == `<img srcset="/img/a%2Cb.jpg 400w, /a%2Cb.jpg 800w">`
}

test "an empty piece, or a call with no room, doesn't decide what the second value is" {
  site = Site { values: [("base", each("", "/fr")), ("path", each("/a/b", "a/b"))] }
  template = href + joined
  pace = Pace { pieces: [0, each(0, 1), each(1, 2)], buffers: [0, 1] }
  expect run_at(pace, template, site) == run(template, site)
}
