// What a value may do to a link's host.

import html
import ./caller { Outcome, Pace, Site, href, link, run, run_at }

test "a value after a whole host is a path, and keeps its punctuation" {
  (path, written) = each(
    ("/menu/fish pie?a=1&b=2", "/menu/fish%20pie?a=1&amp;b=2"),
    ("", ""),
    ("//evil.example", "//evil.example"),
  )
  template = each(`https://shop.example{{p}}`, `{{base}}{{p}}`)
  expect link(template, [("base", "https://shop.example"), ("p", path)])
    == ("https://shop.example{written}", none)
}

test "any other value there is refused before it's written" {
  path = each(".evil.example", "@evil.example", ":8080", "menu")
  template = each(`https://shop.example{{p}}`, `{{base}}{{p}}`)
  expect link(template, [("base", "https://shop.example"), ("p", path)])
    == ("https://shop.example", :unsafe_link)
}

test "a host is still whole after an empty value, and has ended after a path" {
  template = `{{base}}{{a}}{{b}}`
  base = "HTTP://localhost:8080"
  expect link(template, [("base", base), ("a", ""), ("b", "/menu")]) == ("{base}/menu", none)
  expect link(template, [("base", base), ("a", ""), ("b", "1")]) == (base, :unsafe_link)
  expect link(template, [("base", base), ("a", "/menu/"), ("b", "x/y")])
    == ("{base}/menu/x%2Fy", none)
}

test "a value is part of a host that isn't whole yet" {
  expect link(`https://{{city}}.shop.example{{p}}`, [("city", "lyon"), ("p", "#fees")])
    == ("https://lyon.shop.example#fees", none)
  expect link(`https://cdn-{{n}}.example/`, [("n", "2")]) == ("https://cdn-2.example/", none)
  expect link(`courier://order{{n}}`, [("n", "2")]) == ("courier://order2", none)
  expect link(`https://cdn{{n}}.example/`, [("n", "2")]) == ("https://cdn", :unsafe_link)
}

test "a placeholder straight after a value in a host is refused without being asked for" {
  host = each("shop.example", "", "shop.")
  outcome = run(`<a href="https://{{host}}{{p}}">`, Site { values: [("host", host)] })
  expect outcome.refusal?.problem == :misplaced_value and outcome.asked == ["host"]
  expect outcome.output.utf8() == "{href}https://{host}"
}

test "each image in a srcset has its own host" {
  site = Site { values: [("a", "/w_400,h_300/a.jpg"), ("b", ".evil.example/b.jpg")] }
  outcome = run(`<img srcset="//img.example{{a}} 1x, //img.example{{b}} 2x">`, site)
  expect outcome.refusal?.problem == :unsafe_link
  expect outcome.output.utf8() == `<img srcset="//img.example/w_400%2Ch_300/a.jpg 1x, //img.example`
}

test "a whole host is kept, however it's spelled" {
  host = each(" hTTps://", "\\\\", "http:/\\", "ht\ntps:\t/\r/", "https:///")
    + each("a", "a\n", "[::1]", "a:80", "shop&#46;example", "caf&eacute;", "&#233;cole", "a&b")
  expect link(host + `{{x}}`, [("x", ".evil.example")]) == (host, :unsafe_link)
  expect link(host + `{{x}}`, [("x", "/a/b")]) == ("{host}/a/b", none)
}

test "a host carries on across sections and fragments" {
  site = Site {
    values: [("scheme", "https"), ("x", "evil")],
    fragments: [("origin", `{{scheme}}://shop.example`), ("domain", `//shop.{{x}}`)],
  }

  rest = `{{?is_local}}:{{/}}{{# a note }}{{x}}`
  expect run(href + `{{>origin}}` + rest, site).refusal?.problem == :unsafe_link
  expect run(href + `{{>domain}}` + rest, site).refusal?.problem == :misplaced_value
}

test "a placeholder is refused where a character reference leaves a host in doubt" {
  expect link(`//{{x}}&{{x}}#47;menu`, [("x", "")]) == ("//&", :misplaced_value)
  expect link(`//&eacute;{{x}}`, [("x", ".evil.example")]) == ("//&eacute;", :misplaced_value)
}

test "an empty host is refused before the slash of the path" {
  start = each("https://", "//")
  template = start + `{{cdn}}/{{city}}/menu.js`
  expect link(template, [("cdn", ""), ("city", "evil.example")]) == (start, :unsafe_link)
  expect run(href + template, Site { values: [("cdn", "")] }).asked == ["cdn"]
  expect link(template, [("cdn", "cdn.example"), ("city", "lyon")])
    == ("{start}cdn.example/lyon/menu.js", none)
}

test "a value's slash can't join the template's to make a host" {
  template = `{{base}}/{{city}}`
  expect link(template, [("base", "/"), ("city", "evil.example")]) == ("/", :unsafe_link)
  base = each("", "//cdn.example")
  expect link(template, [("base", base), ("city", "lyon")]) == ("{base}/lyon", none)
}

test "a value may end in a scheme's colon if the template writes both slashes" {
  expect link(`{{x}}//shop.example/`, [("x", "https:")]) == ("https://shop.example/", none)
  path = each("/menu", `/{{x}}`, `/{`, `/{{{}}`)
  expect link(`{{x}}` + path, [("x", "https:")]) == ("https:/", :unsafe_link)
}

test "a character reference after a value can't hide the slash of the path" {
  (before, value) = each(("//", ""), ("", "/"), ("", "http:"), ("", "https://"))
  expect link(before + `{{x}}` + each("&#47;", "&sol;"), [("x", value)])
    == ("{before}{value}&", :unsafe_link)
}

test "an empty host is refused when its slashes are character references" {
  start = "https:&#x2F;&#x2F;"
  expect link(start + `{{cdn}}/{{city}}`, [("cdn", ""), ("city", "evil.example")])
    == (start, :unsafe_link)
}

test "a path or a host that begins with a character reference still takes values" {
  start = each("/&eacute;t&eacute;/", "/&#26085;/item", "/&#26085;/", "//&eacute;cole.example/")
  expect link(start + `{{x}}/`, [("x", "a/b")]) == ("{start}a%2Fb/", none)
  expect link(`{{a}}{{b}}`, [("a", "//&"), ("b", "/menu")]) == ("//&amp;/menu", none)
  expect link(`{{a}}/menu`, [("a", "/&")]) == ("/&amp;/menu", none)
}

const slashes = ascii_set("/\\")
const ends_host = ascii_set("/\\?#")

// The host that the URL standard finds. `http:` needs no slashes on an https page, and vice versa.
fn host_of(written: Str) -> Text {
  url = html.unescape_attribute(written).replace("\t", "").trim_start().lower_ascii()
  rest = url.trim_prefix("http:").trim_prefix("https:")
  if rest == url and rest.skip(0, slashes) < 2 { return "" }
  host = rest[rest.skip(0, slashes)..]
  host[..host.find_in(ends_host) else host.size]
}

// Each run of up to `size` of the scraps.
fn runs_of(scraps: [Text], size: Size) -> List<Text> {
  var runs: List<Text> = [""]
  for _ in 0..size {
    runs = [""] + runs.flat_map(start => scraps.map(scrap => start + scrap))
  }

  runs
}

test "a path after a value is refused just if it would become the host" {
  path = each(`/{{city}}`, "\t\\lyon", `/{{empty}}lyon`, `/{lyon`)
  for before in ["", " ", "/", "\\\t/", "///", "HTTP:", "https:/", "https://", "//a."] {
    for value in runs_of(["https:", "/", "a", "?"], 3) {
      if value.contains("ahttps:") { continue }  // That's an unsafe scheme.
      start = before + if before.is_blank() { value } else { value.percent_encode() }
      plain = start + path.replace(`{{city}}`, "lyon").replace(`{{empty}}`, "")
      (written, problem) =
        link(before + `{{x}}` + path, [("x", value), ("city", "lyon"), ("empty", "")])
      expect host_of(written) == host_of(start)
      if host_of(plain) == host_of(start) {
        expect (written, problem) == (plain, none)
      } else {
        expect (plain, problem) == (plain, :unsafe_link)
      }
    }
  }
}

test "no character reference before an empty value lets the path become the host" {
  scheme = each("", "https:")
  for scraps in runs_of(["/", "&#47;", "&#92", "&sol;", "&Tab;", "&eacute;", "_"], 3) {
    start = scheme + scraps
    (written, problem) = link(start + `{{x}}/lyon`, [("x", "")])
    expect (start, host_of(written)) == (start, host_of(start))

    // Once there's a plain byte, the path is safe. Only a scheme may be in doubt.
    if start.contains("_") and (scheme != "" or start.starts_with("/")) {
      expect (start, problem) == (start, none)
    }
  }
}

// Each writes A and then B, with a section, a branch, a row or a fragment beginning or ending
// there.
const partings: List<Text> = [
  `A{{?no}}x{{/}}B`,
  `A{{!no}}B{{/}}`,
  `{{!no}}A{{/}}B`,
  `A{{?no}}x{{:}}B{{/}}`,
  `{{!no}}A{{:}}x{{/}}B`,
  `A{{*none}}x{{/}}B`,
  `A{{*none}}x{{:}}B{{/}}`,
  `A{{*one}}B{{/}}`,
  `{{*one}}A{{,}}x{{/}}B`,
  `{{*two}}{{?first}}A{{:}}B{{/}}{{/}}`,
  `A{{*two}}{{,}}B{{/}}`,
  `A{{>empty}}B`,
  `{{>a}}B`,
  `A{{>b}}`,
]

fn parted(parting: Str, first: Str, second: Str) -> Outcome {
  site = Site {
    values: [("x", "")],
    truths: ["first 1"],
    fragments: [("empty", ""), ("a", first), ("b", second)],
    lists: [("one", 1), ("two", 2)],
  }

  template = href + parting.replace("A", first).replace("B", second)
  run_at(Pace { pieces: [1], buffers: [1] }, template, site)
}

test "a path after a section, a row or a fragment is refused just if it would become the host" {
  path = each("/lyon", "\t\\lyon", "&#47;lyon", "&sol;lyon", "&bsol;lyon", "&Tab;/lyon")
  for start in runs_of(["https:", "/", "\\", "\t", " ", "a"], 3) {
    for parting in partings {
      outcome = parted(parting, start, path)
      written = outcome.output.utf8_lossy().trim_prefix(href)

      // A reference's `&` is written before the byte that shows what it may be.
      expect (parting, start, host_of(written.trim_suffix("&"))) == (parting, start, host_of(start))
      if host_of(start + path) == host_of(start) {
        expect (written, outcome.refusal) == (start + path, none)
      } else {
        expect (start, outcome.refusal?.problem) == (start, :unsafe_link)
      }
    }
  }
}

test "no character reference before one of those lets the path become the host" {
  slash = each("/", "https:")
  for scraps in runs_of(["/", "&#47;", "&#92", "&sol;", "&Tab;", "&eacute;", "_"], 2) {
    start = slash + scraps
    for parting in partings {
      written = parted(parting, start, "/lyon").output.utf8_lossy().trim_prefix(href)
      expect (parting, start, host_of(written)) == (parting, start, host_of(start))
    }
  }
}

test "whatever else follows one of those is written or refused as if it weren't there" {
  rest = each("lyon", "?/", " /", "courier:", "&eacute;/", "&/", `&amp;{{x}}/`, `&{{x}}`, `{{x}}`)
  for start in runs_of(["https:", "/", "&eacute;", "a"], 3) {
    together = parted("AB", start, rest)
    for parting in partings {
      apart = parted(parting, start, rest)
      expect (apart.output.utf8_lossy(), apart.refusal?.problem)
        == (together.output.utf8_lossy(), together.refusal?.problem)
    }
  }
}
