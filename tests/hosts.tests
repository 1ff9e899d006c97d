// What a value may do to a link's host.

import filler { Refusal }
import ./caller { Site, href, link, run }
import ./draws { runs_of }
import ./urls { host_of }

test "a value after a whole host is a path, and keeps its punctuation" {
  (path, written) = each(
    ("/menu/fish pie?a=1&b=2", "/menu/fish%20pie?a=1&amp;b=2"),
    ("", ""),
    ("//evil.example", "//evil.example"),
  )
  template = each(`https://shop.example{{p}}`, `{{base}}{{p}}`)
  expect link(template, [("base", "https://shop.example"), ("p", path)])
    == ("https://shop.example{written}", none)
}

test "a value after a whole host is refused before it's written, unless it's a path" {
  path = each(".evil.example", "@evil.example", ":8080", "menu")
  template = each(`https://shop.example{{p}}`, `{{base}}{{p}}`)
  expect link(template, [("base", "https://shop.example"), ("p", path)])
    == ("https://shop.example", :unsafe_link)
}

test "a host is still whole after an empty value, and has ended after a path" {
  template = `{{base}}{{a}}{{b}}`
  base = "HTTP://localhost:8080"
  expect link(template, [("base", base), ("a", ""), ("b", "/menu")]) == ("{base}/menu", none)
  expect link(template, [("base", base), ("a", ""), ("b", "1")]) == (base, :unsafe_link)
  expect link(template, [("base", base), ("a", "/menu/"), ("b", "x/y")])
    == ("{base}/menu/x%2Fy", none)
}

test "a value is part of a host that isn't whole yet" {
  expect link(`https://{{city}}.shop.example{{p}}`, [("city", "lyon"), ("p", "#fees")])
    == ("https://lyon.shop.example#fees", none)
  expect link(`https://cdn-{{n}}.example/`, [("n", "2")]) == ("https://cdn-2.example/", none)
  expect link(`courier://order{{n}}`, [("n", "2")]) == ("courier://order2", none)
  expect link(`https://cdn{{n}}.example/`, [("n", "2")]) == ("https://cdn", :unsafe_link)
}

test "a value can cut a host short, and the template can carry one on after an empty value" {
  expect link(`https://shop.co{{x}}.uk`, [("x", "/")]) == ("https://shop.co/.uk", none)
  expect link(`https://shop.example{{x}}.{{city}}`, [("x", ""), ("city", "lyon")])
    == ("https://shop.example.lyon", none)
}

test "a value can add to a host that has no slashes before it" {
  expect link(`http:shop.example{{x}}`, [("x", ".fr")]) == ("http:shop.example.fr", none)
}

test "a placeholder straight after a value in a host is refused without being asked for" {
  host = each("shop.example", "", "shop.")
  outcome = run(`<a href="https://{{host}}{{p}}">`, Site { values: [("host", host)] })
  expect outcome.refusal?.problem == :misplaced_value and outcome.asked == ["host"]
  expect outcome.output.utf8() == "{href}https://{host}"
}

test "each image in a srcset has its own host" {
  site = Site { values: [("a", "/w_400,h_300/a.jpg"), ("b", ".evil.example/b.jpg")] }
  outcome = run(`<img srcset="//img.example{{a}} 1x, //img.example{{b}} 2x">`, site)
  expect outcome.refusal?.problem == :unsafe_link
  expect outcome.output.utf8() == `<img srcset="//img.example/w_400%2Ch_300/a.jpg 1x, //img.example`
}

test "a whole host is kept, however it's spelled" {
  host = each(" hTTps://", "\\\\", "http:/\\", "ht\ntps:\t/\r/", "https:///")
    + each("a", "a\n", "[::1]", "a:80", "shop&#46;example", "caf&eacute;", "&#233;cole", "a&b")
  expect link(host + `{{x}}`, [("x", ".evil.example")]) == (host, :unsafe_link)
  expect link(host + `{{x}}`, [("x", "/a/b")]) == ("{host}/a/b", none)
}

test "a host carries on across sections and fragments" {
  site = Site {
    values: [("scheme", "https"), ("x", "evil")],
    fragments: [("origin", `{{scheme}}://shop.example`), ("domain", `//shop.{{x}}`)],
  }

  rest = `{{?is_local}}:{{/}}{{# a note }}{{x}}`
  expect run(href + `{{>origin}}` + rest, site).refusal?.problem == :unsafe_link
  expect run(href + `{{>domain}}` + rest, site).refusal?.problem == :misplaced_value
}

test "a placeholder is refused where a character reference leaves a host in doubt" {
  expect link(`//{{x}}&{{x}}#47;menu`, [("x", "")]) == ("//&", :misplaced_value)
  expect link(`//&eacute;{{x}}`, [("x", ".evil.example")]) == ("//&eacute;", :misplaced_value)
}

test "an empty value can't turn the next part of a path into a host" {
  site = Site { values: [("language", ""), ("city", "evil.example")] }
  outcome = run(`<script src="/{{language}}/{{city}}/menu.js">`, site)
  expect outcome.output.utf8() == `<script src="/`
  expect outcome.refusal == Refusal { problem: :unsafe_link, offset: 26 }
}

test "a path is kept from becoming a host, however its two slashes are written" {
  template = each("/", " \\", "/\t", `{{x}}/`)
    + each(`{{x}}`, `{{x}}{{x}}`)
    + each("/", "\\", "\n/", "&#47;", "&bsol;")
  expect link(template, [("x", "")]).1 == :unsafe_link
  expect link(template, [("x", "en")]) == (template.replace(`{{x}}`, "en"), none)
}

test "a value may be empty if that turns no path into a host, and may name a link's host" {
  template =
    each(`/{{x}}`, `{{x}}/a`, `/{{x}}a/`, `/a/{{x}}/b`, `/{{x}}?a=/`, `{{x}}//a`, `//{{x}}`)
  expect link(template, [("x", "")]) == (template.replace(`{{x}}`, ""), none)
  expect link(`{{x}}`, [("x", "//a.example/b")]) == ("//a.example/b", none)
}

test "an empty host is refused before the slash of the path" {
  start = each("https://", "//")
  template = start + `{{cdn}}/{{city}}/menu.js`
  expect link(template, [("cdn", ""), ("city", "evil.example")]) == (start, :unsafe_link)
  expect run(href + template, Site { values: [("cdn", "")] }).asked == ["cdn"]
  expect link(template, [("cdn", "cdn.example"), ("city", "lyon")])
    == ("{start}cdn.example/lyon/menu.js", none)
}

test "a value's slash can't join the template's to make a host" {
  template = `{{base}}/{{city}}`
  expect link(template, [("base", "/"), ("city", "evil.example")]) == ("/", :unsafe_link)
  base = each("", "//cdn.example")
  expect link(template, [("base", base), ("city", "lyon")]) == ("{base}/lyon", none)
}

test "a value may end in a scheme's colon if the template writes both slashes" {
  expect link(`{{x}}//shop.example/`, [("x", "https:")]) == ("https://shop.example/", none)
  path = each("/menu", `/{{x}}`, `/{`, `/{{{}}`)
  expect link(`{{x}}` + path, [("x", "https:")]) == ("https:/", :unsafe_link)
}

test "a character reference after a value can't hide the slash of the path" {
  (before, value) = each(("//", ""), ("", "/"), ("", "http:"), ("", "https://"))
  expect link(before + `{{x}}` + each("&#47;", "&sol;"), [("x", value)])
    == ("{before}{value}&", :unsafe_link)
}

test "an empty host is refused when its slashes are character references" {
  start = "https:&#x2F;&#x2F;"
  expect link(start + `{{cdn}}/{{city}}`, [("cdn", ""), ("city", "evil.example")])
    == (start, :unsafe_link)
}

test "a path or a host that begins with a character reference still takes values" {
  start = each("/&eacute;t&eacute;/", "/&#26085;/item", "/&#26085;/", "//&eacute;cole.example/")
  expect link(start + `{{x}}/`, [("x", "a/b")]) == ("{start}a%2Fb/", none)
  expect link(`{{a}}{{b}}`, [("a", "//&"), ("b", "/menu")]) == ("//&amp;/menu", none)
  expect link(`{{a}}/menu`, [("a", "/&")]) == ("/&amp;/menu", none)
}

test "a path after a value is refused just if it would become the host" {
  path = each(`/{{city}}`, "\t\\lyon", `/{{empty}}lyon`, `/{lyon`)
  for before in ["", " ", "/", "\\\t/", "///", "HTTP:", "https:/", "https://", "//a."] {
    for value in runs_of(["https:", "/", "a", "?"], 3) {
      if value.contains("ahttps:") { continue }  // That's an unsafe scheme.
      start = before + if before.is_blank() { value } else { value.percent_encode() }
      plain = start + path.replace(`{{city}}`, "lyon").replace(`{{empty}}`, "")
      (written, problem) =
        link(before + `{{x}}` + path, [("x", value), ("city", "lyon"), ("empty", "")])
      expect host_of(written) == host_of(start)
      if host_of(plain) == host_of(start) {
        expect (written, problem) == (plain, none)
      } else {
        expect (plain, problem) == (plain, :unsafe_link)
      }
    }
  }
}

test "no character reference before an empty value lets the path become the host" {
  scheme = each("", "https:")
  for scraps in runs_of(["/", "&#47;", "&#92", "&sol;", "&Tab;", "&eacute;", "_"], 3) {
    start = scheme + scraps
    (written, problem) = link(start + `{{x}}/lyon`, [("x", "")])
    expect (start, host_of(written)) == (start, host_of(start))

    // Once there's a plain byte, the path is safe. Only a scheme may be in doubt.
    if start.contains("_") and (scheme != "" or start.starts_with("/")) {
      expect (start, problem) == (start, none)
    }
  }
}
