import filler { Filler, Refusal, Step }
import ./caller { Site, filled, href, link, run, with_x }

test "a value inside a link is one percent-encoded part of it" {
  expect link(`/menu/{{x}}`, [("x", "São Paulo/../a")]) == ("/menu/S%C3%A3o%20Paulo%2F..%2Fa", none)
  expect link(`?q={{x}}`, [("x", `a&b=c#"'<%-_~`)]) == ("?q=a%26b%3Dc%23%22%27%3C%25-_~", none)
  expect link(`menu{{x}}`, [("x", ":a")]) == ("menu%3Aa", none)
  expect link(`courier://order/{{x}}`, [("x", "7")]) == ("courier://order/7", none)
}

test "a value that begins a link keeps its structure" {
  expect link(`{{x}}`, [("x", "https://a.example/b%20c?d=1&e=2#f")])
    == ("https://a.example/b%20c?d=1&amp;e=2#f", none)
  expect link(`{{x}}`, [("x", `/a b"'<>\`)]) == ("/a%20b%22%27%3C%3E%5C", none)
  expect link(` {{x}}{{x}}`, [("x", "a/b")]) == (" a/ba%2Fb", none)
  expect link(` {{x}}{{x}}`, [("x", "/a")]) == (" /a/a", none)
  expect link(`{{x}}`, [("x", "fish&chips:2")]) == ("fish&amp;chips:2", none)

  harmless = each("", "HTTP://a", "mailto:a@b.example", "tel:+1555", "menu.html", "12:30", "/a:b")
  expect link(`{{x}}`, [("x", harmless)]) == (harmless, none)
}

test "each link attribute is known, in either case and either quote" {
  name = each(
    "href",
    "SRC",
    "action",
    "formaction",
    "poster",
    "cite",
    "data",
    "background",
    "xlink:href",
  )
  expect with_x("<a {name} = '/" + `{{x}}' id='{{x}}'>`, "a b") == "<a {name} = '/a%20b' id='a b'>"
  expect with_x(`<a data-city="{{x}}" hreflang="{{x}}">`, "a: b")
    == `<a data-city="a: b" hreflang="a: b">`
}

test "a value's unsafe scheme is refused before its colon is written" {
  scheme = each("javascript", "JavaScript", "data", "file", "htt", "httpss", "web+app")
  outcome = run(`<a href="{{x}}">`, Site { values: [("x", "{scheme}:alert(1)")] })
  expect outcome.refusal == Refusal { problem: :unsafe_link, offset: 14 }
  expect outcome.output.utf8_lossy() == "<a href=\"{scheme}"
}

test "a value can't disguise a scheme" {
  expect link(`{{x}}`, [("x", " javascript:a")]) == ("%20javascript:a", none)
  expect link(`{{x}}`, [("x", "java\tscript:a")]) == ("java%09script:a", none)
  expect link(`{{x}}`, [("x", "javascript&#58;a")]) == ("javascript&amp;#58;a", none)
}

test "a value can't make an unsafe scheme with the template's help" {
  (before, value, after) = each(
    ("", "javascript", ":a"),
    ("java", "script", ":a"),
    ("", "java", "\nscript:a"),
    ("", "javascript", "&#58;a"),
    ("", "javascript", "&colon;a"),
    ("", "java", "&Tab;script:a"),
    ("", "java", "&NewLine;script:a"),
    ("", "web", "&plus;app:a"),
    ("", "", "&fjlig;:a"),
    ("", "", " javascript:a"),
  )
  expect link(before + `{{x}}` + after, [("x", value)]).1 == :unsafe_link
  expect with_x(href + `{{x}}://a`, "ftp") fails Refusal { problem: :unsafe_link, offset: 14 }
  expect link(`{{x}}://a`, [("x", "https")]) == ("https://a", none)
  expect link(`http{{x}}://a`, [("x", "s")]) == ("https://a", none)
}

test "the template may write a script link, but can't put a value in it" {
  script = each(
    "javascript:f(",
    " Java\tScript:",
    "data:text/html,",
    "vbscript:",
    "&#106;avascript:",
    "javascript&",
  )
  expect link(script, [("x", "")]) == (script, none)
  expect link(script + `{{x}}`, [("x", "1")]).1 == :misplaced_value
}

test "once a value is refused, the template can't go on" {
  var filler = Filler(), buffer = [u8(0); 32]
  _ = filler.feed(`<a href="{{x}}`, edit buffer, is_last: false)
  pause = filler.feed_value("javascript:a", edit buffer, is_last: true).pause
  expect pause is :refused(_) and not filler.needs_value()
  expect filler.feed(`:b">`, edit buffer, is_last: true) == Step { consumed: 0, written: 0, pause }
}

test "a value can't reach a link through an SVG animation" {
  tag = "<svg><a><{each("set", "Animate")} attributeName=href {each("to", "from", "by", "values")}"
  expect with_x(tag + `="{{x}}">`, "javascript:a") fails Refusal { problem: :misplaced_value, .. }
}

test "an animation's other attributes take values, and so does another element's `to`" {
  before = each(`<animate dur="`, `<set total="`, `<set to="1"><p id="`, `<router-link to="`)
  expect with_x(before + `{{x}}`, "1 s") == before + "1 s"
}

test "a value in a srcset, a ping or a codebase is in a link" {
  expect with_x(`<img srcset="/{{x}}.jpg 2x">`, "a 1x, //evil.example/b")
    == `<img srcset="/a%201x%2C%20%2F%2Fevil.example%2Fb.jpg 2x">`
  expect with_x(`<a ping="/{{x}}">`, "a //evil.example") == `<a ping="/a%20%2F%2Fevil.example">`
  expect with_x(`<object codebase="{{x}}">`, "javascript:a") fails Refusal {
    problem: :unsafe_link,
    ..,
  }
}

test "an empty value can't turn the next part of a path into a host" {
  site = Site { values: [("language", ""), ("city", "evil.example")] }
  outcome = run(`<script src="/{{language}}/{{city}}/menu.js">`, site)
  expect outcome.output.utf8() == `<script src="/`
  expect outcome.refusal == Refusal { problem: :unsafe_link, offset: 26 }
}

test "a path is kept from becoming a host, however its two slashes are written" {
  template = each("/", " \\", "/\t", `{{x}}/`)
    + each(`{{x}}`, `{{x}}{{x}}`)
    + each("/", "\\", "\n/", "&#47;", "&bsol;")
  expect link(template, [("x", "")]).1 == :unsafe_link
  expect link(template, [("x", "en")]) == (template.replace(`{{x}}`, "en"), none)
}

test "a value may be empty anywhere else, and a link may begin with a host" {
  template =
    each(`/{{x}}`, `{{x}}/a`, `/{{x}}a/`, `/a/{{x}}/b`, `/{{x}}?a=/`, `{{x}}//a`, `//{{x}}`)
  expect link(template, [("x", "")]) == (template.replace(`{{x}}`, ""), none)
  expect link(`{{x}}`, [("x", "//a.example/b")]) == ("//a.example/b", none)
}

test "several values can't make an unsafe scheme between them" {
  site = Site { values: [("empty", ""), ("a", "java"), ("b", "script"), ("url", "javascript:a")] }
  template = each(`{{a}}{{b}}:`, `{{empty}}{{a}}{{b}}:`, `{{empty}}{{empty}}javascript:`)
  expect filled(`<a href="` + template, site) fails Refusal { problem: :unsafe_link, .. }
  expect filled(`<a href="{{empty}}{{empty}}{{url}}`, site) == `<a href="javascript%3Aa`
}
