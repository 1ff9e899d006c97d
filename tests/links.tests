// How a value is escaped in a link, and which schemes it may give one.

import filler { Filler, Refusal, Step }
import ./caller { Site, filled, href, link, run, with_x }

test "a value inside a link is one percent-encoded part of it" {
  expect link(`/menu/{{x}}`, [("x", "São Paulo/../a")]) == ("/menu/S%C3%A3o%20Paulo%2F..%2Fa", none)
  expect link(`?q={{x}}`, [("x", `a&b=c#"'<%-_~`)]) == ("?q=a%26b%3Dc%23%22%27%3C%25-_~", none)
  expect link(`menu{{x}}`, [("x", ":a")]) == ("menu%3Aa", none)
  expect link(`courier://order/{{x}}`, [("x", "7")]) == ("courier://order/7", none)
}

test "a value that begins a link keeps its structure" {
  expect link(`{{x}}`, [("x", "https://a.example/b%20c?d=1&e=2#f")])
    == ("https://a.example/b%20c?d=1&amp;e=2#f", none)
  expect link(`{{x}}`, [("x", `/a b"'<>\`)]) == ("/a%20b%22%27%3C%3E%5C", none)
  expect link(` {{x}}{{x}}`, [("x", "a/b")]) == (" a/ba%2Fb", none)
  expect link(` {{x}}{{x}}`, [("x", "/a")]) == (" /a/a", none)
  expect link(`{{x}}`, [("x", "fish&chips:2")]) == ("fish&amp;chips:2", none)

  harmless = each("", "HTTP://a", "mailto:a@b.example", "tel:+1555", "menu.html", "12:30", "/a:b")
  expect link(`{{x}}`, [("x", harmless)]) == (harmless, none)
}

test "a value after tel: or mailto: has its + and its @ encoded" {
  expect link(`tel:{{x}}`, [("x", "+33 1")]) == ("tel:%2B33%201", none)
  expect link(`mailto:{{x}}`, [("x", "a@b.example")]) == ("mailto:a%40b.example", none)
}

test "the blanks around a supplied URL are encoded" {
  expect link(`{{x}}`, [("x", " /menu\n")]) == ("%20/menu%0A", none)
}

test "a value of .. is written in a path" {
  expect link(`/orders/{{x}}/cancel`, [("x", "..")]) == ("/orders/../cancel", none)
}

test "a placeholder is refused after a character reference that could hide a scheme's colon" {
  template = `caf&eacute;/{{city}}`
  expect run(href + template).refusal == Refusal { problem: :misplaced_value, offset: 29 }
  expect link("./" + template, [("city", "lyon")]) == ("./caf&eacute;/lyon", none)
}

test "a value's unsafe scheme is refused before its colon is written" {
  scheme = each("javascript", "JavaScript", "data", "file", "htt", "httpss", "web+app")
  outcome = run(`<a href="{{x}}">`, Site { values: [("x", "{scheme}:alert(1)")] })
  expect outcome.refusal == Refusal { problem: :unsafe_link, offset: 14 }
  expect outcome.output.utf8_lossy() == "<a href=\"{scheme}"
}

test "a value can't disguise a scheme" {
  expect link(`{{x}}`, [("x", " javascript:a")]) == ("%20javascript:a", none)
  expect link(`{{x}}`, [("x", "java\tscript:a")]) == ("java%09script:a", none)
  expect link(`{{x}}`, [("x", "javascript&#58;a")]) == ("javascript&amp;#58;a", none)
}

test "a value can't make an unsafe scheme with the template's help" {
  (before, value, after) = each(
    ("", "javascript", ":a"),
    ("java", "script", ":a"),
    ("", "java", "\nscript:a"),
    ("", "javascript", "&#58;a"),
    ("", "javascript", "&colon;a"),
    ("", "java", "&Tab;script:a"),
    ("", "java", "&NewLine;script:a"),
    ("", "web", "&plus;app:a"),
    ("", "", "&fjlig;:a"),
    ("", "", " javascript:a"),
  )
  expect link(before + `{{x}}` + after, [("x", value)]).1 == :unsafe_link
  expect with_x(href + `{{x}}://a`, "ftp") fails Refusal { problem: :unsafe_link, offset: 14 }
  expect link(`{{x}}://a`, [("x", "https")]) == ("https://a", none)
  expect link(`http{{x}}://a`, [("x", "s")]) == ("https://a", none)
}

test "several values can't make an unsafe scheme between them" {
  site = Site { values: [("empty", ""), ("a", "java"), ("b", "script"), ("url", "javascript:a")] }
  template = each(`{{a}}{{b}}:`, `{{empty}}{{a}}{{b}}:`, `{{empty}}{{empty}}javascript:`)
  expect filled(`<a href="` + template, site) fails Refusal { problem: :unsafe_link, .. }
  expect filled(`<a href="{{empty}}{{empty}}{{url}}`, site) == `<a href="javascript%3Aa`
}

test "the template may write a script link, but can't put a value in it" {
  script = each(
    "javascript:f(",
    " Java\tScript:",
    "data:text/html,",
    "vbscript:",
    "&#106;avascript:",
    "javascript&",
  )
  expect link(script, [("x", "")]) == (script, none)
  expect link(script + `{{x}}`, [("x", "1")]).1 == :misplaced_value
}

test "once a value is refused, the template can't go on" {
  var filler = Filler(), buffer = [u8(0); 32]
  _ = filler.feed(`<a href="{{x}}`, edit buffer, is_last: false)
  pause = filler.feed_value("javascript:a", edit buffer, is_last: true).pause
  expect pause is :refused(_) and not filler.needs_value()
  expect filler.feed(`:b">`, edit buffer, is_last: true) == Step { consumed: 0, written: 0, pause }
}
