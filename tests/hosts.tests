// What a value may do to a link's host.

import filler { Problem }
import ./caller { Site, run }

const opening = `<a href="`

// What's written inside an href, and why it's refused, if it is.
fn link(template: Str, values: [(Text, Text)]) -> (Text, Problem?) {
  outcome = run(opening + template, Site { values })
  (outcome.output.utf8_lossy().trim_prefix(opening), outcome.refusal?.problem)
}

test "an empty host is refused before the slash of the path" {
  start = each("https://", "//")
  template = start + `{{cdn}}/{{city}}/menu.js`
  expect link(template, [("cdn", ""), ("city", "evil.example")]) == (start, :unsafe_link)
  expect run(opening + template, Site { values: [("cdn", "")] }).asked == ["cdn"]
  expect link(template, [("cdn", "cdn.example"), ("city", "lyon")])
    == ("{start}cdn.example/lyon/menu.js", none)
}

test "a value's slash can't join the template's to make a host" {
  template = `{{base}}/{{city}}`
  expect link(template, [("base", "/"), ("city", "evil.example")]) == ("/", :unsafe_link)
  base = each("", "//cdn.example")
  expect link(template, [("base", base), ("city", "lyon")]) == ("{base}/lyon", none)
}
