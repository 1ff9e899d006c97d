// Links that begin with two placeholders, as `{{base}}{{path}}` does.

import filler { Problem }
import ./caller { Site, filled, run }

const opening = `<a href="`

// What's written inside an href, and why it's refused, if it is.
fn link(base: Str, path: Str, template: Str = `{{base}}{{path}}`) -> (Text, Problem?) {
  outcome = run(opening + template, Site { values: [("base", base), ("path", path)] })
  (outcome.output.utf8_lossy().trim_prefix(opening), outcome.refusal?.problem)
}

test "a path keeps its punctuation after a base that's empty, or that has a path" {
  base = each("https://shop.example/app", "/fr", "")
  expect link(base, "/fish pie?a=1&b=2") == ("{base}/fish%20pie?a=1&amp;b=2", none)
  expect link(base, "#fees") == ("{base}#fees", none)
}

test "its commas are still encoded in a srcset" {
  site = Site { values: [("base", "/img"), ("path", "/w_4,h_3/a.jpg")] }
  expect filled(`<img srcset="{{base}}{{path}} 1x">`, site)
    == `<img srcset="/img/w_4%2Ch_3/a.jpg 1x">`
}

test "any other second value is one part of the link" {
  expect link("/menu/", "/a?b") == ("/menu/%2Fa%3Fb", none)
  expect link("/find?in=a/b", "/a?b") == ("/find?in=a/b%2Fa%3Fb", none)
  expect link("/orders/no-", "7/cancel") == ("/orders/no-7%2Fcancel", none)
  expect link("", "https://evil.example") == ("https%3A%2F%2Fevil.example", none)
}

test "a path can't name a host after an empty base" {
  expect link("", "/\\evil.example") == ("/%5Cevil.example", none)
  expect link("", "//evil.example") == ("/", :unsafe_link)
  expect link("", "/", `{{base}}{{path}}/{{city}}`) == ("/", :unsafe_link)
}
