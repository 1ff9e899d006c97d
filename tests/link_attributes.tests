// The attributes that hold links, including srcsets. The broad tests split each up again as the
// HTML standard says to.

import filler { Refusal }
import html
import random
import ./caller { Site, filled, run, with_x }
import ./draws { pick }

test "each link attribute is known, in either case and either quote" {
  name = each(
    "href",
    "SRC",
    "action",
    "formaction",
    "poster",
    "cite",
    "data",
    "background",
    "xlink:href",
  )
  expect with_x("<a {name} = '/" + `{{x}}' id='{{x}}'>`, "a b") == "<a {name} = '/a%20b' id='a b'>"
  expect with_x(`<a data-city="{{x}}" hreflang="{{x}}">`, "a: b")
    == `<a data-city="a: b" hreflang="a: b">`
}

test "a value in a srcset, a ping or a codebase is in a link" {
  expect with_x(`<img srcset="/{{x}}.jpg 2x">`, "a 1x, //evil.example/b")
    == `<img srcset="/a%201x%2C%20%2F%2Fevil.example%2Fb.jpg 2x">`
  expect with_x(`<a ping="/{{x}}">`, "a //evil.example") == `<a ping="/a%20%2F%2Fevil.example">`
  expect with_x(`<object codebase="{{x}}">`, "javascript:a") fails Refusal {
    problem: :unsafe_link,
    ..,
  }
}

type Syntax = one_link | spaced_links | images

const attributes: List<(Text, Syntax)> = [
  ("a href", :one_link),
  ("a xlink:href", :one_link),
  ("blockquote cite", :one_link),
  ("body background", :one_link),
  ("button formaction", :one_link),
  ("form action", :one_link),
  ("html manifest", :one_link),
  ("img longdesc", :one_link),
  ("object codebase", :one_link),
  ("object data", :one_link),
  ("script src", :one_link),
  ("set href", :one_link),
  ("video poster", :one_link),
  ("a ping", :spaced_links),
  ("img srcset", :images),
  ("link imagesrcset", :images),
]

const blank = ascii_set(" \t\n\r\u{c}")
const blank_or_comma = ascii_set(" \t\n\r\u{c},")

fn images_in(srcset: Str) -> List<Text> {
  var rest = srcset, found = List<Text>()
  loop {
    rest = rest[rest.skip(0, blank_or_comma)..]
    if rest.is_empty() { return found }
    link = rest[..rest.find_in(blank) else rest.size]
    found.push(link.trim_chars(","))
    rest = rest[link.size..]
    if not link.ends_with(",") { rest = rest.cut(',').1 else "" }
  }
}

fn links_in(page: Str, syntax: Syntax) -> List<Text> {
  [:start(tag)] = html.tokens(page) else panic("the shape changed")
  value = tag.attributes[0].1
  match syntax {
    :one_link => [value]
    :spaced_links => value.split_in(blank).filter(link => not link.is_empty()).map(link => "{link}")
    :images => images_in(value)
  }
}

table separators(syntax: Syntax) -> List<Text> {
  :one_link     => [""]
  :spaced_links => [" ", "\n\t", "\u{c}"]
  :images       => [", ", ",,\n", " ,", " 2x,", "\t{`{{width}}`}w , ,"]
}

// Each is a link's template, and what it has to decode to.
const links: List<(Text, Text)> = [
  (`{{url}}`, ",/a b,"),
  (`{{site}}/{{part}}`, "https://a.example/PART"),
  (`/{{part}}`, "/PART"),
  (`w_9,{{part}},{{part}}.jpg`, "w_9,PART,PART.jpg"),
  ("data:,a", "data:,a"),
]

test "whatever the values, an attribute has just the links that its template gave it" (seed: u32) {
  var rng = random.new(seed)
  part = "a 1x, //evil.example/?\n,"
  site = Site {
    values: [("url", ",/a b,"), ("site", "https://a.example"), ("part", part), ("width", part)],
  }

  for (attribute, syntax) in attributes {
    var template = "<{attribute}='", expected = List<Text>()
    for _ in 0..if syntax is :one_link { 1 } else { 4 } {
      (link, decoded) = pick(edit rng, links)
      template.add(link + pick(edit rng, separators(syntax)))
      expected.push(decoded)
    }

    found = links_in(filled(template + "'>", site), syntax)
    expect found.map(link => {
      link.replace(part.percent_encode(), "PART").replace("%20", " ").replace("%2C", ",")
    }) == expected
  }
}

test "a value can't give any of an attribute's links an unsafe scheme" {
  for (attribute, syntax) in attributes {
    for separator in separators(syntax) {
      before = if syntax is :one_link { "" } else { "/a{separator}" }
      expect with_x("<{attribute}='{before}" + `{{x}}`, "javascript:a") fails Refusal {
        problem: :unsafe_link,
        ..,
      }
    }
  }
}

test "a missing image is refused before its size becomes the link" {
  site = Site { values: [("url", ""), ("small", "/a.jpg"), ("large", "")] }
  first = run(`<img srcset="{{url}} {{width}}w">`, site)
  expect first.refusal == Refusal { problem: :unsafe_link, offset: 20 }
  expect first.output.utf8() == `<img srcset="` and first.asked == ["url"]

  second = run(`<img srcset="{{small}} 1x, {{large}} 2x">`, site)
  expect second.refusal?.problem == :unsafe_link
  expect second.output.utf8() == `<img srcset="/a.jpg 1x, `
}

test "a condition can leave out a missing image with its size" {
  site = Site { values: [("large", "/b.jpg")] }
  expect filled(`<img srcset="{{?has_small}}{{small}} 1x,{{/}} {{large}} 2x">`, site)
    == `<img srcset=" /b.jpg 2x">`
}

test "a value may be empty where no size would take its place" {
  page = each(`<img srcset="{{x}}/a.jpg 1x">`, `<img srcset="{{x}}">`, `<a ping="{{x}} /b">`)
  expect with_x(page, "") == page.replace(`{{x}}`, "")
}

// Each is an image's template, and its link. `no` is empty, and `yes` is true.
const images: List<(Text, Text)> = [
  (`{{url}}`, "b.jpg"),
  (`{{no}}/a.jpg`, "/a.jpg"),
  (`a{{no}}`, "a"),
  (`/{{no}}`, "/"),
  (`{{no}}`, ""),
  (`{{+no}}{{no}}{{no}}`, ""),
  (`{{?yes}}{{no}}{{/}}`, ""),
]

const image_ends: List<Text> = [",", ", ", " 9w,", "\t9w, ", "\n9w ,", "\r9w,", "\u{c}9w,"]

test "a srcset is refused just if an empty value would make a size into a link" (seed: u32) {
  var rng = random.new(seed), template = "", plain = ""
  opening = "<{each("img srcset", "link imagesrcset")}='"
  site = Site { values: [("url", "b.jpg"), ("no", "")], truths: ["yes"] }
  for _ in 0..3 {
    (image, link) = pick(edit rng, images)
    end = pick(edit rng, image_ends)
    template.add(image + end)
    plain.add(link + end)
  }

  outcome = run(opening + template, site)
  written = outcome.output[opening.size..].utf8_lossy()
  expect not images_in(written).any(link => link.starts_with("9w"))
  if images_in(plain).any(link => link.starts_with("9w")) {
    expect outcome.refusal?.problem == :unsafe_link and plain.starts_with(written)
  } else {
    expect (written, outcome.refusal) == (plain, none)
  }
}

test "an image is missing even if only a comma parts it from the one before" {
  outcome = run(`<img srcset="/a.jpg,{{large}} 2x">`, Site { values: [("large", "")] })
  expect outcome.output.utf8() == `<img srcset="/a.jpg,`
    and outcome.refusal?.problem == :unsafe_link
}

test "an image that only a condition leaves out isn't refused" {
  expect filled(`<img srcset="{{?has_small}}/a.jpg{{/}} 1x">`) == `<img srcset=" 1x">`
}
