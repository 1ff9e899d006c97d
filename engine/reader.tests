fn takes_br_after(html: Str) -> Bool {
  var reader = Reader()
  reader.follow_all(html)
  reader.takes_br()
}

const text_elements: List<Text> = ["title", "TextArea", "iframe", "xmp", "noembed", "noframes"]

const elements_without_br: List<Text> =
  text_elements + ["select", "datalist", "frameset", "svg", "math"]

test "a <br> serves in ordinary text" {
  expect takes_br_after(
    each(
      "",
      "&",
      "<p>",
      "<pre>",
      `<a href="/">`,
      "<table><td>",
      "<template>",
      "<noscript>",
      "<desc>",
    )
  )
}

test "it doesn't in a tag, a comment or a script" {
  expect not takes_br_after(each("<", "<p ", `<p id="`, `<a href="`, "<!--", "<script>", "<style>"))
}

test "some elements take no <br> until their own end tag" {
  name = each(elements_without_br)
  start = "<{name}{each("", " id='a'")}>"
  expect not takes_br_after(start) and not takes_br_after("{start}<option>a</option>")
  expect takes_br_after("<{name}s>") and takes_br_after("<!--{start}--></{name}>")
  for other in elements_without_br {
    expect takes_br_after("{start}</{other}>") == (other == name)
  }
}

test "one of them inside another doesn't end it" {
  outer = each(elements_without_br)
  for inner in elements_without_br {
    if inner == outer and inner is not "svg" | "math" { continue }
    expect not takes_br_after("<{outer}><{inner}></{inner}>")
    expect takes_br_after("<{outer}><{inner}></{inner}></{outer}>")
  }
}

test "a tag that's shown as text opens and closes nothing" {
  name = each(text_elements)
  for other in elements_without_br + ["plaintext"] {
    expect takes_br_after("<{name}><{other}></{name}>")
  }

  expect not takes_br_after("<select><{name}></select>")
  expect not takes_br_after("<noscript><{name}></noscript>")
  expect not takes_br_after("<svg><title><textarea></svg></textarea></title>")
}

test "nothing ends a plaintext" { expect not takes_br_after("<plaintext></plaintext>") }

test "an icon's empty title ends, but HTML's doesn't" {
  title = each("<title/>", "<title />", `<title id="a"/>`)
  expect takes_br_after("<svg>{title}<desc/><path/></svg>")
  expect not takes_br_after(title) and not takes_br_after("<svg>{title}</svg>{title}")
}

test "no <br> is written in elements that nest too deep to count" {
  name = each("svg", "math")
  expect takes_br_after("<{name}>".repeat(254) + "</{name}>".repeat(254))
  expect not takes_br_after("<{name}>".repeat(256) + "</{name}>".repeat(255))
}
