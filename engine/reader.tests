fn takes_br_after(html: Str) -> Bool {
  var reader = Reader()
  reader.follow_all(html)
  reader.takes_br()
}

const text_elements: List<Text> = ["title", "TextArea", "iframe", "xmp", "noembed", "noframes"]

const elements_without_br: List<Text> =
  text_elements + ["select", "datalist", "frameset", "svg", "math"]

test "a <br> serves in ordinary text" {
  expect takes_br_after(
    each(
      "",
      "&",
      "<p>",
      "<pre>",
      `<a href="/">`,
      "<table><td>",
      "<template>",
      "<noscript>",
      "<desc>",
    )
  )
}

test "a <br> doesn't serve in a tag, a comment or a script" {
  expect not takes_br_after(each("<", "<p ", `<p id="`, `<a href="`, "<!--", "<script>", "<style>"))
}

test "some elements take no <br> until their own end tag" {
  name = each(elements_without_br)
  start = "<{name}{each("", " id='a'")}>"
  expect not takes_br_after(start) and not takes_br_after("{start}<option>a</option>")
  expect takes_br_after("<{name}s>") and takes_br_after("<!--{start}--></{name}>")
  for other in elements_without_br {
    expect takes_br_after("{start}</{other}>") == (other == name)
  }
}

test "an element that takes no <br> isn't ended by another inside it" {
  outer = each(elements_without_br)
  for inner in elements_without_br {
    if inner == outer and inner is not "svg" | "math" { continue }
    expect not takes_br_after("<{outer}><{inner}></{inner}>")
    expect takes_br_after("<{outer}><{inner}></{inner}></{outer}>")
  }
}

test "a tag that's shown as text opens and closes nothing" {
  name = each(text_elements)
  for other in elements_without_br + ["plaintext"] {
    expect takes_br_after("<{name}><{other}></{name}>")
  }

  expect not takes_br_after("<select><{name}></select>")
  expect not takes_br_after("<noscript><{name}></noscript>")
  expect not takes_br_after("<svg><title><textarea></svg></textarea></title>")
}

test "nothing ends a plaintext" { expect not takes_br_after("<plaintext></plaintext>") }

test "an icon's empty title ends, but HTML's doesn't" {
  title = each("<title/>", "<title />", `<title id="a"/>`)
  expect takes_br_after("<svg>{title}<desc/><path/></svg>")
  expect not takes_br_after(title) and not takes_br_after("<svg>{title}</svg>{title}")
}

test "a title that's left open outlasts its SVG, which an HTML tag may have ended" {
  expect not takes_br_after(
    each(
      "<svg><img <![CDATA[<img <svg><a id='<![CDATA['><title></svg>",
      "<svg><p><title></svg>",
      "<svg><title><title/></svg>",
      "<svg><title><textarea></title></svg>",
      "<svg><textarea><p><title></textarea></svg>",
    )
  )
  expect takes_br_after("<svg><p><title></svg></title>")
}

test "no <br> is written in elements that nest too deep to count" {
  name = each("svg", "math")
  expect takes_br_after("<{name}>".repeat(254) + "</{name}>".repeat(254))
  expect not takes_br_after("<{name}>".repeat(256) + "</{name}>".repeat(255))
}

const empty_tag_ends: List<Text> = ["/>", " />", "//>", " a/>", " a=b />", ` a="b" c='>'/>`]
const open_tag_ends: List<Text> = [">", "/ >", "/a>", " a=b/>", " a=/>", ` a="/>">`]

test "an svg or a math that closes itself is empty" {
  name = each("svg", "math")
  for end in empty_tag_ends {
    expect takes_br_after("<{name}{end}") and not takes_br_after("<{name}><{name}{end}")
    expect not takes_br_after("<{name}{end}<title></{name}>")
  }

  for end in open_tag_ends { expect not takes_br_after("<{name}{end}") }
}

test "a <br> serves inside a foreignObject, unless that closes itself" {
  for end in open_tag_ends { expect takes_br_after("<svg><foreignObject{end}") }
  for end in empty_tag_ends { expect not takes_br_after("<svg><foreignObject{end}") }
}

test "a foreignObject's HTML is like any other, and SVG resumes after it" {
  inside = "<svg><foreignObject><p>"
  expect takes_br_after(inside + "<svg></svg>")
  expect takes_br_after(inside + "</p></foreignObject></svg>")
  for rest in ["<title>", "<svg>", "</p></foreignObject>", "</svg></p></foreignObject>"] {
    expect not takes_br_after(inside + rest)
  }

  expect not takes_br_after("<math><foreignObject>")
  expect not takes_br_after("<svg><desc><xmp><foreignObject></xmp></desc>")
}

test "a tag with a link is taken in the way that writes no <br>" {
  start = each("<svg", "<math", "<svg><foreignObject")
  expect not takes_br_after(start + ` href="/"` + each(">", "/>"))
}
