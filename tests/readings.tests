// Tests the HTML that a browser reads in one way or another, by the tree that it's building.

import filler { Refusal }
import random
import ./caller { Site, filled, run, with_x }
import ./draws { pick }

const containers: List<Text> = [
  "title", "textarea", "NoScript", "iframe", "xmp", "noembed", "noframes",
]

fn expect_misplaced(template: Str) {
  outcome = run(template)
  expect outcome.refusal?.problem == :misplaced_value and outcome.asked.is_empty()
}

// Expects a value after `before` to be written as text.
fn expect_text(before: Str) { expect with_x(before + `{{x}}`, `"<`) == before + `"&lt;` }

test "a value isn't written into a tag that follows a textarea's hidden end" {
  before = `<textarea><a title="</textarea><img src=x `
  outcome = run(before + `{{c}}">`, Site { values: [("c", "onerror=alert(1) ")] })
  expect outcome.refusal == Refusal { problem: :misplaced_value, offset: before.size + 5 }
  expect outcome.output.utf8() == before and outcome.asked.is_empty()
}

test "no value follows an end tag that only one reading sees" {
  name = each(containers)
  (start, end) = each((`<a id="`, `">`), ("<!--", "-->"), ("<script>", "</script>"), ("<a ", ""))
  page = "<{name}>{start}</{name}{each(">", " >", "/>")}{end}"
  expect_misplaced(page + `{{x}}`)
  expect filled(page) == page
}

test "what's open is remembered past a value" {
  template = each(
    `<textarea>{{x}}<a id="</textarea>`,
    `<svg>{{x}}<script><a id="</script>`,
    `<script src="/{{x}}">`,
  )
  outcome = run(template + `{{y}}`)
  expect outcome.refusal?.problem == :misplaced_value and outcome.asked == ["x"]
}

test "any of the open elements may be the one that's text" {
  name = each("noscript", "textarea")
  expect_misplaced(`<noscript><textarea><a id="</` + name + `>">{{x}}`)
  expect_misplaced(`<noscript><textarea></noscript><a id="</textarea>">{{x}}`)
}

test "a value can't finish an end tag" {
  expect_misplaced(`<textarea><a id="` + each("<", "</", "</text", "</textarea") + `{{x}}`)
}

test "an end tag is noticed after prose of any length" {
  prose = "z".repeat(each(0..70))
  expect_misplaced("<title>{prose}<!--</title>-->" + `{{x}}`)
  expect_text("<title>{prose}</title>{prose}<!--</title>-->")
}

test "values are written where the readings agree" {
  name = each(containers)
  end = if name == "xmp" { "</xmp>" } else { "" }  // A value inside one is refused.
  expect_text("<{name}>{end}")
  expect_text("<{name} id=a>1 < 2 <b id='</b>'><!-- </p> -->{end}")
  expect_text("<{name}></{name}><!-- <{name}></{name}> -->")
  expect_text("<{name}s><!-- </{name}> -->")
  expect_text("<{name}><!-- </{name}s> -->{end}")
  expect_text("<noscript><style>p \{}</style><!-- </title> -->")
}

test "a link inside a noscript is still a link" {
  expect with_x(`<noscript><iframe src="/?id={{x}}"></iframe></noscript>{{x}}`, "a b")
    == `<noscript><iframe src="/?id=a%20b"></iframe></noscript>a b`
  expect with_x(`<noscript><a href="{{x}}">`, "javascript:a") fails Refusal {
    problem: :unsafe_link,
    ..,
  }
}

test "no value follows a tag or a comment in a script or a style that may be markup" {
  outside = each(
    "<svg>",
    "<svg><svg></svg>",
    "<math>",
    "<math></svg>",
    "<frameset>",
    "<template><col>",
    "<template><template><table></table></template><col>",
    "<template><title><table></title><col>",
    "<svg><foreignObject><p></svg></p></foreignObject>",
    "<svg><desc><p></desc></svg></p></desc>",
    "<svg><title><textarea></svg></textarea></title>",
    "<svg>".repeat(256) + "</svg>".repeat(255),
  )
  for name in ["script", "style"] {
    expect_misplaced("{outside}<{name}><a id='</{name}>" + `{{x}}`)
  }
}

test "no value follows an SVG's script or style that holds anything like a tag or a comment" {
  name = each("script", "style")
  inside = each(
    "<!--",
    "<?",
    "<!",
    "</a ",
    "<b>",
    "<{name}>",
    "<![cdata[]]>",
    "<![CDATA[",
    "<![CDATA[<!--]]>",
  )
  expect_misplaced("<svg><{name} id=a>{inside}</{name}>]]></{name}>" + `{{x}}`)
}

test "a select makes only a style doubtful" {
  expect_misplaced(`<select><style><option id="</style>{{x}}`)
  expect_text("<select></select><script>a<b</script>")
}

test "values follow an SVG's plain script or style, and any that's outside it" {
  expect_text(
    each(
      "<svg><style>a > b</STYLE >",
      "<svg><script>1 << 2</script>",
      "<svg><script><</script>",
      "<svg><script><![CDATA[ a<b[c[0]]]]></script>",
      "<svg><style><![CDATA[ a > b ]]></style>",
      "<svg><title>Map</title><desc>Zones</desc><svg><path/></svg></svg><script>a<b</script>",
      "<noscript><img></noscript><svg></svg><script>a<b</script>",
      "<template><table><col></table></template><script>a<b</script>",
    )
  )
}

test "a value isn't put in an SVG's script or style" {
  expect_misplaced(
    each("<svg><script>", "<svg><style><![CDATA[]]>", "<svg><style></script>") + `{{x}}`
  )
}

test "no value is in a CDATA section, or after one in which HTML would find a tag" {
  expect_misplaced(
    "<svg><![CDATA[" + each(">", "]>", "] ]>", `><a id="]]><img `, `><a id="]]>`) + `{{x}}`
  )
}

test "text resumes after a CDATA section in which HTML would find no tag" {
  expect_text(each("<![CDATA[]]>", "<![CDATA[ a < b > c ]]]>", "<![CDATA>", "<![endif]>"))
}

test "an icon's empty title casts no doubt on later scripts, but may still be text" {
  expect_text("<svg><title/><desc/><path/></svg><script>a<b</script>")
  expect_misplaced(`<title/><a id="</title>{{x}}`)
  expect_misplaced(
    each("<svg><title/ >", "<svg><title/><title>")
      + `<p></svg></p></title><script>a<b</script>{{x}}`
  )
  expect with_x(`<iframe/src="/{{x}}">`, " ") == `<iframe/src="/%20">`
}

test "an icon inside a noscript casts no doubt on later scripts" {
  expect_text("<noscript><svg><path/></svg>Turn scripts on</noscript><script>i<n</script>")
}

fn draw_elements(edit rng: random.Rng, is_svg: Bool, depth: Int) -> Text {
  if depth == 0 { return "a" }
  parents: List<Text> = if is_svg {
    ["g", "a", "svg"]
  } else {
    ["div", "noscript", "iframe", "template", "svg"]
  }

  leaves: List<Text> = ["title", "script", "style", if is_svg { "desc" } else { "textarea" }]
  parent = pick(edit rng, parents)
  leaf = pick(edit rng, leaves)
  children = draw_elements(edit rng, is_svg or parent == "svg", depth - 1)
  "<{parent}>{children}</{parent}><{leaf}>a</{leaf}>{draw_elements(edit rng, is_svg, depth - 1)}"
}

test "a value may follow any well-nested page that has none of the cases in NOTES.md" (seed: u32) {
  var rng = random.new(seed)
  expect_text(draw_elements(edit rng, is_svg: false, depth: 3) + "<script>i<n</script>")
}

test "line breaks are shown again after any well-nested page" (seed: u32) {
  var rng = random.new(seed)
  page = draw_elements(edit rng, is_svg: false, depth: 3)
  expect with_x(page + `{{+x}}`, "a\nb") == page + "a<br>b"
}
