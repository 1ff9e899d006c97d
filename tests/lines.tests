import filler { Filler, Refusal, Step }
import html
import ./caller { Site, filled, run, with_x }

test "a value's line break is shown, and it's asked for by its name" {
  site = Site { values: [("hours", "Mon-Fri 9-22\nSat & Sun <closed>")] }
  outcome = run(`<p>{{+hours}}</p>`, site)
  expect outcome.output.utf8() == "<p>Mon-Fri 9-22<br>Sat &amp; Sun &lt;closed&gt;</p>"
  expect outcome.asked == ["hours"] and outcome.refusal is none
  expect filled(`<p>{{hours}}</p>`, site) == "<p>Mon-Fri 9-22\nSat &amp; Sun &lt;closed&gt;</p>"
}

test "an LF, a CR and a CR LF are each one line break" {
  for value in ["x\r\ny", "x\ry"] { expect with_x(`{{+x}}`, value) == "x<br>y" }
  for value in ["x\n\ny", "x\n\ry", "x\r\n\r\ny", "x\r\ry", "x\r\n\ny"] {
    expect with_x(`{{+x}}`, value) == "x<br><br>y"
  }
}

test "line breaks at a value's very start and end write nothing" {
  for (value, page) in [
    ("\n\r\nx\ny\r\n\n", "[x<br>y]"),
    ("\n\n", "[]"),
    ("", "[]"),
    ("x\n ", "[x<br> ]"),
    ("\t\nx", "[\t<br>x]"),
  ] {
    expect with_x(`[{{ + x }}]`, value) == page
  }
}

test "an attribute and a link keep a value's line breaks as they are" {
  expect with_x(`<a title="{{+x}}" href="/map/{{+x}}">{{+x}}</a>`, "1 Rue\nLyon\n")
    == "<a title=\"1 Rue\nLyon\n\" href=\"/map/1%20Rue%0ALyon%0A\">1 Rue<br>Lyon</a>"
}

test "a title and a textarea keep a value's line breaks as they are" {
  expect with_x(`<title>{{+x}}</title><textarea>{{+x}}</textarea>{{+x}}`, "x\ny")
    == "<title>x\ny</title><textarea>x\ny</textarea>x<br>y"
}

test "an option and an SVG's text keep a value's line breaks as they are" {
  (start, end) = each(("<select><option>", "</select>"), ("<svg><title/><text>", "</text></svg>"))
  expect with_x(start + `{{+x}}` + end + `{{+x}}`, "\nx\ny") == "{start}\nx\ny{end}x<br>y"
}

test "a <br> is written in a lone option, and after a title that only seems to be an SVG's" {
  before = each("<option>", "<svg><p><title/></svg>")
  expect with_x(before + `{{+x}}`, "a\nb") == before + "a<br>b"
}

test "no <br> is written after a select or an SVG whose end the filler can't be sure of" {
  before = each(
    "<td><select><option>a</td><td>",
    "<svg><p>",
    "<svg><textarea><title></title></textarea></svg>",
  )
  expect with_x(before + `{{+x}}`, "a\nb") == before + "a\nb"
}

test "no <br> is written in the rest of a foreignObject that has had another inside it" {
  inside = "<svg><foreignObject><svg><foreignObject></foreignObject></svg>"
  outside = inside + "</foreignObject></svg>"
  expect with_x(inside + `{{+x}}`, "a\nb") == inside + "a\nb"
  expect with_x(outside + `{{+x}}`, "a\nb") == outside + "a<br>b"
}

test "where no <br> serves, a placeholder with a + is written or refused as a plain one is" {
  before = each(
    `<p id="&`,
    `<a href="`,
    `<a href="https://shop.example`,
    `<img srcset="`,
    `<p onclick="`,
    "<!--",
    "<textarea></text",
    "<xmp>&",
    "<plaintext>",
    "<math><mtext>",
  )
  site = Site { values: [("x", each("\n", "\r\na\n\nb\n", "javascript:a", "java\nscript:a"))] }

  // The blank makes the two tags end at the same offset.
  expect run(before + `{{+x}}/a`, site) == run(before + `{{ x}}/a`, site)
}

test "one fragment serves in a paragraph and in a tooltip" {
  site = Site { values: [("x", "a\nb")], fragments: [("address", `{{+x}}`)] }
  expect filled(`<p title='{{>address}}'>{{>address}}`, site) == "<p title='a\nb'>a<br>b"
}

test "each item of a list has its own line breaks" {
  template = `{{*shops}}{{+address}}{{,}}<hr>{{/}}`
  site = Site {
    values: [("address 1", "a\nb\n"), ("address 2", "\n" + `<br>{{c}}`)],
    lists: [("shops", 2)],
  }

  expect filled(template, site) == `a<br>b<hr>&lt;br&gt;{{c}}`
  expect filled(template) == "" and run(template).asked == ["*shops: shops 1"]
}

test "no line break carries over to the next value" {
  expect with_x(`{{+x}}{{+x}}{{x}}{{+x}}`, "\na\r") == "aa\na\ra"
}

test "a placeholder with a + is refused if it's misplaced or malformed" {
  outcome = run(`<script>{{+a}}`)
  expect outcome.refusal == Refusal { problem: :misplaced_value, offset: 14 }
  expect outcome.asked.is_empty()
  for template in [`{{+}}`, `{{?+a}}`, `{{++a}}`, `{{a+}}`] {
    expect filled(template) fails Refusal { problem: :malformed_tag, offset: 3 }
  }
}

test "a dropped line break doesn't let a value join an & before it" {
  expect html.unescape(with_x(`&{{+x}}`, "\r\nlt;")) == "&lt;"
  expect with_x(`&{{+x}}`, "a\nb") == "&&#x61;<br>b"
  expect with_x(`&{{+x}}{{lt}};`, "\n") == with_x(`&{{x}}{{lt}};`, "")
}

test "a value's end may be announced by an empty piece, after its last line break" {
  var filler = Filler(), buffer = [u8(0); 16]
  expect filler.feed(`{{+x}}`, edit buffer, is_last: true).pause == :needs_value
  expect filler.feed_value("a\n", edit buffer, is_last: false)
    == Step { consumed: 2, written: 1, pause: :needs_input }
  expect filler.needs_value() and filler.feed("", edit buffer, is_last: true).pause == :needs_value
  expect filler.feed_value("", edit buffer, is_last: true)
    == Step { consumed: 0, written: 0, pause: :ended }
}
