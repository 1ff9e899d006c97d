import filler { Filler, Refusal }
import ./caller { Site, filled, run, with_x }

test "a value in a quoted attribute has its quotes and its markup escaped" {
  value = `"Bo's" <&>`
  escaped = "&quot;Bo&#39;s&quot; &lt;&amp;&gt;"
  expect with_x(`<p title="{{x}}">`, value) == "<p title=\"{escaped}\">"
  expect with_x(`<p title='{{x}}'>`, value) == "<p title='{escaped}'>"
  expect with_x(`<p id="{{x}}">{{x}}`, `"`) == `<p id="&quot;">"`
}

test "a placeholder where no escape is safe is refused before its value is asked for" {
  before = each(
    "<",
    "<p ",
    "<p id=",
    `<p id={{{}}"`,
    `<p onclick="`,
    `<p style="`,
    "<script>",
    "<style>",
    "<!-- ",
  )
  outcome = run(before + `{{x}}`)
  expect outcome.refusal == Refusal { problem: :misplaced_value, offset: before.size + 5 }
  expect outcome.asked.is_empty()
}

test "a value's place depends on what was written, and not on the template's layout" {
  site = Site { values: [("x", `"`)], fragments: [("open", `<p id="`), ("show", `{{x}}`)] }
  expect filled(`{{>open}}{{>show}}">{{>show}}`, site) == `<p id="&quot;">"`
  expect filled(`{{?no}}<script>{{/}}{{# <script> }}{{x}}`, site) == `"`
  expect filled(`<p{{!no}} hidden{{/}} id="{{x}}">`, site) == `<p hidden id="&quot;">`
  expect filled(`<scr{{?no}}x{{/}}ipt>{{x}}`, site) fails Refusal { problem: :misplaced_value, .. }
}

test "markup and tags are noticed after prose of any length" {
  prose = "z".repeat(each(0..100))
  expect with_x(prose + `<p id="{{x}}">` + prose + `{{x}}`, `"`)
    == prose + `<p id="&quot;">` + prose + `"`
}

test "no byte of a value, UTF-8 or not, can end its place" {
  (before, breaks_out) = each(
    ("", "<>"),
    (`<p id="`, `<>"'`),
    (`<a href="`, "<>\"' \t\n\r\\"),
    (`<a href="/`, `<>"' /?#&=:@\`),
  )
  for byte in 0..256 {
    var filler = Filler(), buffer = [u8(0); 16]
    expect filler.feed(before + `{{x}}`, edit buffer, is_last: true).pause == :needs_value
    step = filler.feed_value([u8(byte)], edit buffer, is_last: true)
    expect step.pause == :ended and step.written > 0
    expect not buffer[..step.written].any(written => breaks_out.bytes.has(written))
  }
}

test "a placeholder is refused in an attribute that a framework would run" {
  outcome = run(`<b @click="{{x}}">`)
  expect outcome.refusal == Refusal { problem: :misplaced_value, offset: 16 }
  expect outcome.asked.is_empty()
  for name in [":title", "v-html", "X-Data", "hx-on:click", "data-hx-on-click"] {
    expect with_x("<b {name}" + `="{{x}}">`, "") fails Refusal { problem: :misplaced_value, .. }
  }
}

test "a value may follow a framework's attribute, or be in one with a similar name" {
  name = each("data-dish", "hx-confirm", "value", "xml:lang")
  expect with_x("<b {name}" + `="{{x}}">`, "it's") == "<b {name}" + `="it&#39;s">`
  expect with_x(`<b @click="add()" title="{{x}}">{{x}}`, "it's")
    == `<b @click="add()" title="it&#39;s">it's`
}

test "an unknown framework's attribute is taken for plain text" {
  expect with_x(`<b ng-click="{{x}}">`, "it's") == `<b ng-click="it&#39;s">`
}

test "a value can't reach a link through an SVG animation" {
  tag = "<svg><a><{each("set", "Animate")} attributeName=href {each("to", "from", "by", "values")}"
  expect with_x(tag + `="{{x}}">`, "javascript:a") fails Refusal { problem: :misplaced_value, .. }
}

test "an animation's harmless attributes take values, and so does another element's `to`" {
  before = each(`<animate dur="`, `<set total="`, `<set to="1"><p id="`, `<router-link to="`)
  expect with_x(before + `{{x}}`, "1 s") == before + "1 s"
}
