import filler { Filler, Refusal, Step }
import html
import ./caller { Site, filled, run, with_x }

test "text is copied, and placeholders are asked for in order" {
  site = Site { values: [("city", "Łódź"), ("fee", "")] }
  outcome = run(`Hello {{city}}! {{ fee }}{{city}}`, site)
  expect outcome.output.utf8() == "Hello Łódź! Łódź"
  expect outcome.asked == ["city", "fee", "city"]
  expect filled("") == ""
}

test "lone braces are text, comments vanish, and a tag can write a brace" {
  expect filled(`a { b } c }} {`) == `a { b } c }} {`
  expect filled(`a{{# note }}b`) == "ab"
  expect filled(`{{{}}{x}}`) == `{{x}}`
  expect with_x(`{{{}}{{x}}}`, "1") == `{1}`
}

test "a value in text is escaped" {
  expect with_x(`{{x}}`, `Fish & "Chips" <Bo's>`) == `Fish &amp; "Chips" &lt;Bo's&gt;`
}

test "a value is never read as template syntax" {
  value = each(`{{x}}`, `{{?x}}`, `{{/}}`, `{{#`, `{{`, `{`, `}}`)
  outcome = run(`{{x}}{x}}`, Site { values: [("x", value)] })
  expect outcome.output.utf8_lossy() == value + `{x}}`
  expect outcome.asked == ["x"] and outcome.refusal is none
}

test "a refusal says where it happened, and keeps what came before" {
  expect filled(`ab{{c d}}`) fails Refusal { problem: :malformed_tag, offset: 6 }
  expect filled(`ab{{c`) fails Refusal { problem: :unclosed_tag, offset: 5 }
  expect run(`ab{{c d}}e`).output.utf8() == "ab"
  expect "{Refusal { problem: :malformed_tag, offset: 6 }}" == "a tag is malformed, at byte 6"
}

test "feeding past a question, the end or a refusal only repeats it" {
  var filler = Filler(), buffer = [u8(0); 16]
  first = filler.feed(each(`{{x}}`, "", `{{}}`), edit buffer, is_last: true)
  again = filler.feed(`a{{y}}`, edit buffer, is_last: true)
  expect again == Step { consumed: 0, written: 0, pause: first.pause }
}

test "the end may be announced by an empty piece" {
  var filler = Filler(), buffer = [u8(0); 16]
  expect filler.feed(`a{`, edit buffer, is_last: false)
    == Step { consumed: 2, written: 1, pause: :needs_input }
  expect filler.feed("", edit buffer[..0], is_last: true).pause == :needs_room
  expect filler.feed("", edit buffer, is_last: true)
    == Step { consumed: 0, written: 1, pause: :ended }
  expect buffer[0] == '{'
}

test "a value doesn't join an & before it to make a character reference" {
  expect html.unescape(with_x(`Menus &{{x}}`, "notices")) == "Menus &notices"
  expect html.unescape_attribute(with_x(`<a href="?a=1&{{x}}=1`, "not_spicy")).percent_decode()
    == `<a href="?a=1&not_spicy=1`
}
