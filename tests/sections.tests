import filler { Filler, Refusal }
import ./caller { Site, filled, run }

const site = Site { values: [("x", "1")], truths: ["yes"] }

test "a section chooses one of its branches" {
  expect filled(`{{?yes}}a{{/}}{{?no}}b{{/}}{{!yes}}c{{/}}{{!no}}d{{/}}`, site) == "ad"
  expect filled(`{{?yes}}a{{:}}b{{/}}{{?no}}c{{:}}d{{/}}{{!yes}}e{{:}}f{{/}}`, site) == "adf"
  expect filled(`{{?no}}a{{:}}b{{?yes}}c{{?no}}d{{/}}e{{:}}f{{/}}g{{/}}h`, site) == "bcegh"
}

test "nothing in a false branch is asked for or written" {
  branch = `a { {{x}} {{{}} {{?yes}}b{{:}}c{{/}} {{!yes}}d{{:}}{{x}}{{/}} e`
  first = run(`{{?no}}` + branch + `{{/}}`, site)
  second = run(`{{?yes}}{{:}}` + branch + `{{/}}`, site)
  expect first.output.is_empty() and first.asked == ["?no"] and first.refusal is none
  expect second.output.is_empty() and second.asked == ["?yes"] and second.refusal is none
}

test "sections have to balance, even in a false branch" {
  expect filled(`a{{/}}`, site) fails Refusal { problem: :no_open_section, offset: 6 }
  expect filled(`{{:}}`, site) fails Refusal { problem: :no_open_section, offset: 5 }
  expect filled(`{{?yes}}a`, site) fails Refusal { problem: :unclosed_section, offset: 9 }
  expect filled(`{{?no}}{`, site) fails Refusal { problem: :unclosed_section, offset: 8 }
  expect filled(`{{?no}}{{?a}}{{:}}{{:}}`, site) fails Refusal { problem: :second_else, offset: 23 }
  expect filled(`{{?no}}{{}}{{/}}`, site) fails Refusal { problem: :malformed_tag, offset: 9 }
}

test "sections nest 64 deep" {
  open = each(`{{?yes}}`, `{{?no}}`)
  expect filled(open.repeat(64) + `{{/}}`.repeat(64) + "a", site) == "a"
  expect filled(open.repeat(65), site) fails Refusal { problem: :sections_too_deep, .. }
}

test "a condition is asked again until it's answered" {
  var filler = Filler(), buffer = [u8(0); 8]
  expect filler.feed(`{{?a}}`, edit buffer, is_last: false).pause == :needs_condition
  step = filler.feed(`b{{/}}`, edit buffer, is_last: true)
  expect step.pause == :needs_condition and step.consumed == 0 and step.written == 0
}
