import filler { Filler, Refusal }
import ./caller { Site, filled, run }

fn site_with(take fragments: List<(Text, Text)>) -> Site {
  Site { values: [("x", `{{>a}}`)], truths: ["yes"], fragments }
}

test "fragments are spliced in, and may be used again once they've ended" {
  outcome =
    run(`1{{>a}}2{{>ab}}3`, site_with([("a", `({{>ab}}{{>ab}})`), ("ab", `{{?yes}}b{{/}}`)]))
  expect outcome.output.utf8() == "1(bb)2b3"
  expect outcome.asked == [">a", ">ab", "?yes", ">ab", "?yes", ">ab", "?yes"]
}

test "neither a false branch nor a value can include a fragment" {
  expect run(`{{?no}}{{>a}}{{/}}{{x}}`, site_with([])).asked == ["?no", "x"]
}

test "a fragment that includes itself is refused before it's asked for again" {
  direct = run(`{{>a}}`, site_with([("a", `1{{> a }}2`)]))
  expect direct.refusal == Refusal { problem: :includes_itself, offset: 9 }
  expect direct.asked == [">a"] and direct.output.utf8() == "1"

  ring = run(`{{>a}}`, site_with([("a", `{{>b}}`), ("b", `{{>c}}`), ("c", `{{?yes}}{{>b}}{{/}}`)]))
  expect ring.refusal?.problem == :includes_itself
  expect ring.asked == [">a", ">b", ">c", "?yes"]
}

test "a template that includes itself is refused inside its copy" {
  page = `a{{>page}}`
  outcome = run(page, site_with([("page", page)]))
  expect outcome.output.utf8() == "aa" and outcome.stopped_in == "page"
  expect "{try outcome.refusal}" == "a fragment includes itself, at byte 10"
}

test "fragments whose names differ in case are different" {
  expect filled(`{{>Page}}`, site_with([("Page", `a{{>page}}`), ("page", "b")])) == "ab"
}

test "a fragment may name itself in a false branch" {
  expect filled(`{{>a}}`, site_with([("a", `1{{?no}}{{>a}}{{/}}`)])) == "1"
}

test "fragments nest 32 deep" {
  var chain: List<(Text, Text)> = List.filled_by(32, n => ("{n}", `{{>` + "{n + 1}" + `}}`))
  chain.push(("32", "end"))
  expect filled(`{{>1}}`, site_with(chain)) == "end"
  expect filled(`{{>0}}`, site_with(chain)) fails Refusal { problem: :fragments_too_deep, .. }
}

test "a section or a tag can't cross a fragment's edge" {
  template = `{{?yes}}{{>a}}{{/}}`
  expect filled(template, site_with([("a", each(`{{/}}`, `{{:}}`))])) fails Refusal {
    problem: :no_open_section,
    offset: 5,
  }

  expect filled(template, site_with([("a", `{{?yes}}`)])) fails Refusal {
    problem: :unclosed_section,
    offset: 8,
  }

  expect filled(`{{>a}}x}}`, site_with([("a", `{{`)])) fails Refusal {
    problem: :unclosed_tag,
    offset: 2,
  }

  expect filled(`{{>a}}{x}}`, site_with([("a", `{`)])) == `{{x}}`
}

test "an offset doesn't count the fragments before it" {
  expect filled(`{{>a}}{{}}`, site_with([("a", "some text")])) fails Refusal {
    problem: :malformed_tag,
    offset: 8,
  }
}

test "an offset in a fragment doesn't count the fragments before it" {
  site = site_with([("a", `{{>b}}{{}}`), ("b", "some text")])
  expect filled(`menu {{>a}}`, site) fails Refusal { problem: :malformed_tag, offset: 8 }
}

test "the filler says which fragment it's reading, even after a refusal" {
  var filler = Filler(), buffer = [u8(0); 8]
  expect filler.fragment_depth() == 0 and filler.fragment_name() is none
  expect filler.feed(`{{>a}}`, edit buffer, is_last: true).pause == :needs_fragment
  expect filler.feed(`{{b c}}`, edit buffer, is_last: true).pause is :refused(_)
  expect filler.fragment_depth() == 1 and filler.fragment_name() == "a"
}
