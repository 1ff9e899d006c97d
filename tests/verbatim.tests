// An xmp, and all that follows a plaintext, shows each escape as it's written.

import filler { Refusal }
import html
import random
import ./caller { Site, run, with_x }
import ./draws { pick }

test "a placeholder is refused where a reader would see its escapes" {
  for (template, offset) in [
    (`<xmp>{{x}}</xmp>`, 10),
    (`<xmp>{{+x}}</xmp>`, 11),
    (`<plaintext></plaintext>{{x}}`, 28),
  ] {
    outcome = run(template)
    expect outcome.refusal == Refusal { problem: :misplaced_value, offset }
    expect outcome.asked.is_empty()
  }
}

test "a value is written after an xmp, after a plaintext that's no tag, and in a textarea" {
  page = each(`<xmp>a</xmp>{{x}}`, `<!--<plaintext>-->{{x}}`, `<textarea>{{x}}</textarea>`)
  expect with_x(page, "a&b") == page.replace(`{{x}}`, "a&amp;b")
}

test "a plaintext's own attributes take values, unless they've held an xmp's end tag" {
  expect with_x(`<plaintext title="</b>" id="{{x}}">`, "a") == `<plaintext title="</b>" id="a">`
  expect run(`<plaintext title="</xmp>" id="{{x}}">`).refusal
    == Refusal { problem: :misplaced_value, offset: 35 }
}

const names: List<Text> = ["xmp", "XMP", "plaintext", "textarea", "title", "pre", "select", "xmps"]
const tags: List<Text> = ["<N>", "<N/>", "<N href='>' id=a>", "</N>", "</N>", "<!--<N>-->"]
const uses: List<Text> = [`{{x}}`, `{{+x}}`, `<N id="{{x}}">`, `<N href="/" id="{{x}}">`]

fn draw(edit rng: random.Rng, shapes: [Text]) -> Text {
  pick(edit rng, shapes).replace("N", pick(edit rng, names))
}

// A page's text and its attributes' values, as someone else's HTML tokenizer reads them.
fn read_back(page: Str) -> Text {
  parts = html.tokens(page).map(token => match token {
    :text(text) => "{text}"
    :start(tag) => tag.attributes.map(attribute => "{attribute.1}").join(" ")
    else => ""
  })

  parts.join(" ")
}

test "after any tags, a value reads as it was supplied, or is refused if it wouldn't" (seed: u32) {
  var rng = random.new(seed), before = ""
  for _ in 0..6 {
    before.add(draw(edit rng, tags))
    template = before + draw(edit rng, uses)
    escaped = template.replace(`{{x}}`, "Sat &amp; Sun").replace(`{{+x}}`, "Sat &amp; Sun")
    outcome = run(template, Site { values: [("x", "Sat & Sun")] })
    if read_back(escaped).contains("Sat & Sun") {
      expect (outcome.output.utf8_lossy(), outcome.refusal) == (escaped, none)
    } else {
      expect (template, outcome.refusal?.problem) == (template, :misplaced_value)
    }
  }
}

test "an xmp or a plaintext counts if any browser may take it for a tag" {
  before = each("<svg>", "<svg><textarea><p>", "<noscript>", "<noscript><iframe></noscript>")
  expect with_x(before + each("<xmp>", "<plaintext>") + `{{x}}`, "") fails Refusal {
    problem: :misplaced_value,
    ..,
  }
}

test "a value is written where there's only doubt about another element's end" {
  before = each(
    "<svg><textarea><title></title></textarea></svg>",
    "<noscript><iframe><plaintext></iframe></noscript>",
    "<textarea><noscript></noscript><xmp></textarea>",
  )
  expect with_x(before + `{{x}}`, "a&b") == before + "a&amp;b"
}
