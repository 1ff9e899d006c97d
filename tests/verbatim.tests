// An xmp, and all that follows a plaintext, shows each escape as it's written.

import filler { Refusal }
import ./caller { run, with_x }

test "a placeholder is refused where a reader would see its escapes" {
  for (template, offset) in [
    (`<xmp>{{x}}</xmp>`, 10),
    (`<xmp>{{+x}}</xmp>`, 11),
    (`<plaintext></plaintext>{{x}}`, 28),
  ] {
    outcome = run(template)
    expect outcome.refusal == Refusal { problem: :misplaced_value, offset }
    expect outcome.asked.is_empty()
  }
}

test "a value is written after an xmp, after a plaintext that's no tag, and in a textarea" {
  page = each(`<xmp>a</xmp>{{x}}`, `<!--<plaintext>-->{{x}}`, `<textarea>{{x}}</textarea>`)
  expect with_x(page, "a&b") == page.replace(`{{x}}`, "a&amp;b")
}
