// Fills `{{+name}}` with values of 10 MB, whole and a byte at a time.

import ./support/paces { Case, check }

fn lines(value: Str, page: Str) -> Case { Case { template: `{{+a}}`, values: [value], page } }

fn main() {
  line = "x".repeat(10_000_000)
  run = "\r\n\n\r".repeat(2_500_000)
  check("one long line", lines(line, line))
  check(
    "many lines",
    lines("a&b\r\n".repeat(2_000_000) + "c", "a&amp;b<br>".repeat(2_000_000) + "c"),
  )
  check("a long run of line breaks", lines("a{run}b", "a" + "<br>".repeat(7_500_000) + "b"))
  check("long runs around a value", lines("{run}a{run}", "a"))
}
