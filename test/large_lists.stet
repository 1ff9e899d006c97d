// Fills the longest list and the longest row that we promise to, whole and a byte at a time.

import ./support/paces { Case, check }

fn rows(row: Str, item_count: Int) -> Case {
  Case { template: `{{*a}}` + row + `{{/}}`, item_count, page: row.repeat(item_count) }
}

fn main() {
  check("a million items", rows("x", 1_000_000))
  check("a row of 10 MB", rows("<p>dish</p>\n0123".repeat(625_000), 3))
}
