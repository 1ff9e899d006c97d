// Fills `{{base}}{{path}}` with values of 10 MB, whole and a byte at a time.

import ./support/paces { Case, check }

fn joined(base: Str, path: Str, written_path: Str) -> Case {
  Case {
    template: `<a href="{{base}}{{path}}`,
    values: [base, path],
    page: `<a href="` + base + written_path,
  }
}

fn main() {
  name = "x".repeat(10_000_000)
  check("a base with a late slash", joined("{name}/a", "/b", "/b"))
  check("a base with an early query", joined("/a?{name}", "/b", "%2Fb"))
  check("a long path", joined("", "/{name}/b", "/{name}/b"))
}
