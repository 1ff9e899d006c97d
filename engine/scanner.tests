fn scanned(input: Str) -> (Size, Token) {
  var scanner = Scanner()
  scanner.scan(input)
}

test "each tag is read, wherever the input is cut" {
  cases: List<(Str, Tag, Str)> = [
    (`{{city}}`, :value, "city"),
    (`{{ fee.base-2_b }}`, :value, "fee.base-2_b"),
    (`{{ + hours }}`, :lines, "hours"),
    (`{{?open}}`, :when, "open"),
    (`{{ ! open }}`, :unless, "open"),
    (`{{ * dishes }}`, :list, "dishes"),
    (`{{ , }}`, :separator, ""),
    (`{{:}}`, :otherwise, ""),
    (`{{ / }}`, :end, ""),
    (`{{>menu.html}}`, :fragment, "menu.html"),
    (`{{# a } and {{ b}}`, :comment, ""),
    (`{{{}}`, :brace, ""),
  ]
  for (input, tag, name) in cases {
    for cut in 0..input.size {
      var scanner = Scanner()
      expect scanner.scan(input.bytes[..cut]) == (cut, :nothing)
      expect scanner.scan(input.bytes[cut..]) == (input.size - cut, :tag(tag))
      expect scanner.name.text() == name and scanner.is_between_tags()
    }
  }
}

test "a lone brace is text, and the byte after it is left unread" {
  expect scanned(`{a`) == (1, :tag(:brace))
}

test "a malformed tag stops at the byte that's wrong" {
  for (input, at) in [
    (`{{}}`, 2),
    (`{{?}}`, 3),
    (`{{*}}`, 3),
    (`{{a*}}`, 3),
    (`{{,a}}`, 3),
    (`{{a b}}`, 4),
    (`{{a} }`, 4),
    (`{{/a}}`, 3),
    (`{{>..}}`, 3),
    (`{{>a/b}}`, 4),
    (`{{{a}}}`, 3),
    (`{{é}}`, 2),
  ] {
    expect scanned(input) == (at, :invalid(:malformed_tag))
  }
}

test "a name has up to 64 bytes" {
  expect scanned(`{{` + "n".repeat(64) + `}}`) == (68, :tag(:value))
  expect scanned(`{{` + "n".repeat(65) + `}}`) == (66, :invalid(:name_too_long))
}

test "the input may end after a lone brace, but not inside a tag" {
  input = each(`{`, `{{`, `{{a`, `{{a}`, `{{# a}`)
  var scanner = Scanner()
  _ = scanner.scan(input)
  expect scanner.finish() == if input == `{` { :tag(:brace) } else { :invalid(:unclosed_tag) }
  expect scanner.finish() == :nothing
}
