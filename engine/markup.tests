fn place_after(html: Str) -> landing.Place? {
  var state = State.text
  for byte in html.bytes { state = state.after(byte) }
  state.landing()?.place
}

test "text resumes after a tag, a comment or a script" {
  html = each(
    "",
    "1 < 2",
    "<<3",
    "</>",
    "<br/>",
    "<p class=a>",
    `<p a=">" b='>'>`,
    `<p a=b">`,
    `<p =">`,
    "<p a=>",
    "<title>",
    "<!doctype html>",
    "<?xml?>",
    "<!-->",
    "<!--->",
    "<!-- a --->",
    "<!-- a --!>",
    `<!-- <p a=" -->`,
    "<scripts>",
    "</script>",
    `<script>"<p a='"</SCRIPT >`,
    "<style><</style>",
    "<script><!--</script>",
    "<script><!--<script></script></script>",
    "<script><!--><script></script>",
    "<script><!--<script>--></script>",
  )
  expect place_after(html) == :text
}

test "an attribute lasts until its own quote" {
  html = each(
    `<p a="`,
    `<p a='`,
    `<p a="'>`,
    `<p a='">`,
    "<p\na\t=\r\"",
    `<p a=""b="`,
    `<p/a="`,
    `<p a=b c="`,
    `<p style a="`,
    `<p styles="`,
    `<p o="`,
    `<script nonce="`,
    `<svg><title/><a id="`,
  )
  expect place_after(html) == :attribute
}

test "only text and a harmless quoted attribute are places for a value" {
  html = each(
    "<",
    "</",
    "<p",
    "<p ",
    "<p a",
    "<p a=",
    "<p a=b",
    `<p a=b"`,
    `<p a=""`,
    `<p a/="`,
    `<p "`,
    `<p onclick="`,
    `<p ONLOAD = '`,
    `<p/style="`,
    `<iframe srcdoc="`,
    "<!doctype ",
    "<!--",
    "<!-- > ->",
    "<!--!>",
    "<style>",
    "<Script/>",
    `<script a="b">`,
    "<script></scripts>",
    "<script></style>",
    "<script><!--<script></script>",
  )
  expect place_after(html) is none
}
