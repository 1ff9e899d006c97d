// Tries every ASCII byte at each point where one decides how a browser reads a tag or a link. The
// answers come from someone else's HTML tokenizer and from the URL standard, and not from the rules
// in engine/.

import html
import ./caller { run_once }

type Landing = text | attribute | link | elsewhere

// A browser or a framework runs an attribute whose name begins with one of these.
const code_prefixes: List<Text> = ["on", "@", ":", "v-", "x-", "hx-on", "data-hx-on"]

// The filler shows where it thinks a value is by how it escapes it.
fn landing_by_filler(before: Str) -> Landing {
  outcome = run_once(before + `{{x}}`, `" `)
  if outcome.refusal?.problem == :misplaced_value { return :elsewhere }
  match outcome.output[before.size..].utf8_lossy() {
    `" ` => :text
    "&quot; " => :attribute
    "%22%20" => :link
    else => panic("there's no such escape")
  }
}

fn landing_by_tokenizer(before: Str) -> Landing {
  // An end tag's attributes are read like a start tag's, but the tokenizer doesn't report them.
  page = before.replace("</p ", "<p ")
  var is_code = false
  for token in html.tokens(page + `zz zz"'>`) {
    if token is :text(text) and text.contains("zz zz") and not is_code { return :text }
    is_code = token is :start(tag) and tag.name is "script" | "style"

    :start(tag) = token else continue
    (name, _) = tag.attributes.first_where(each => each.1.contains("zz zz")) else continue
    is_run = code_prefixes.any(prefix => name.starts_with(prefix))
    if is_run or name is "style" | "srcdoc" { return :elsewhere }
    return if name is "href" | "src" { :link } else { :attribute }
  }

  :elsewhere
}

test "whatever byte stands at the *, a value lands where the tokenizer says" {
  pattern = each(
    "*p ",
    "<*",
    "</*",
    "<!*>",
    "<*p>",
    `<*p id="`,
    `<p*id="`,
    `<p *href="`,
    `<p href*="`,
    `<p href *="`,
    `<p href*"`,
    `<p href=*"`,
    "<p href=*",
    `<p id*href="`,
    `<p id *href="`,
    `<p id=a*href="`,
    `<p id=*href="`,
    `<p id=""*href="`,
    `<p id="*`,
    "<p id='*",
    `<p onclick*="`,
    `<p *onclick="`,
    `<p o*="`,
    `<p style*="`,
    "<p*",
    "<p id*",
    "<p id *",
    "<p id=*",
    "<p id=a*",
    `<svg/*href="`,
    `<svg id=a*href="`,
    `<math href*="`,
    "<foreignObject id /*",
    "<script*>",
    "<style*>",
    "<script></script*>",
    "<style></style*>",
    "<script><*/script>",
    "<script><!--<script*</script>",
    "<script><!-*<script></script>",
    "<script><!--<script>--*</script>",
    "<!*->",
    "<!-* >",
    "<!--*",
    "<!--*>",
    "<!---*",
    "<!---*>",
    "<!-- -*>",
    "<!-- --*",
    "<!-- --*>",
    "<!-- --!*",
    "<!-- --!*->",
  )
  for byte in 0..128 {
    if byte == '{' { continue }  // It would be the start of the placeholder.
    before = pattern.replace("*", "{Char(u8(byte))}")
    expect (before, landing_by_filler(before)) == (before, landing_by_tokenizer(before))
  }
}

test "on any element, whatever byte is in an attribute's name, no value lands where it's run" {
  element = each("p", "script", "style", "set", "svg", "math", "foreignObject", "title")
  prefix = each(code_prefixes)
  for name in [prefix, prefix.upper_ascii() + "click.once"] {
    for at in 0..=prefix.size {
      for byte in 1..128 {
        if byte is '{' | '>' { continue }  // One begins a placeholder, and one ends the tag.
        before = "<{element} {name[..at]}{Char(u8(byte))}{name[at..]}=\""
        expect (before, landing_by_filler(before)) == (before, landing_by_tokenizer(before))
      }
    }
  }
}

// The URL standard strips leading controls and spaces, and removes tabs and line breaks. A scheme
// is then a letter, and any letters, digits, `+`, `-` and `.`, before a colon.
fn scheme_of(url: Str) -> Text? {
  start = try url.bytes.find_where(byte => byte > ' ')
  cleaned = url.bytes[start..].filter(byte => byte is not '\t' | '\n' | '\r')
  scheme = cleaned[..try cleaned.find(':')]
  is_scheme = (try scheme.first()).is_letter()
    and scheme.all(byte => byte.is_letter() or byte.is_digit() or byte is '+' | '-' | '.')
  if is_scheme { scheme.utf8_lossy().lower_ascii() } else { none }
}

// HTML rewrites a NUL, and the others end the attribute, or begin a reference or a placeholder.
fn is_plain_in_link(byte: Int) -> Bool { u8(byte) is not 0 | '"' | '&' | '{' }

test "whatever byte stands at the *, a link is refused just if a value gave it an unsafe scheme" {
  (pattern, value) = each(
    (`*{{x}}:`, "javascript"),
    (`{{x}}*javascript:`, ""),
    (`{{x}}*script:`, "java"),
    (`java*{{x}}:`, "script"),
    (`{{x}}*:`, "javascript"),
    (`{{x}}*app:`, "web"),
    (`{{x}}*:`, "http"),
    (`*{{x}}:`, "tel"),
  )
  for byte in 0..128 {
    if not is_plain_in_link(byte) { continue }
    link = pattern.replace("*", "{Char(u8(byte))}")
    is_trusted = scheme_of(link) is not none  // The template wrote all of the scheme.
    is_unsafe = not is_trusted
      and scheme_of(link.replace(`{{x}}`, value)) is some(scheme)
      and scheme is not "http" | "https" | "mailto" | "tel"
    problem = run_once(`<a href="` + link, value).refusal?.problem
    expect (link, problem) == (link, if is_unsafe { :unsafe_link } else { none })
  }
}

test "whatever byte stands at the *, a placeholder is refused just if it's in a script link" {
  pattern = each("*javascript:", "java*script:", "javascript*:", "*data:", "dat*:", "vbscript*")
  for byte in 0..128 {
    if not is_plain_in_link(byte) { continue }
    link = pattern.replace("*", "{Char(u8(byte))}")
    is_script = scheme_of(link) is some("javascript" | "vbscript" | "data")
    problem = run_once(`<a href="` + link + `{{x}}`, "1").refusal?.problem
    expect (link, problem) == (link, if is_script { :misplaced_value } else { none })
  }
}

test "whatever byte of a value stands at the *, what's written has a safe scheme or none" {
  pattern = each("*javascript:a", "java*script:a", "javascript*a", "web*app:a", "http*:a")
  for byte in 0..128 {
    outcome = run_once(`<a href="{{x}}`, pattern.replace("*", "{Char(u8(byte))}"))
    [:start(tag)] = html.tokens(outcome.output.utf8_lossy() + `">`) else panic("the shape changed")
    expect scheme_of(try tag.get("href")) is none | some("http" | "https")
  }
}
