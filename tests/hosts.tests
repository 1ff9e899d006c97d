// What a value may do to a link's host.

import filler { Problem }
import html
import ./caller { Site, run }

const opening = `<a href="`

// What's written inside an href, and why it's refused, if it is.
fn link(template: Str, values: [(Text, Text)]) -> (Text, Problem?) {
  outcome = run(opening + template, Site { values })
  (outcome.output.utf8_lossy().trim_prefix(opening), outcome.refusal?.problem)
}

test "an empty host is refused before the slash of the path" {
  start = each("https://", "//")
  template = start + `{{cdn}}/{{city}}/menu.js`
  expect link(template, [("cdn", ""), ("city", "evil.example")]) == (start, :unsafe_link)
  expect run(opening + template, Site { values: [("cdn", "")] }).asked == ["cdn"]
  expect link(template, [("cdn", "cdn.example"), ("city", "lyon")])
    == ("{start}cdn.example/lyon/menu.js", none)
}

test "a value's slash can't join the template's to make a host" {
  template = `{{base}}/{{city}}`
  expect link(template, [("base", "/"), ("city", "evil.example")]) == ("/", :unsafe_link)
  base = each("", "//cdn.example")
  expect link(template, [("base", base), ("city", "lyon")]) == ("{base}/lyon", none)
}

test "a value may end in a scheme's colon if the template writes both slashes" {
  expect link(`{{x}}//shop.example/`, [("x", "https:")]) == ("https://shop.example/", none)
  path = each("/menu", `/{{x}}`, `/{`, `/{{{}}`)
  expect link(`{{x}}` + path, [("x", "https:")]) == ("https:/", :unsafe_link)
}

test "a character reference after a value can't hide the slash of the path" {
  (before, value) = each(("//", ""), ("", "/"), ("", "http:"), ("", "https://"))
  expect link(before + `{{x}}` + each("&#47;", "&sol;"), [("x", value)])
    == ("{before}{value}&", :unsafe_link)
}

const slashes = ascii_set("/\\")
const ends_host = ascii_set("/\\?#")

// The host that the URL standard finds. `http:` needs no slashes on an https page, and vice versa.
fn host_of(written: Str) -> Text {
  url = html.unescape_attribute(written).replace("\t", "").trim_start().lower_ascii()
  rest = url.trim_prefix("http:").trim_prefix("https:")
  if rest == url and rest.skip(0, slashes) < 2 { return "" }
  host = rest[rest.skip(0, slashes)..]
  host[..host.find_in(ends_host) else host.size]
}

// Each run of up to `size` of the scraps.
fn runs_of(scraps: [Text], size: Size) -> List<Text> {
  var runs: List<Text> = [""]
  for _ in 0..size {
    runs = [""] + runs.flat_map(start => scraps.map(scrap => start + scrap))
  }

  runs
}

test "a path after a value is refused just if it would become the host" {
  path = each(`/{{city}}`, "\t\\lyon", `/{{empty}}lyon`, `/{lyon`)
  for before in ["", " ", "/", "\\\t/", "///", "HTTP:", "https:/", "https://", "//a."] {
    for value in runs_of(["https:", "/", "a", "?"], 3) {
      if value.contains("ahttps:") { continue }  // That's an unsafe scheme.
      start = before + if before.is_blank() { value } else { value.percent_encode() }
      plain = start + path.replace(`{{city}}`, "lyon").replace(`{{empty}}`, "")
      (written, problem) =
        link(before + `{{x}}` + path, [("x", value), ("city", "lyon"), ("empty", "")])
      expect host_of(written) == host_of(start)
      if host_of(plain) == host_of(start) {
        expect (written, problem) == (plain, none)
      } else {
        expect (plain, problem) == (plain, :unsafe_link)
      }
    }
  }
}
