// Reads a link as the URL standard does, with none of the rules in engine/.

import html

const slashes = ascii_set("/\\")
const ends_host = ascii_set("/\\?#")

// The host that the URL standard finds. `http:` needs no slashes on an https page, and vice versa.
pub fn host_of(written: Str) -> Text {
  url = html.unescape_attribute(written).replace("\t", "").trim_start().lower_ascii()
  rest = url.trim_prefix("http:").trim_prefix("https:")
  if rest == url and rest.skip(0, slashes) < 2 { return "" }
  host = rest[rest.skip(0, slashes)..]
  host[..host.find_in(ends_host) else host.size]
}
