// Compares the filler with a plain version of the rules for a host and for a base. That one has no
// table, and reads the whole link again at each placeholder.

import filler { Problem }
import random
import ./caller { Site, run }
import ./draws { jumble, pick }

type Part = text(Text) | value(Text)

// Each is what comes before a link, and whether the link is one of a srcset's.
const openings: List<(Text, Bool)> = [
  (`<a href="`, false),
  ("<script src=' ", false),
  (`<a ping="//a.example `, false),
  (`<img srcset="`, true),
  ("<link imagesrcset='//a.example 2x,", true),
]

const host_starts: List<Text> = ["//", "http://", "HTTPS://"]
const other_starts: List<Text> = ["/a", "a/", "mailto://", "https:a", "?//"]
const scraps: List<Text> = ["a", "8", "é", "@", ",", ".", "-", ":", "/", "\\", "?", "#", "&amp;"]
const ends_host = ascii_set("/\\?#")

// Returns none past the host, and in any other kind of link.
fn open_host(link: Str) -> Str? {
  start = try host_starts.first_where(start => link.starts_with(start))
  rest = link[start.size..]
  if rest.find_in(ends_host) is none { rest } else { none }
}

fn ends_in_path(base: Str) -> Bool {
  start = host_starts.first_where(start => base.starts_with(start))?.size else 0
  base[start..].contains("/")
    and not (base.ends_with("/") or base.contains("?") or base.contains("#"))
}

fn is_path_after(first: Part, value: Str) -> Bool {
  :value(base) = first else return false
  value.get(0) is some('/' | '?' | '#') and (base.is_empty() or ends_in_path(base))
}

fn with_punctuation(value: Str, is_image: Bool) -> Text {
  escaped = value.replace("&", "&amp;").replace("\\", "%5C").replace("é", "%C3%A9")
  if is_image { escaped.replace(",", "%2C") } else { escaped }
}

fn expand(parts: [Part], is_image: Bool) -> (Text, Problem?) {
  var link = "", follows_host_value = false
  for at, part in parts {
    host = open_host(link)
    match part {
      :text(text) => {
        if (host == "" or link == "/") and text[0] is '/' | '\\' { return (link, :unsafe_link) }
        link.add(text)
        follows_host_value = false
      }
      :value(_) if follows_host_value => return (link, :misplaced_value)
      :value(value) if at == 0 => link.add(with_punctuation(value, is_image))
      :value(value) if at == 1 and is_path_after(parts[0], value) => {
        if link.is_empty() and value.starts_with("//") { return ("/", :unsafe_link) }
        link.add(with_punctuation(value, is_image))
      }
      :value(value) if host is some(name) and is_whole(name) => {
        if value.size > 0 and value[0] is not '/' | '?' | '#' { return (link, :unsafe_link) }
        link.add(with_punctuation(value, is_image))
      }
      :value(value) => {
        follows_host_value = host is not none
        link.add(value.percent_encode())
      }
    }
  }

  (link, none)
}

fn is_whole(host: Str) -> Bool { host.size > 0 and host[host.size - 1] is not '.' | '-' | ':' }

fn draw_text(edit rng: random.Rng, least: Size) -> Text {
  jumble(edit rng, scraps, least + rng.below(3))
}

fn draw_parts(edit rng: random.Rng) -> List<Part> {
  starts = if rng.below(4) == 0 { other_starts } else { host_starts }
  var start = pick(edit rng, starts)
  if rng.below(3) > 0 { start.add("a" + draw_text(edit rng, 0)) }

  var parts: List<Part> = [if rng.below(2) == 0 { :text(start) } else { :value(start) }]
  for _ in 0..4 {
    parts.push(
      if parts.last() is some(:value(_)) and rng.below(2) == 0 {
        :text(draw_text(edit rng, 1))
      } else {
        :value(draw_text(edit rng, 0))
      }
    )
  }

  parts
}

fn compare(parts: [Part], opening: Str, is_image: Bool) {
  var template = copy opening, site = Site {}
  for at, part in parts {
    match part {
      :text(text) => template.add(text)
      :value(value) => {
        template.add(`{{` + "{at}" + `}}`)
        site.values.push(("{at}", value))
      }
    }
  }

  (link, problem) = expand(parts, is_image)
  outcome = run(template, site)
  expect (outcome.output.utf8_lossy(), outcome.refusal?.problem) == (opening + link, problem)
}

test "in and after a host, the filler writes and refuses what the plain version does" (seed: u32) {
  var rng = random.new(seed)
  for (opening, is_image) in openings { compare(draw_parts(edit rng), opening, is_image) }
}

const bases: List<Text> = ["", "/", "/a", "/&", "8", "8/a", "tel:a", "//a", "HTTPS://a.example/app"]
const path_starts: List<Text> = ["", "/", "/", "//", "?", "#"]

test "after a base, the filler writes and refuses what the plain version does" (seed: u32) {
  var rng = random.new(seed)
  for (opening, is_image) in openings {
    var base = pick(edit rng, bases)
    if base.size > 1 or base == "8" { base.add(draw_text(edit rng, 0)) }
    path = pick(edit rng, path_starts) + draw_text(edit rng, 0)
    third = pick(edit rng, path_starts) + draw_text(edit rng, 0)
    compare([:value(base), :value(path), :value(third), :text("/menu")], opening, is_image)
  }
}
