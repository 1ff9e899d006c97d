import filler { Refusal }
import ./caller { Site, filled, run }

const tags = `{{* tags }}{{tag}}{{,}}{{comma}}{{:}}none{{/}}.`

fn with_tags(count: Int) -> Site {
  Site {
    values: [("tag 1", "hot"), ("tag 2", "vegan"), ("tag 3", "new"), ("comma", ", ")],
    lists: [("tags", count)],
  }
}

test "a separator is written between two items, and belongs to the later one" {
  expect filled(tags, with_tags(3)) == "hot, vegan, new."
  expect run(tags, with_tags(3)).asked == [
    "*tags: tags 1",
    "tag: tags 1",
    "*tags: tags 2",
    "comma: tags 2",
    "back to 11: tags 2",
    "tag: tags 2",
    "*tags: tags 3",
    "comma: tags 3",
    "back to 11: tags 3",
    "tag: tags 3",
    "*tags: tags 4",
  ]
}

test "after a no, the separator is a false branch" {
  expect filled(tags, with_tags(1)) == "hot."
  expect run(tags, with_tags(1)).asked == ["*tags: tags 1", "tag: tags 1", "*tags: tags 2"]
  expect filled(tags, with_tags(0)) == "none."
  expect run(tags, with_tags(0)).asked == ["*tags: tags 1"]
}

test "a list may write each link of a srcset" {
  template = `<img srcset="{{*sizes}}{{url}} {{w}}w{{,}}, {{/}}">`
  site = Site {
    values: [
      ("url 1", "/a,b.jpg"),
      ("w 1", "400"),
      ("url 2", "https://img.example/c.jpg"),
      ("w 2", "800"),
    ],
    lists: [("sizes", 2)],
  }

  expect filled(template, site) == `<img srcset="/a%2Cb.jpg 400w, https://img.example/c.jpg 800w">`

  attacked = run(template, Site { ..site, values: [("url 2", "javascript:x")] + site.values })
  expect attacked.refusal == Refusal { problem: :unsafe_link, offset: 30 }
  expect attacked.stopped_in == ": sizes 2"
}

test "a separator is refused unless it ends a row, even in a false branch" {
  site = Site { lists: [("a", each(0, 2))], truths: if each(true, false) { ["b"] } else { [] } }
  for (template, offset) in [
    (`{{,}}`, 5),
    (`{{*a}}{{,}}{{,}}{{/}}`, 16),
    (`{{*a}}{{:}}{{,}}{{/}}`, 16),
    (`{{*a}}{{?b}}{{,}}{{/}}{{/}}`, 17),
    (`{{*a}}{{/}}{{?b}}{{,}}{{/}}`, 22),
  ] {
    expect run(template, site).refusal == Refusal { problem: :misplaced_separator, offset }
  }
}

test "a fragment can't end the row that includes it" {
  outcome = run(`{{*a}}{{>f}}{{/}}`, Site { lists: [("a", 2)], fragments: [("f", `{{,}}`)] })
  expect outcome.refusal == Refusal { problem: :misplaced_separator, offset: 5 }
  expect outcome.stopped_in == "f: a 1"
}

test "a list in a false branch isn't asked about" {
  outcome = run(`{{?open}}{{*a}}{{x}}{{,}}{{y}}{{:}}{{z}}{{/}}{{/}}ok`, Site { lists: [("a", 2)] })
  expect outcome.output.utf8() == "ok" and outcome.asked == ["?open"] and outcome.refusal is none
}
