import filler { Filler, OpenList, Refusal, Step }
import ./caller { Site, filled, run }

const menu = `<ul>{{*dishes}}<li>{{name}}</li>{{:}}<li>Coming soon</li>{{/}}</ul>`

fn with_items(count: Int) -> Site { Site { values: [("x", "1")], lists: [("a", count)] } }

test "a row is written once for each item" {
  site = Site { values: [("name 1", "Fish & Chips"), ("name 2", `{{/}}`)], lists: [("dishes", 2)] }
  expect filled(menu, site) == `<ul><li>Fish &amp; Chips</li><li>{{/}}</li></ul>`
  expect run(menu, site).asked == [
    "*dishes: dishes 1",
    "name: dishes 1",
    "*dishes: dishes 2",
    "back to 15: dishes 2",
    "name: dishes 2",
    "*dishes: dishes 3",
  ]
}

test "a list with no items writes its empty branch, after one question" {
  expect filled(menu) == `<ul><li>Coming soon</li></ul>`
  expect run(menu).asked == ["*dishes: dishes 1"]
}

test "the lists say which item a name means, even in a fragment" {
  template = `{{*courses}}<h2>{{title}}</h2>{{>rows}}{{/}}`
  site = Site {
    values: [
      ("title 1", "Soups"),
      ("name 1 1", "Leek"),
      ("name 1 2", "Pea"),
      ("title 2", "Pies"),
      ("sorry", "Sold out"),
      ("title 3", "Cakes"),
      ("name 3 1", "Plum"),
    ],
    fragments: [("rows", `{{*dishes}}<p>{{name}}</p>{{:}}{{sorry}}{{/}}`)],
    lists: [("courses", 3), ("dishes 1", 2), ("dishes 3", 1)],
  }

  expect filled(template, site)
    == "<h2>Soups</h2><p>Leek</p><p>Pea</p><h2>Pies</h2>Sold out<h2>Cakes</h2><p>Plum</p>"
  expect run(template, site).asked.filter(question => question[0] != '*') == [
    "title: courses 1",
    ">rows: courses 1",
    "name: courses 1, dishes 1",
    "back to 11: courses 1, dishes 2",
    "name: courses 1, dishes 2",
    "back to 12: courses 2",
    "title: courses 2",
    ">rows: courses 2",
    "sorry: courses 2",
    "back to 12: courses 3",
    "title: courses 3",
    ">rows: courses 3",
    "name: courses 3, dishes 1",
  ]
}

test "lists with the same name count separately" {
  site = Site { lists: [("a 1", 0), ("a 2", 1), ("a", 2)] }
  expect run(`{{*a}}{{*a}}{{x}}{{/}}{{/}}`, site).asked.filter(question => question[0] == 'x')
    == ["x: a 2, a 1"]
}

test "a value is escaped or refused by the rows that were written before it" {
  link = `<a href="{{*parts}}/{{p}}{{/}}">`
  site = Site { values: [("p 1", "menu"), ("p 2", "fish pie")], lists: [("parts", 2)] }
  expect filled(link, site) == `<a href="/menu/fish%20pie">`

  hijacked = run(link, Site { ..site, values: [("p 1", ""), ("p 2", "evil.example")] })
  expect hijacked.refusal == Refusal { problem: :unsafe_link, offset: 19 }
  expect hijacked.output.utf8() == `<a href="/` and hijacked.stopped_in == ": parts 2"

  scripted = run(`{{*a}}{{x}}<script>{{/}}`, with_items(2))
  expect scripted.refusal == Refusal { problem: :misplaced_value, offset: 11 }
  expect scripted.output.utf8() == "1<script>"
}

test "a list is a section, which has to be well formed and end where it began" {
  site = Site { ..with_items(each(0, 2)), fragments: [("open", `{{*a}}`), ("close", `{{/}}`)] }
  expect filled(`{{*a}}x`, site) fails Refusal { problem: :unclosed_section, offset: 7 }
  expect filled(`{{*a}}{{:}}{{:}}{{/}}`, site) fails Refusal { problem: :second_else, offset: 16 }
  expect filled(`{{*a}}x{{/}}{{}}`, site) fails Refusal { problem: :malformed_tag, offset: 14 }
  expect filled(`{{?no}}{{*a}}{{/}}`, site) fails Refusal { problem: :unclosed_section, offset: 18 }
  expect filled(`{{>open}}{{/}}`, site) fails Refusal { problem: :unclosed_section, offset: 6 }
  expect filled(`{{*a}}{{>close}}{{:}}{{>close}}`, site) fails Refusal {
    problem: :no_open_section,
    offset: 5,
  }
}

test "a fault in a list's empty branch is refused once all the rows are written" {
  outcome = run(`{{*a}}x{{:}}y`, with_items(2))
  expect outcome.output.utf8() == "xx"
  expect "{try outcome.refusal}" == "a section is never closed, at byte 13"
}

test "a fragment that includes itself through a list is refused" {
  fragments: List<(Text, Text)> = [("f", `{{*a}}{{>f}}{{/}}`)]
  outcome = run(`{{>f}}`, Site { ..with_items(1), fragments })
  expect outcome.refusal == Refusal { problem: :includes_itself, offset: 12 }
  expect outcome.stopped_in == "f: a 1"
  expect filled(`{{>f}}`, Site { fragments }) == ""
}

test "lists count toward the 64 sections" {
  site = with_items(1)
  expect filled(`{{*a}}`.repeat(64) + "x" + `{{/}}`.repeat(64), site) == "x"
  expect filled(`{{*a}}`.repeat(65) + "x" + `{{/}}`.repeat(65), site) fails Refusal {
    problem: :sections_too_deep,
    offset: 390,
  }

  expect filled(`{{?no}}`.repeat(64) + `{{*a}}`, site) fails Refusal {
    problem: :sections_too_deep,
    offset: 454,
  }
}

test "the first question says where the row begins, and is asked again until it's answered" {
  var filler = Filler(), buffer = [u8(0); 8]
  expect filler.feed(`ab{{* a }}`, edit buffer, is_last: false).pause == :needs_item
  expect filler.feed(`x{{/}}`, edit buffer, is_last: true)
    == Step { consumed: 0, written: 0, pause: :needs_item }
  expect filler.lists().list() == [OpenList { name: "a", item: 1, row_offset: 10 }]
}

test "a list is left out as soon as it has no more items" {
  var filler = Filler(), buffer = [u8(0); 8]
  expect filler.feed(`{{*a}}`, edit buffer, is_last: false).pause == :needs_item
  filler.answer_item(false)
  expect filler.feed("x", edit buffer, is_last: false).pause == :needs_input
  expect filler.lists().count() == 0
}

test "each call returns on an endless list with an empty row, even after the last piece" {
  var filler = Filler(), buffer = [u8(0); 0]
  expect filler.feed(`{{*a}}`, edit buffer, is_last: false).pause == :needs_item
  filler.answer_item(true)
  for _ in 0..1000 {
    expect filler.feed(`{{/}}`, edit buffer, is_last: true).pause == :needs_item
    filler.answer_item(true)
    expect filler.feed("", edit buffer, is_last: true).pause == :needs_rewind(offset: 6)
  }
}
