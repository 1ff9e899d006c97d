// Times the filler on several shapes of template.

import filler { Filler }

const megabyte = 1_000_000
const template_size = 64 * megabyte
const rounds = 5

const prose =
  "<p>" + "Our couriers bring dinner to your door, whatever the weather. ".repeat(8) + "</p>\n"

const markup =
  `<li class="dish"><a href="/menu/noodles" title="Noodles">Noodles</a> <b>4.90</b></li>`

const menu = `<li class="dish"><a href="/menu/{{dish}}" title="{{dish}}">{{dish}}</a>`
  + `{{?has_fee}} <b>{{delivery_fee}}</b>{{:}} is delivered free{{/}}</li>`

const dish = "Fish & Chips"
const item_count = template_size / menu.size

// Returns how many bytes were written.
fn fill(edit filler: Filler, template: [u8], value: [u8], edit buffer: [u8]) -> Int {
  var rest = template, total = 0
  loop {
    step = filler.feed(rest, edit buffer, is_last: true)
    rest = rest[step.consumed..]
    total += step.written
    match step.pause {
      :needs_input | :needs_room => {}
      :needs_value => total += fill_value(edit filler, value, edit buffer)
      :needs_condition => filler.answer(true)
      :needs_item => filler.answer_item(filler.lists().all(list => list.item <= item_count))
      :needs_rewind(offset) => rest = template[offset..]
      // allow(may-not-terminate): the filler limits how deep fragments nest.
      :needs_fragment => total += fill(edit filler, "<hr>", value, edit buffer)
      :ended => return total
      :refused(refusal) => fail refusal
    }
  }
}

fn fill_value(edit filler: Filler, value: [u8], edit buffer: [u8]) -> Int {
  var rest = value, total = 0
  while filler.needs_value() {
    step = filler.feed_value(rest, edit buffer, is_last: true)
    rest = rest[step.consumed..]
    total += step.written
  }

  total
}

// The rate is of the template or the output, whichever is larger.
fn report(title: Str, template: [u8], value: [u8] = dish, buffer_size: Size = 16_384) {
  var buffer = List.filled(buffer_size, u8(0)), best = 1h, written = 0
  for _ in 0..rounds {
    var filler = Filler()
    start = Clock.monotonic()
    written = fill(edit filler, template, value, edit buffer)
    best = min(best, Clock.monotonic() - start)
  }

  rate = F64(max(template.size, written)) / F64(megabyte) / best.float_seconds()
  Console.print("{title.pad_end(24)}{rate.to_fixed(0).pad_start(6)} MB/s, wrote {written} bytes")
}

fn repeated(part: Str) -> Text { part.repeat(template_size / part.size) }

fn main() {
  report("prose", repeated(prose))
  report("dense markup", repeated(markup))
  report("markup in a noscript", "<noscript>" + repeated(markup))
  report("style sheet", "<style>" + repeated(`.dish { margin: 0 auto; color: #333 } `))
  report("menu rows", repeated(menu))
  report("menu rows, 1-byte buffer", repeated(menu), buffer_size: 1)
  report("menu rows from a list", `{{*dishes}}` + menu + `{{/}}`)
  report("whole links", repeated(`<a href="{{url}}">Menu</a>`), value: "/menu/lyon/fish-and-chips")
  report("one long link", `<a href="{{url}}">`, value: repeated("/fish-and-chips"))
  report("fragments", repeated(`{{>divider.html}}`))
  report("false branch", `{{!open}}` + repeated(menu) + `{{/}}`)
  report("one long value", `{{text}}`, value: repeated(prose))
  report("one value of many lines", `{{+hours}}`, value: repeated("Mon-Fri 9-22\r\n"))
}
