# filler
This Stet package fills HTML templates while both the input and the output move in pieces of any size, down to one byte. It pauses to ask you for each value, condition, list item and fragment. It escapes each value for the place where it lands, and it never allocates.

## Filling a template
Add the package with `stet add DIR local/filler`, where DIR is this folder. Then make a `Filler()` for each page, feed it the template, and answer whatever it asks.

```stet
import local/filler { Filler }
import system { Stdout }

const page = `{{?is_open}}Try {{*dishes}}{{>dish}}{{,}} or {{/}}{{:}}Closed{{/}}`
const dish = `<a href="/{{name}}">{{name}}</a>`
const dishes: List<Text> = ["Fish & Chips", "Pie"]

fn print_filled(edit filler: Filler, template: [u8], edit buffer: [u8]) {
  var rest = template
  loop {
    step = filler.feed(rest, edit buffer, is_last: true)
    Stdout.write(buffer[..step.written])
    rest = rest[step.consumed..]

    // A real program would look each answer up by `filler.name()`.
    match step.pause {
      :needs_input | :needs_room => {}
      :needs_value => print_value(edit filler, dishes[item(filler) - 1], edit buffer)
      :needs_condition => filler.answer(true)
      :needs_item => filler.answer_item(item(filler) <= dishes.size)
      :needs_rewind(offset) => rest = template[offset..]
      // allow(may-not-terminate): the filler limits how deep fragments nest.
      :needs_fragment => print_filled(edit filler, dish, edit buffer)
      :ended => return
      :refused(refusal) => fail refusal
    }
  }
}

fn print_value(edit filler: Filler, value: [u8], edit buffer: [u8]) {
  var rest = value
  while filler.needs_value() {
    step = filler.feed_value(rest, edit buffer, is_last: true)
    Stdout.write(buffer[..step.written])
    rest = rest[step.consumed..]
  }
}

fn item(filler: Filler) -> Int { filler.lists().last()?.item else panic("no list is open") }

fn main() {
  var filler = Filler(), buffer = [u8(0); 8]
  print_filled(edit filler, page, edit buffer)
}
```
That prints `Try <a href="/Fish%20%26%20Chips">Fish &amp; Chips</a> or <a href="/Pie">Pie</a>`. For a larger example, run `stet build demo/main.stet -o tmp/demo && tmp/demo`.

`feed` takes a piece of a template or a fragment, and `feed_value` takes a piece of a value. Pass `is_last: true` with the last piece, which may be empty. After each call, send `output[..written]` on, keep `input[consumed..]` to offer again, and act on the pause. The rest of `output` is scratch space.

| Pause | What to do |
|-|-|
| `needs_input` | Call again with the next piece. |
| `needs_room` | Send the output on, and call again. |
| `needs_value` | Pass the value of `name()` to `feed_value`, until it has ended. |
| `needs_condition` | Tell `answer` whether `name()` is true. |
| `needs_item` | Tell `answer_item` whether the list `name()` has another item. |
| `needs_rewind(offset)` | Feed the current template or fragment again from that byte, even after its last piece. |
| `needs_fragment` | Pass the fragment `name()` to `feed`, until it has ended. |
| `ended` | Go back to the source that you were feeding before. If there's none, you're done. |
| `refused(refusal)` | Stop. It has a `problem`, and a byte `offset` in `fragment_name()`, or in the template if that's none. Every later `feed` repeats it. |

Calling `feed_value`, `answer` or `answer_item` out of turn panics. What was written before a refusal stays written, so hold the output back if a reader mustn't see half a page.

## Tags
| Tag | What it does |
|-|-|
| `{{city}}` | Writes a value. |
| `{{+hours}}` | Writes a value, with `<br>` for each line break. |
| `{{?open}}` … `{{/}}` | Keeps a section if the condition is true. |
| `{{!open}}` … `{{/}}` | Keeps a section if the condition is false. |
| `{{*dishes}}` … `{{/}}` | Repeats a row for each item of a list. |
| `{{,}}` | Ends a row, and begins the separator that's written between two items. |
| `{{:}}` | Begins an else branch, or the branch for an empty list. |
| `{{>menu.html}}` | Splices in a fragment, which is another template. |
| `{{# a note }}` | Writes nothing. |
| `{{{}}` | Writes `{`. You only need it before another `{`. |

A name has up to 64 bytes, which are ASCII letters, digits and `_`, or after the first also `.` and `-`. Blanks around it are ignored. Sections, including lists, nest 64 deep, and fragments nest 32 deep. Those limits are `max_name_size`, `max_section_depth` and `max_fragment_depth`.

### Lists
You're asked for another item at a list's opening tag and at the end of each row, until you say no. A separator belongs to the later item. At any pause, `lists()` goes through the lists whose item is being asked about or written, outermost first, and leaves one out once you've said no. Each has a `name`, an `item` number from 1, and a `row_offset`, which is the end of its opening tag.

The filler keeps none of your bytes, so it sends you back to `row_offset` for each item after the first. If you're reading from a socket, keep the bytes from there until you've said no. A refusal's offset is a position in the source, however often you've gone back.

### Line breaks
`{{+hours}}` turns each LF, CR or CR LF into `<br>`, and drops those at a value's very start and end. Where a `<br>` wouldn't serve, it does just what `{{hours}}` does. That's in an attribute, a `<title>`, `<textarea>`, `<iframe>`, `<noembed>`, `<noframes>`, `<select>`, `<datalist>`, `<frameset>` or `<math>`, and in an `<svg>` outside its `<foreignObject>`. Lines do break in a `<pre>` and a `<noscript>`.

## Escaping
The filler follows the HTML that it writes, so it knows where each value lands, even across rows and fragments.

| Where the value is | What happens |
|-|-|
| In text | `&`, `<` and `>` become character references. |
| In a quoted attribute | Both kinds of quote become character references too. |
| Inside a link, as in `href="/menu/{{dish}}"` | All but letters, digits and `-._~` is percent-encoded. |
| At a link's start, as in `href="{{url}}"` | It keeps its punctuation. A scheme other than http, https, mailto or tel is refused as `unsafe_link`. |
| Straight after a whole host, as in `href="https://shop.example{{path}}"` | It keeps its punctuation. Unless it's empty or begins with `/`, `?` or `#`, it's refused as `unsafe_link` before any of it is written. |
| Straight after a base that's empty or ends in a path, as in `href="{{base}}{{path}}"` | It keeps its punctuation if it begins with `/`, `?` or `#`. After an empty base, `//` is refused as `unsafe_link`. |
| Anywhere else | The placeholder is refused as `misplaced_value`. |

A *host* follows `http://`, `https://` or `//`, in either case, and runs with any port to the next `/`, `\`, `?` or `#`. It's *whole* if it isn't empty and doesn't end in `.`, `-` or `:`. Until then, a value is part of it, and is percent-encoded.

A *base* is a value that begins a link. It *ends in a path* if it has a `/` past any host, has no `?` or `#`, and doesn't end in `/`, as with `/fr` or `https://shop.example/app`.

The link attributes are `href`, `src`, `action`, `formaction`, `poster`, `cite`, `data`, `background`, `xlink:href`, `codebase`, `longdesc` and `manifest`. `ping`, `srcset` and `imagesrcset` hold several links, but a value is never more than one of them, so in a srcset its commas are percent-encoded.

A value can't join an `&` before it to make a character reference. In `&{{filter}}`, `not_spicy` is written as `&#x6E;ot_spicy`, or in a link as `%6Eot_spicy`.

## What a template's author has to watch for
### What's refused
A placeholder is refused as `misplaced_value` in these places:
- It can't be in a tag, an unquoted attribute, a comment, a script, a style, or a `javascript:`, `vbscript:` or `data:` link.
- It can't be in an `on…`, `style` or `srcdoc` attribute, or the `to`, `from`, `by` or `values` of an `<animate>` or a `<set>`.
- It can't be in a framework's attribute, whose name begins `@`, `:`, `v-`, `x-`, `hx-on` or `data-hx-on` in either case. Pass the value in a `data-` attribute.
- It can't be in an `<xmp>` or after a `<plaintext>`, where a reader would see its escapes. Use `<pre>`.
- It can't follow markup that browsers could read in two ways, such as `<textarea><a title="</textarea>`. NOTES.md lists the cases.
- It can't come straight after a value that's part of a host, even an empty one. For `https://{{host}}{{path}}`, write `https://{{host}}/{{page}}`, or `{{base}}{{path}}` with a base such as `https://shop.example`.

A link is refused as `unsafe_link` in these cases too:
- A value would add to a whole host. For `https://cdn{{n}}.example`, write `https://cdn-{{n}}.example`.
- A value would turn a path into a host. An empty one would in `/{{language}}/{{city}}` or `https://{{cdn}}/{{city}}`, and `/` would in `{{base}}/{{city}}`.
- A link has only slashes, after any `http:` or `https:`, and another slash follows the start or end of a section, a branch, a row or a fragment. For `/{{?fr}}fr{{/}}/{{city}}`, write `{{?fr}}/fr{{/}}/{{city}}`.
- A blank follows a value that leaves a srcset's link empty, so its size would become the link. Put both in a condition, as in `{{?has_small}}{{small}} 1x,{{/}} {{large}} 2x`.

### What could be unsafe
- Templates and fragments are trusted, and the filler doesn't judge where a link leads or what an element does with it. A value that begins a link or is part of a host chooses where it leads. So don't give a stranger's value to `<script src>`, `<base href>` or a `<meta>` refresh.
- An unknown framework's attribute, such as `ng-click`, is taken for plain text.
- A value of `..` turns `/orders/{{id}}/cancel` into `/cancel`.
- A value can add to the host in other kinds of link, such as `courier://order{{n}}`, `http:shop.example{{path}}`, `http:/shop.example{{path}}` or one that writes any of its first slashes as a character reference.
- A host stays whole after an empty value, and the template's text carries it on. An empty `path` makes `format` part of the host in `https://shop.example{{path}}.{{format}}`, so give it at least `/`.
- A value can cut a host short. `https://shop.co{{env}}.uk` leads to `shop.co` if `env` is `/`.
- A false condition lets `city` choose the host in `https://{{?own}}shop.example/{{/}}{{city}}`. It also makes `menu` the host in `&#47;{{?fr}}fr{{/}}/menu`, though no value may follow there.
- Markup that's shown in a textarea is escaped for the page, and not for pasting.
- Declare the page as UTF-8. Otherwise a value could lead a browser to guess ISO-2022-JP, in which no escaping holds.

### What could look wrong
- Blanks and line breaks around a supplied URL are percent-encoded, so trim them first.
- `tel:{{phone}}` and `mailto:{{address}}` encode `+` and `@`, so supply the whole link.
- In `{{base}}{{path}}`, `/menu/` and `/a?b` give `/menu/%2Fa%3Fb`, so give a base without its last slash. A third value is percent-encoded, unless it's straight after a whole host.
- In a link, `&sect{{n}}` is read as `§` and then the value, so write `&amp;sect{{n}}`.
- `{{+hours}}` writes a `<br>` in an `<option>` whose `<select>` comes from elsewhere, so use `{{hours}}` there. After broken or unclosed markup, it may write a `<br>` that won't serve, or leave out one that would.

## What's proved, and what's tested
### Proved for every input
These hold of the calls:
- Making a filler, feeding it, answering it and going through `lists()` never allocate.
- `feed` and `feed_value` always end, and stay inside their buffers. They only ask for room when the output is full, and for input when they've consumed it all.
- Nothing panics, apart from a call out of turn, a template of 2^63 bytes, a list of 2^63 items or a run of 2^63 line breaks.
- The output, the questions and the refusal are the same wherever the input is cut, and with any size of buffer.

These hold of conditions, lists and fragments:
- Nothing in a false branch is asked for or written.
- A condition asks about its name, and keeps just the branch that your answer chooses. Only a section's own tags change which branch is kept.
- A list asks for an item at its opening tag and after each row that's written. No row is written before the first yes, no separator before the second, and neither after a no. The empty branch is kept just if there was no yes.
- Only a yes after the first sends you back. That's after any separator, and to the end of the list's opening tag.
- `{{,}}` is refused as `misplaced_separator` just if it doesn't end a row that began in the same template or fragment.
- A fragment that's already open is refused as `includes_itself`. Any other is asked for, unless fragments are 32 deep.

These hold of values. They take the filler's word for where a value lands and whether a `<br>` would serve, which are only tested.
- A value is never read as template syntax.
- A value never writes `<` or `>`, apart from the `<br>` of `{{+name}}`. In an attribute or a link, it writes no quote.
- In a link, it writes no space, byte below a space or backslash, and in a srcset no comma. Unless it lands where it keeps its punctuation, it writes none of `:/?#&=@;,` there.
- `{{+name}}` is refused just where `{{name}}` would be, and does the same where a `<br>` wouldn't serve. Elsewhere, it only differs by writing `<br>` for each inner line break, and dropping the others.

These hold of the rules in engine/link.stet, up to a link's first `&`. That the filler applies those rules is only tested.
- If a placeholder comes before the end of a scheme, the rules allow just http, https, mailto and tel.
- They recognize any `javascript:`, `vbscript:` or `data:` link that a template writes.
- After a placeholder, a section, a row or a fragment, they don't let a path on the page's own site become a host, as in `/{{language}}/{{city}}`.
- If the template follows one of those with a single slash, as in `{{base}}/{{city}}`, a link that has no host yet never gets one. This leaves out a slash with a tab or a line break straight after it.
- A value that begins with `/` after an empty base can't give the link a host.
- A value straight after a whole host is forbidden just if its first byte isn't `/`, `?` or `#`. Otherwise it leaves the host as it was.

### Only tested
Nothing has been tried in a real browser.
- An independent HTML tokenizer checks where a value lands and which placeholders are refused, for each ASCII byte at about 50 points. In random markup, it checks that a value leaves the page's shape alone and reads back as it was supplied, and that each `<br>` is a tag.
- That tokenizer also covers browsers' disagreements over titles, textareas, CDATA, and scripts and styles in SVG. The other disagreements, and the elements that take no `<br>`, have examples written by hand.
- Drawn links are compared with a plain version of the rules for hosts and bases, and drawn srcsets and pings are split up again by the HTML standard's rules. Character references, sections, rows and fragments are tried after each short start of a link. The table that the filler runs is compared with its rules for every state and byte.
- Drawn lists are compared with their rows written out. Drawn pages are compared with a plain expander, which also checks what `lists()` reports. Comments, `{{{}}` and malformed templates have examples.
- The scripts in test/ fill a million items, millions of line breaks, and rows and values of 10 MB.

## Speed
bench/main.stet times 64 MB templates. On one core of a server, with a 16 KB buffer, it has filled about 7 GB/s of prose, 750 MB/s of dense markup, 500 MB/s of menu rows with seven tags each, 1.5 GB/s of one long value, and 900 MB/s of one with short lines. With a one-byte buffer, the menu rows ran at 160 MB/s. The constant tables take about 410 KB.

## Where things are
filler.stet is the interface and the main loop. It's proved to match plain.stet, which goes a byte at a time. laws.stet states the rules for cutting input and for each tag, and the proofs/ folders have the lemmas.

In engine/, scanner.stet reads tags and writer.stet fills the output. markup.stet, link.stet and landing.stet have the main rules for where a value lands. context.stet makes them into a table at build time, reader.stet runs it, and elements.stet remembers the open elements, which a table can't.
