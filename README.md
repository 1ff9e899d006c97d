# filler
A Stet package that fills HTML templates while both the input and the output move in pieces of any size, down to one byte. It pauses to ask you for each value, condition, list item and fragment, escapes each value for the place where it lands, and never allocates.

## Start here
Add it with `stet add DIR local/filler`, where DIR is this folder.

```stet
import local/filler { Filler }
import system { Stdout }

fn print_filled(edit filler: Filler, template: [u8], edit buffer: [u8]) {
  var rest = template
  loop {
    step = filler.feed(rest, edit buffer, is_last: true)
    Stdout.write(buffer[..step.written])
    rest = rest[step.consumed..]

    // A real program would look each answer up by `filler.name()`.
    match step.pause {
      :needs_input | :needs_room => {}
      :needs_value => print_value(edit filler, "Fish & Chips", edit buffer)
      :needs_condition => filler.answer(true)
      :needs_item => filler.answer_item(false)
      :needs_rewind(offset) => rest = template[offset..]
      // allow(may-not-terminate): the filler limits how deep fragments nest.
      :needs_fragment => print_filled(edit filler, `<a href="/{{dish}}">{{dish}}</a>`, edit buffer)
      :ended => return
      :refused(refusal) => fail refusal
    }
  }
}

fn print_value(edit filler: Filler, value: [u8], edit buffer: [u8]) {
  var rest = value
  while filler.needs_value() {
    step = filler.feed_value(rest, edit buffer, is_last: true)
    Stdout.write(buffer[..step.written])
    rest = rest[step.consumed..]
  }
}

fn main() {
  var filler = Filler(), buffer = [u8(0); 8]
  print_filled(edit filler, `{{?is_open}}Try {{>special}}{{:}}Closed{{/}}`, edit buffer)
}
```
That prints `Try <a href="/Fish%20%26%20Chips">Fish &amp; Chips</a>`.

demo/main.stet fills a launch page for two cities, with its templates in pieces too, lists for its menu's courses and dishes, and opening hours on two lines. Build and run it with `stet build demo/main.stet -o tmp/demo && tmp/demo`.

## Templates
| Tag | What it does |
|-|-|
| `{{city}}` | Writes a value |
| `{{+hours}}` | Writes a value, with `<br>` for each line break. See Line breaks, below |
| `{{?open}}` … `{{/}}` | Keeps a section if the condition is true |
| `{{!open}}` … `{{/}}` | Keeps it if the condition is false |
| `{{*dishes}}` … `{{/}}` | Repeats a section for each item of a list. See Lists, below |
| `{{,}}` | Begins a list's separator |
| `{{:}}` | Begins a section's else branch, or a list's empty branch |
| `{{>menu.html}}` | Splices in a fragment, which is another template |
| `{{# a note }}` | Writes nothing |
| `{{{}}` | Writes `{`. You only need it before another `{` |

A name has ASCII letters, digits and `_`, and after its first byte also `.` and `-`. Blanks around it are ignored. A name has up to 64 bytes, sections (which include lists) nest 64 deep, and fragments 32 deep (`max_name_size`, `max_section_depth` and `max_fragment_depth`).

## Calls
Make a `Filler()` for each document. `feed` takes a piece of a template or a fragment, and `feed_value` a piece of a value. Pass `is_last: true` with the piece that ends one, which may be empty. Both return a `Step`: send `output[..written]` on, keep `input[consumed..]` to offer again, and act on `pause`. The rest of `output` is scratch space.

| Pause | What to do |
|-|-|
| `needs_input` | Call again with the next piece |
| `needs_room` | Send the output on, and call again |
| `needs_value` | Pass the value of `name()` to `feed_value`, until it has ended |
| `needs_condition` | Tell `answer` whether `name()` is true |
| `needs_item` | Tell `answer_item` whether the list `name()` has another item |
| `needs_rewind(offset)` | Feed the current template or fragment again from that byte, even if you've offered its last piece |
| `needs_fragment` | Pass the fragment `name()` to `feed`, until it has ended |
| `ended` | Go back to the source that you were feeding before. If there's none, you're done |
| `refused(refusal)` | Stop. It has a `problem`, and a byte `offset` in `fragment_name()`, or in the template if that's none. Every later `feed` repeats it |

Calling `feed_value`, `answer` or `answer_item` when it wasn't asked for panics. What was written before a refusal stays written, so hold the output back if a reader mustn't see half a page.

## Lists
A list is `{{*dishes}}` row `{{,}}` separator `{{:}}` empty branch `{{/}}`. The separator and the empty branch are optional.

```stet
import local/filler { Filler }
import system { Stdout }

const template = `<p>{{*dishes}}<b>{{name}}</b>{{,}}, {{:}}Coming soon{{/}}</p>`

fn print_menu(dishes: [Str]) {
  var filler = Filler(), buffer = [u8(0); 8], rest = template.bytes
  loop {
    step = filler.feed(rest, edit buffer, is_last: true)
    Stdout.write(buffer[..step.written])
    rest = rest[step.consumed..]

    match step.pause {
      :needs_input | :needs_room => {}
      :needs_item => filler.answer_item(innermost_item(filler) <= dishes.size)
      :needs_rewind(offset) => rest = template.bytes[offset..]
      :needs_value => print_value(edit filler, dishes[innermost_item(filler) - 1], edit buffer)
      :needs_condition | :needs_fragment => panic("the template has neither")
      :ended => return
      :refused(refusal) => fail refusal
    }
  }
}

fn innermost_item(filler: Filler) -> Int {
  filler.lists().last()?.item else panic("the template only asks inside its list")
}

fn print_value(edit filler: Filler, value: [u8], edit buffer: [u8]) {
  var rest = value
  while filler.needs_value() {
    step = filler.feed_value(rest, edit buffer, is_last: true)
    Stdout.write(buffer[..step.written])
    rest = rest[step.consumed..]
  }
}

fn main() {
  print_menu(["Fish & Chips", "Pie"])
  print_menu([])
}
```
That prints `<p><b>Fish &amp; Chips</b>, <b>Pie</b></p><p>Coming soon</p>`.

- **Items.** You needn't know how many there are. You're asked for another at the opening tag, and at the tag that ends each row, until you say no. Each value, condition, fragment and inner list is asked for afresh in each row.
- **The separator** is only written between two items, and belongs to the later one. A `{{,}}` is refused as `misplaced_separator` unless it ends the row of a list that began in the same template or fragment.
- **The empty branch** is written just if your first answer was no.
- **Which item is meant.** At any pause, even in a fragment or after a refusal, `lists()` goes through each list whose item is being asked about or written, outermost first. Each has a `name`, an `item` number from 1, and a `row_offset`. A list is left out once you've said no, so it isn't there in its empty branch.
- **Going back.** The filler keeps none of your bytes. After a yes to any item but the first, it writes the separator, and then pauses with `needs_rewind`. The offset is the list's `row_offset`, which is the end of its opening tag. If you're reading from a socket, read that when you're asked about item 1, and keep the bytes from there until you've said no. A refusal's offset is a position in the source, however often you've gone back.
- **Escaping.** A list may stand anywhere, even inside a link. Each value is escaped or refused by what has really been written before it, just as if the rows were written out. The one exception is a slash after a link's first slashes, under Hosts.

## Line breaks
`{{+hours}}` writes a value as `{{hours}}` does, except that each line break becomes `<br>`. With `Mon-Fri 9-22\nSat & Sun closed`, `<p>{{+hours}}</p>` gives `<p>Mon-Fri 9-22<br>Sat &amp; Sun closed</p>`. You're asked for `hours` in the usual way, and the tag is refused wherever `{{hours}}` would be.

A line break is an LF, a CR, or a CR and then an LF. Blank lines stay, but the line breaks at a value's very start and end write nothing. Spaces and tabs are ordinary text.

Where a `<br>` wouldn't serve as a line break, the tag writes none, and does just what `{{hours}}` does. So one fragment can serve in both a paragraph and a tooltip.

| No `<br>` is written in | Because a browser would |
|-|-|
| An attribute, including a link's URL | Take it for part of the attribute |
| `<title>`, `<textarea>`, `<iframe>`, `<noembed>` or `<noframes>` | Take it for text |
| `<select>` or `<datalist>`, with their options, or `<frameset>` | Leave it out |
| `<svg>`, apart from the HTML in a `<foreignObject>`, or anywhere in `<math>` | End the drawing or the formula there, in most parts of one |

Lines break again after such an element's end tag. They do break in a link's text, a `<pre>` and a `<noscript>`. The filler only knows the HTML that it has written, so use `{{hours}}` in an `<option>` whose `<select>` comes from elsewhere. After broken or unclosed markup, it may write a `<br>` that won't serve, or leave out one that would. NOTES.md has those rules.

## Escaping
The filler follows the HTML that it writes, so it knows where each value lands.

| Where | What happens |
|-|-|
| Text | `&`, `<` and `>` become character references |
| A quoted attribute | So do `"` and `'` |
| Inside a link, as in `href="/menu/{{dish}}"` | All but letters, digits and `-._~` is percent-encoded. If an empty value would turn a path into a host, as in `/{{language}}/{{city}}` or `https://{{cdn}}/{{city}}`, the link is refused as `unsafe_link` |
| The start of a link, as in `href="{{url}}"` | The URL keeps its punctuation. A scheme other than http, https, mailto or tel is refused as `unsafe_link`. So is a path that it would turn into a host, as `/` would in `{{base}}/{{city}}` |
| Straight after a host, as in `href="https://shop.example{{path}}"` | The path keeps its punctuation. Unless it's empty or begins with `/`, `?` or `#`, it's refused as `unsafe_link`. See Hosts, below |
| Straight after a value that begins a link, as in `href="{{base}}{{path}}"` | A path keeps its punctuation, within the limits under Bases, below |
| Anywhere else: in a tag, an unquoted attribute, a comment, a script or a style, an `on…`, `style` or `srcdoc` attribute, a framework's attribute (see below), the `to`, `from`, `by` or `values` of an `<animate>` or a `<set>`, or a `javascript:`, `vbscript:` or `data:` link | The placeholder is refused as `misplaced_value` |

A browser decodes nothing inside an `<xmp>`, or anywhere after `<plaintext>`, so a reader would see the escapes. A placeholder there is refused as `misplaced_value`. Use `<pre>` instead.

The link attributes are `href`, `src`, `action`, `formaction`, `poster`, `cite`, `data`, `background`, `xlink:href`, `codebase`, `longdesc` and `manifest`. `ping`, `srcset` and `imagesrcset` hold several links, and each of those is treated in the same way. A value is never more than one of them, so write `srcset="{{small}} 1x, {{large}} 2x"`. In a srcset, its commas are percent-encoded too.

If a link in a srcset or an imagesrcset is still empty after a value, a blank straight after it is refused as `unsafe_link`, since a browser would take the size for the link. To leave out a missing image, put both it and its size in a condition: `srcset="{{?has_small}}{{small}} 1x,{{/}} {{large}} 2x"`.

A page's framework may run an attribute as a script. The filler can't know every framework, so it refuses a placeholder in one whose name begins `@`, `:`, `v-`, `x-`, `hx-on` or `data-hx-on`, in either case, and takes any other, such as `ng-click`, for plain text. Pass the value in a `data-` attribute, as in `<button data-dish="{{dish}}" @click="add($el.dataset.dish)">`.

A value can't join an `&` before it to make a character reference. In `&{{filter}}`, its first byte is escaped even if that's a letter, so `not_spicy` is written as `&#x6E;ot_spicy`, or in a link as `%6Eot_spicy`.

Browsers read a few elements as markup or as text, by what's around them. If the two readings could end one in different places, as in `<textarea><a title="</textarea>`, every later placeholder is refused as `misplaced_value`. NOTES.md lists the cases.

These are left to you:
- Blanks and line breaks around a supplied URL are percent-encoded, which breaks the link. Trim them first.
- `tel:{{phone}}` and `mailto:{{address}}` encode `+` and `@`. Supply the whole link instead, as in `href="{{phone_link}}"`.
- In a link, `&sect{{n}}` is read as `§` and then the value. Write `&amp;sect{{n}}`.
- Markup that's shown in a textarea is escaped for the page, and not for pasting. What a reader copies has the value just as you supplied it.

Values needn't be trusted, but templates and fragments are. The filler doesn't judge where a link leads or what an element does with an attribute, so don't give a stranger's value to `<script src>`, `<base href>` or a `<meta>` refresh. A value can also be `..` in a path, which turns `/orders/{{id}}/cancel` into `/cancel`.

Declare the page as UTF-8. A browser that has to guess could be led by a value to choose ISO-2022-JP, in which no escaping holds.

## Hosts
A template doesn't say where its host ends, so the filler uses a simple rule. It's for links that begin `http://`, `https://` or `//`, in either case, including each link in a list. The host, with any port, runs to the next `/`, `\`, `?` or `#`. It's *whole* if it isn't empty and doesn't end in `.`, `-` or `:`. The template may have written it, or the value that began the link, as in `{{base}}{{path}}`.

- A value straight after a whole host has to be empty, or begin with `/`, `?` or `#`. Any other is refused as `unsafe_link` before any of it is written. After an empty one, the host is still whole.
- At a host's start, or after its `.`, `-` or `:`, a value is part of the host, and all but letters, digits and `-._~` is percent-encoded. A placeholder straight after that value, even an empty one, is refused as `misplaced_value`.
- If a value leaves the host empty, the slash after it is refused as `unsafe_link`, since a browser would take the path for the host.
- If a link is only slashes so far, with or without `http:` or `https:`, and a section, a branch, a row or a fragment then begins or ends, a slash next is refused as `unsafe_link`. Otherwise a false condition would make `/{{?has_language}}{{language}}{{/}}/{{city}}` into `//{{city}}`.

| Instead of | Write |
|-|-|
| `https://cdn{{n}}.example` | `https://cdn-{{n}}.example`, or `https://{{cdn}}.example` with a value such as `cdn2` |
| `https://{{host}}{{path}}` | `{{base}}{{path}}` with a `base` such as `https://shop.example`, or `https://{{host}}/{{page}}` for one part of a path |
| `/{{?has_language}}{{language}}{{/}}/{{city}}` | `{{?has_language}}/{{language}}{{/}}/{{city}}` |

A value that begins a link or is part of a host still chooses where the link leads. A value can also add to the host in any other kind of link, such as `courier://order{{n}}`, `http:shop.example{{path}}` or one that writes even one of its first slashes as a character reference. And the template's own text carries a host on after an empty value: in `https://shop.example{{path}}.{{format}}`, an empty `path` makes `format` part of the host, so give it at least `/`. A value can cut a host short too: `https://shop.co{{env}}.uk` leads to `shop.co` if `env` is `/`.

The filler only sees what's written. So `https://{{?own}}shop.example/{{/}}{{city}}` lets `city` choose the host if the condition is false. And if a link begins with a reference, as `&#47;{{?fr}}fr{{/}}/menu` does, a skipped section can make a host of its path, though no value may follow.

## Bases
In a link that begins with two placeholders, as `{{base}}{{path}}` does, the second value keeps its punctuation if it begins with `/`, `?` or `#`, and the first value is one of these:

- It's empty. Then a second that begins `//` is refused as `unsafe_link`.
- It ends in a whole host, such as `https://shop.example`. See Hosts.
- It ends in a path, such as `https://shop.example/app` or `/fr`. That is, it has a `/` past any host, has no `?` or `#`, and doesn't end in `/`.

Otherwise the rules above apply. So `/menu/` and `/a?b` give `/menu/%2Fa%3Fb`, and `/orders/no-` and `7/cancel` give `/orders/no-7%2Fcancel`. Give a base without its last slash. A third value is percent-encoded, unless it's straight after a whole host.

## Speed
bench/main.stet times 64 MB templates. On one core of a server, with a 16 KB buffer, it fills about 7 GB/s of prose, 750 MB/s of dense markup, 500 MB/s of menu rows with seven tags each, 1.5 GB/s of one long value, and 900 MB/s of one whose short lines each get a `<br>`. With a one-byte buffer, the menu rows run at 160 MB/s. The constant tables take about 410 KB.

## What's proved, and what's tested
### Proved for every input
Calls:
- Making a filler, `feed`, `feed_value`, `answer`, `answer_item` and going through `lists()` never allocate.
- `feed` and `feed_value` always end, and stay inside their buffers. They only ask for room when the output is full, and for input when they've consumed it all.
- Nothing panics, apart from a call out of turn, a template of 2^63 bytes, a list of 2^63 items or a run of 2^63 line breaks.
- The output, the questions and the refusal are the same wherever a template, a fragment or a value is cut, and with any size of buffer.

Conditions, lists and fragments:
- Nothing in a false branch is asked for or written. So a tag there asks none of the questions below, and includes no fragment.
- `{{?name}}` and `{{!name}}` ask about that name. The first keeps its section just if you answer true, and the second just if you answer false. `{{:}}` begins the opposite branch, and `{{/}}` ends the section. No tag but a section's own changes which branch is kept.
- A list asks for an item at its opening tag, and at the end of each row that's written. Only a yes counts an item. No row is written before the first yes, no separator before the second, and neither after a no. The empty branch is kept just if there was no yes.
- A yes to any item but the first leads to its separator, if there is one, and then sends you back to the end of the list's opening tag. Nothing else sends you back, and the filler still knows what HTML it has written.
- `{{,}}` is refused as `misplaced_separator` just if it doesn't end a row that began in the same template or fragment.
- `{{>name}}` is refused as `includes_itself` if that fragment has been asked for and hasn't ended. Otherwise it's asked for, unless fragments are already 32 deep.

Values. These take the filler's word for where a value lands, and for whether a `<br>` would serve there. Finding those out is only tested.
- A value is never read as template syntax: it can't begin, add to or end a tag, a section or a fragment.
- A value never writes `<` or `>`, apart from the `<br>` of `{{+name}}`. In an attribute or a link, it writes no quote.
- In a link, it writes no space, byte below a space or backslash, and in a srcset no comma. It writes none of `:/?#&=@;,` there either, unless it begins the link, follows a whole host, or begins with `/`, `?` or `#` after a base.
- `{{+name}}` is refused just where `{{name}}` would be, and otherwise asks for that name. Where a `<br>` wouldn't serve, the two do just the same.
- Where one would, each line break inside the value becomes one `<br>`, and those at its start and end write nothing. The rest of the value is written as `{{name}}` would write it.

Links. These are proved of the rules in engine/link.stet, and only up to a link's first `&`. That the filler tells them of each value, section, row and fragment, and refuses what they forbid, is only tested.
- If a placeholder comes before the end of a link's scheme, the rules allow http, https, mailto and tel, and forbid every other scheme.
- They recognize any `javascript:`, `vbscript:` or `data:` link that a template writes. Refusing a placeholder in one is only tested.
- If a placeholder, or the start or end of a section, a row or a fragment, comes after the start of a path on the page's own site, as in `/{{language}}/{{city}}`, they forbid anything that would turn that path into a host.
- If the template follows one of those with a single slash, as in `{{base}}/{{city}}`, and the link has no host yet, they forbid anything that would give it one. This leaves out a slash with a tab or a line break straight after it.
- If the second value begins with `/` after an empty base, they forbid anything that would give the link a host.
- A value straight after a whole host, as Hosts defines one, is forbidden at its first byte just if that isn't `/`, `?` or `#`. Otherwise it leaves the host as it was.

### Only tested
- Finding where a value lands, and so which placeholders are refused as `misplaced_value`. Each ASCII byte is tried at about 50 points in tags, comments and scripts, against an independent HTML tokenizer, which also checks that a hostile value leaves the shape of random markup alone.
- Refusing a placeholder where browsers could disagree. That tokenizer covers titles, textareas, CDATA, and scripts and styles in SVG. The other cases have examples written by hand, and none has been tried in a real browser.
- Finding where a `<br>` would serve. Each element under Line breaks has examples written by hand, and in random markup that tokenizer checks that each `<br>` is read as a tag. test/large_lines.stet fills values with millions of line breaks.
- That the filler acts on the rules for links, and what it does with a character reference at a link's start or in its host. The table that it runs is compared with the rules for every state and byte.
- Which placeholders in or after a host are asked for, which values keep their punctuation, and that a harmless path isn't refused. Drawn links, alone and in lists, are compared with a plain version of the rules under Hosts and Bases. test/large_links.stet fills bases and paths of 10 MB. Each kind of section, row and fragment is tried after each short start of a link.
- Which attributes hold links, where each link in a list begins, and that an empty value doesn't make a srcset's size into a link. Drawn lists are split up again by the HTML standard's rules.
- That a whole list gives the same page as its rows written out, and what `lists()` reports. Drawn lists are compared with their rows written out, in and around links and scripts. test/large_lists.stet fills a million items, and a row of 10 MB.
- Reading placeholders, comments and `{{{}}`, refusing malformed templates, and that an escaped value reads back as it was supplied, even if it holds or follows an `&`. In drawn pages, a placeholder has to be refused just if the tokenizer would show its escapes. Generated pages are also compared with a plain expander that shares none of the filler's code.

## Where things are
filler.stet is the interface and the main loop. plain.stet is a version that it's proved to match, which follows the same rules a byte at a time and has no buffer. laws.stet states the rules for cutting input and for each tag. The proofs/ folders have the lemmas.

In engine/, scanner.stet has the state table for tags, sections.stet (for conditions and lists) and fragments.stet are the stacks, and writer.stet fills the output, with breaks.stet counting a value's line breaks, and landing.stet following a base and a path. markup.stet, cdata.stet, link.stet and link_list.stet are the rules for where a value lands, which context.stet makes into a table at build time. reader.stet runs that table, and nesting.stet remembers what it can't. flow.stet remembers where a `<br>` would serve, and verbatim.stet where a reader would see an escape.
