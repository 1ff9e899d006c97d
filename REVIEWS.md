# Reviews

## 2027-01-08, at 80deed7
I found one small bug. There was no browser here, so what a browser would do comes from the HTML and URL standards, and for the bug also from Stet's `html` tokenizer.

### What I tried
Everything ran through a caller in a separate project.
- README.md's two examples, and about 80 pages and links written by hand. I also ran the demo.
- 150,000 random templates with conditions, lists, fragments and `{{+name}}`, against a separate expander, with pieces and buffers from 1 byte to 4 KB. The output, the questions, `lists()` and the refusals all agreed. For a malformed tag, I only compared that it's refused.
- 280,000 random links with hostile values. No value gave a link an unsafe scheme or turned a path into a host. A whole host only changed where a slash was a character reference, as under "Already decided".
- 100,000 well-nested pages of SVG, math, selects and elements that hold text. Each had a `<br>` just where README.md says.
- Each limit, and one past it. Then 20 MB each of line breaks, braces, a false branch, a host and nested `<svg>`, whole and a byte at a time. None took over 4 s, with my caller's own work.

### Bugs
1. **In `<xmp>` or after `<plaintext>`, a value doesn't read as it was supplied.** It's minor, since both elements are obsolete and nothing breaks out.
   - Input: `<xmp>{{+x}}</xmp>` or `<plaintext>{{+x}}`, with `Sat & Sun <closed>`. `{{x}}` does the same.
   - Right answer: the page reads `Sat & Sun <closed>`, or else the placeholder is refused. Rule 8 in NOTES.md says that a value "reads on the page just as I supplied it", and README.md names both elements as places where the tag may stand.
   - What it did: it wrote `Sat &amp; Sun &lt;closed&gt;`, with no refusal. Character references aren't decoded in those elements, so a reader sees exactly that.

### For the owner to decide
Each of these follows the written rules, but could hurt a user. The worst is first.
1. **A false condition or an empty list can make a value the link's host.** With `city` as `evil.example`, `href="/{{?has_language}}{{language}}{{/}}/{{city}}/menu"` gives `//evil.example/menu` if the condition is false. `href="/{{*areas}}{{area}}{{,}}/{{/}}/{{city}}"` gives `//evil.example` if there are no areas. The filler takes both for a template that wrote `//{{city}}`, though it refuses the same harm in `/{{language}}/{{city}}/menu` with an empty `language`. Should these be refused too?
2. **A framework's event attributes take a value as plain text.** `@click="add('{{x}}')"` and `hx-on:click="add('{{x}}')"` accept `');alert(1);('`, and a browser decodes the escaped quotes before the framework runs them. README.md's warning about what an element does with an attribute gives no such example.
3. **`href="{{base}}{{path}}"` gives a broken link, with no refusal, unless `base` ends in a host.** With `/menu`, a base of `https://shop.example/app` gives `https://shop.example/app%2Fmenu`, and an empty one gives `%2Fmenu`. README.md recommends that form, and only NOTES.md spells out its limit.
4. **A `<br>` is written in two known places where it won't serve:** an `<option>` whose `<select>` comes from elsewhere, and after the broken `<svg><p><title/></svg>`.
5. **Lines run together for the rest of a page after an end tag is left out,** as in `<td><select><option>a</td><td>{{+x}}` in a table, or after `<svg><p>`. A browser has ended the select or the SVG by then.

### Already decided
I tried these gaps, and each is still as NOTES.md says.
- A value chooses the host in `<script src>`, `<base href>` and a `<meta>` refresh, and `..` climbs a path.
- A value adds to the host in `http:shop.example{{path}}`, and in `https://shop.example{{path}}.{{format}}` with an empty `path`.
- It does so too where the link's slashes are character references. Just one is enough, as in `/&#47;shop.example{{path}}`, though README.md and NOTES.md speak of two.
- Control bytes are written, and the cautious refusals stop some harmless pages, such as one with `<svg><style/></svg>`.

## 2027-01-08, at a8e6dd4
This second review looked where the first didn't, and found no new bug. The one in `<xmp>` is still there. Again there was no browser, so pages were read with Python's HTML parser and Stet's `html` tokenizer, and links with Node's URL parser.

### What I tried
Everything ran through callers in separate projects.
- Real pages as templates: 2,896 HTML and SVG files from other software's manuals and icons, with their braces escaped. Each came out unchanged, and still took a `{{+name}}` with a `<br>` at its end. At 33,000 random places in them, a hostile value was either refused, or read back as supplied and left the page's shape alone.
- An awkward caller, on 100,000 random templates. It offered empty pieces and empty buffers, fed junk while an answer was due, and fed a copy of the filler before each `feed`. Its output, questions, item numbers and refusals matched a plain caller's. It was only sent back to bytes that README.md tells a socket's reader to keep.
- 220,000 links of 22 shapes, whose values included full-width slashes and dots, soft hyphens and percent escapes. None got an unsafe scheme, or a host other than the one that its template fixed.
- The ticket's "same results, at the same speed", against 6a14347. 30,000 templates without the new tag gave the same results. The ten older benchmarks, cut to 1 MB, took at most about 3% more instructions. This machine's timings were too noisy to check README.md's rates.
- Other ways to ship it. A caller built for JavaScript and for WebAssembly matched the native one on 30,000 templates. `stet release` of a caller passes, and so does `stet prove deps`, with 146 claims.
- About 90 pages and links written by hand.

### For the owner to decide
These are besides the first review's five. The worst is first.
1. **An empty link in a srcset turns its size into the link.** README.md's `srcset="{{small}} 1x, {{large}} 2x"` with an empty `small` gives ` 1x, /b.jpg 2x`, whose first image is a file named `1x`. In `srcset="{{url}} {{width}}w"` with an empty `url`, a `width` of `//evil.example/a?` keeps its punctuation and chooses the host, though it's percent-encoded after any other `url`. Should an empty link there be refused?
2. **A blank pasted around a whole URL breaks the link, with no refusal.** In `href="{{url}}"`, ` https://shop.example/menu` gives `%20https://shop.example/menu`, which is a path on the page's own site. `https://shop.example\n` gives `https://shop.example%0A`, which isn't a URL. A browser would have trimmed both, and the ticket says that pasted text often has stray line breaks.
3. **A numbered query parameter can be lost after a bare `&`.** `href="/menu?city=lyon&sect{{n}}=soups"` with `2` gives `&sect%32=soups`, which is read as `/menu?city=lyon§%32=soups`. Plain `&sect2=soups` would have been read as written. It's NOTES.md's rule for `&copy{{year}}`, and `&amp;` in the template avoids it.
4. **A value can cut a host short.** `https://shop.co{{env}}.uk/menu` leads to `shop.co.uk` while `env` is empty, and to `shop.co` if it's `/`. README.md only warns of a value that adds to a host.
5. **`tel:{{phone}}` and `mailto:{{address}}` encode the `+` and the `@`,** as in `tel:%2B33472000000` and `mailto:help%40shop.example`. The standards for those links want both as they are, so it's up to the phone or the mail program whether they work. Giving the whole link as the value avoids it.
6. **Markup that's shown in a `<textarea>` for a reader to copy isn't safe to paste.** `<textarea><a title="{{x}}"></textarea>` with `"><img src=x onerror=alert(1)>` is harmless on the page, but shows `<a title=""><img src=x onerror=alert(1)>">`.
7. **README.md says that "an SVG animation's" `to`, `from`, `by` and `values` are refused, but that's only so for `<animate>` and `<set>`.** `<animateTransform to="{{angle}}">` and `<animateMotion values="{{path}}">` are filled. Those can't set a link, so it's probably the sentence that should change.
