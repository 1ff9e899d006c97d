# Reviews

## 2027-01-08, at 80deed7
I found one small bug. There was no browser here, so what a browser would do comes from the HTML and URL standards, and for the bug also from Stet's `html` tokenizer.

### What I tried
Everything ran through a caller in a separate project.
- README.md's two examples, and about 80 pages and links written by hand. I also ran the demo.
- 150,000 random templates with conditions, lists, fragments and `{{+name}}`, against a separate expander, with pieces and buffers from 1 byte to 4 KB. The output, the questions, `lists()` and the refusals all agreed. For a malformed tag, I only compared that it's refused.
- 280,000 random links with hostile values. No value gave a link an unsafe scheme or turned a path into a host. A whole host only changed where a slash was a character reference, as under "Already decided".
- 100,000 well-nested pages of SVG, math, selects and elements that hold text. Each had a `<br>` just where README.md says.
- Each limit, and one past it. Then 20 MB each of line breaks, braces, a false branch, a host and nested `<svg>`, whole and a byte at a time. None took over 4 s, with my caller's own work.

### Bugs
1. **In `<xmp>` or after `<plaintext>`, a value doesn't read as it was supplied.** It's minor, since both elements are obsolete and nothing breaks out.
   - Input: `<xmp>{{+x}}</xmp>` or `<plaintext>{{+x}}`, with `Sat & Sun <closed>`. `{{x}}` does the same.
   - Right answer: the page reads `Sat & Sun <closed>`, or else the placeholder is refused. Rule 8 in NOTES.md says that a value "reads on the page just as I supplied it", and README.md names both elements as places where the tag may stand.
   - What it did: it wrote `Sat &amp; Sun &lt;closed&gt;`, with no refusal. Character references aren't decoded in those elements, so a reader sees exactly that.

### For the owner to decide
Each of these follows the written rules, but could hurt a user. The worst is first.
1. **A false condition or an empty list can make a value the link's host.** With `city` as `evil.example`, `href="/{{?has_language}}{{language}}{{/}}/{{city}}/menu"` gives `//evil.example/menu` if the condition is false. `href="/{{*areas}}{{area}}{{,}}/{{/}}/{{city}}"` gives `//evil.example` if there are no areas. The filler takes both for a template that wrote `//{{city}}`, though it refuses the same harm in `/{{language}}/{{city}}/menu` with an empty `language`. Should these be refused too?
2. **A framework's event attributes take a value as plain text.** `@click="add('{{x}}')"` and `hx-on:click="add('{{x}}')"` accept `');alert(1);('`, and a browser decodes the escaped quotes before the framework runs them. README.md's warning about what an element does with an attribute gives no such example.
3. **`href="{{base}}{{path}}"` gives a broken link, with no refusal, unless `base` ends in a host.** With `/menu`, a base of `https://shop.example/app` gives `https://shop.example/app%2Fmenu`, and an empty one gives `%2Fmenu`. README.md recommends that form, and only NOTES.md spells out its limit.
4. **A `<br>` is written in two known places where it won't serve:** an `<option>` whose `<select>` comes from elsewhere, and after the broken `<svg><p><title/></svg>`.
5. **Lines run together for the rest of a page after an end tag is left out,** as in `<td><select><option>a</td><td>{{+x}}` in a table, or after `<svg><p>`. A browser has ended the select or the SVG by then.

### Already decided
I tried these gaps, and each is still as NOTES.md says.
- A value chooses the host in `<script src>`, `<base href>` and a `<meta>` refresh, and `..` climbs a path.
- A value adds to the host in `http:shop.example{{path}}`, and in `https://shop.example{{path}}.{{format}}` with an empty `path`.
- It does so too where the link's slashes are character references. Just one is enough, as in `/&#47;shop.example{{path}}`, though README.md and NOTES.md speak of two.
- Control bytes are written, and the cautious refusals stop some harmless pages, such as one with `<svg><style/></svg>`.
