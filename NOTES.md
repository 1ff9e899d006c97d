# Notes

## Open questions
- The ticket on skipped sections only speaks of a link that has a slash so far. But `http:{{?cdn}}//cdn.example{{/}}/{{city}}` would let `city` choose the host on an https page, so rule 5 refuses that too: after a bare `http:` or `https:` and a section, one slash isn't enough.
- Rule 5 has two gaps that a condition can use. `https://{{?own}}shop.example/{{/}}{{city}}` can't be told from the `https://{{?a}}test.{{/}}{{city}}.example` that the ticket allows. And `&#47;{{?fr}}fr{{/}}/menu` is outside the rules for hosts. README.md warns of both.
- SPEC.md doesn't say who decides where a value lands. The filler works it out by following the HTML that it writes, so a template's author can't pick the wrong escape.
- SPEC.md names three places for a value. Anywhere else, such as in a script or an unquoted attribute, the placeholder is refused, since none of the three escapes is safe there.
- SPEC.md asks for fixed stacks and gives no sizes. They hold 64 sections and 32 fragments, and a name has up to 64 bytes.

## Rules that must always hold
1. A value that I supply is never read as template syntax.
2. Nothing in a false branch is asked of me, or written.
3. I get the same output, questions and refusal however I cut up the input, and with any size of buffer.
4. A fragment that includes itself, directly, through others or through a list, is refused.
5. A value can't break out of the text, attribute or link that it lands in, give a link a scheme that runs a script, change a host that was whole before it, or turn my template's path into a host. Nor can a condition, a list or a fragment turn that path into a host.
6. Filling never allocates, and no template or value can crash it or make a call hang, even an endless list with an empty row.
7. A list gives the same page as its row written out once for each item, with the separator between, unless a slash would join a link's first ones across one of its tags. Nothing is asked for or written for an item that I didn't say was there.
8. Apart from its line breaks, a value reads on the page just as I supplied it. The only markup that `{{+name}}` writes is `<br>`.

## Other rules
- Decided: a template that puts a placeholder in `<script src>`, `<base href>` or a `<meta>` refresh has chosen to trust that value. These get no rule of their own.
- Decided: a value of `..` is written. It stays on the same site, and refusing it would let one odd dish's name stop a whole menu.
- Decided: a value's control bytes are written in text and attributes, and a page has to declare UTF-8.
- Decided: the rules for a host don't cover `http:shop.example{{path}}`, `http:/shop.example{{path}}` or a link that writes even one of its first slashes as a character reference, so a value can still add to that name. README.md warns of it.
- Decided: the template's own text carries on a whole host after an empty value. In `https://shop.example{{path}}.{{format}}`, an empty `path` makes the `.` and `format` part of the host. README.md warns of it.
- Decided: a value can cut a host short, as in `https://shop.co{{env}}.uk`.
- Decided: blanks around a supplied URL are encoded, so I trim them.
- Decided: `tel:{{phone}}` and `mailto:{{address}}` encode `+` and `@`, so I supply the whole link.
- Decided: `&sect{{n}}` in a link needs `&amp;`.
- Decided: markup that's shown in a textarea isn't escaped for pasting.
- Decided: the places that get a `<br>` stand, including a `<noscript>`, a lone `<option>`, and those after broken or unclosed markup. So in `<svg><p><title/></svg>`, where a browser takes the rest of the page for its title, a later `<br>` is read as text, despite rule 8.
- Decided: the cautious refusals below remain, though they stop some harmless pages.
- A false branch still has to be well formed, and its sections count toward the limit.
- A tag or a section has to end in the template or fragment where it began. HTML needn't: a fragment may open a tag that its includer closes.
- A list is a section. I'm asked for another item at its opening tag and at the tag that ends each row, until I say no.
- A separator belongs to the later item, and is a false branch after a no. The empty branch is true just if my first answer was no.
- I'm only sent back after a yes to an item other than the first, once any separator is written. That's to the end of the list's opening tag.
- Decided: at any pause or refusal, I can read each list whose item is being asked about or written. A list stops being one of them as soon as I say no.
- `{{,}}` is refused as `misplaced_separator`, even in a false branch, unless it ends the row of a list that began in the same template or fragment.
- Decided: a list's empty branch is first read after my no. So a fault in it, or a missing `{{/}}` after it, is refused once all the rows are written.
- A `{` that ends a fragment is text, and doesn't join with a `{` after the fragment.
- Nothing is remembered, so a name that's used twice is asked for twice.
- Fragments are the same if their names match byte for byte. The outermost template has no name, so if it includes itself, the refusal comes inside that copy.
- A template's comment ends at its first `}}`.
- Bytes aren't checked for being UTF-8, and a piece may end inside a character.
- A value that isn't empty ends an unfinished character reference before it. So `&copy{{year}}` shows ©, even in a link, and `&{{name}};` isn't a reference.
- Where `{{+name}}` writes `<br>`, the line breaks that it drops don't end such a reference, and the first byte after them does. So `&{{+name}}` can't make one either.
- Where it writes no `<br>`, `{{+name}}` keeps the line breaks at a value's start and end too.
- An element that takes no `<br>` lasts until its own end tag, even where a browser would end it sooner. Tags inside one that only holds text, such as a textarea, don't count. If that one is in an SVG or a math, they may count, and can stop every later `<br>`.
- For `{{+name}}`, an `<svg … />`, a `<math … />`, a `<foreignObject … />` or an SVG's `<title … />` is empty. If such a tag has a link attribute, the filler can't tell, and takes the reading that writes no `<br>`.
- No `<br>` is written in the rest of a foreignObject that has had another inside it, or anywhere after `<svg>` or `<math>` has nested 255 deep.
- If a placeholder comes before the end of a link's scheme, the scheme has to be a safe one even where the template writes the colon. A character reference there that could hide a colon is refused too.
- A placeholder is also refused after such a reference, as in `href="caf&eacute;/{{dish}}"`. With `./` before it, that link is fine.
- A link begins with two placeholders if only blanks are written before the first, and nothing between them. A section or a fragment may stand between, but a line break may not.
- The rules for a host read a link's start as a browser does. They ignore leading blanks, tabs and line breaks, take `\` for `/`, and skip a third slash.
- A character reference in a host counts as letters of its name, whatever it stands for. A placeholder is refused as `misplaced_value` straight after an `&` there, or if the host so far is only references.
- Until a link has more than slashes and references, any reference may be a slash. So `/&#26085;/{{x}}/menu` is refused as `unsafe_link` if `x` is empty, and so is a section in place of `{{x}}`.
- A value that begins a link may name a host by itself. If it stops short of one, as `/`, `//` and `https://` do, a slash after it is refused as `unsafe_link`. So is a character reference that could hide one.
- After a link's first slashes and a section, a row or a fragment, a character reference that may hide a slash is refused as `unsafe_link`, once its `&` is written. That's one that begins `&#`, `&s`, `&b`, `&T` or `&N`.
- After a value, a section, a row or a fragment that leaves the link at `http:` or `https:`, the template may write `//` and a host. With only one slash, that's written and the path is refused, since an https page reads `http:/menu` as the host `menu`.
- In a srcset, an empty value straight after a comma counts as an empty link, even with no blank before it. So `/a.jpg,{{large}} 2x` is refused if `large` is empty.
- Only a value counts as leaving a srcset's link empty. `{{?has_small}}/a.jpg{{/}} 1x` is written even if the condition is false.
- A scheme that the template writes in full, such as `courier:`, is trusted.
- Every placeholder is refused after the end tag of an open title, textarea, noscript, iframe, xmp, noembed, noframes or desc, if that end tag is inside a tag, a comment, a script or a style. So is one whose value could finish such an end tag.
- Every placeholder is refused after a script or a style that may be read as markup, if it holds what would then be a tag or a comment, such as `a<b`. `a < b` is fine.
- A script or a style may be read as markup inside an `<svg>`. It may anywhere after a `<math>`, a `<foreignObject>`, a `<frameset>`, a tag inside an SVG's title or desc, or a `<col>` that follows a template's tag with no `<table>` between. A style also may after a `<select>`.
- In SVG, only `<title/>` and `<desc/>`, spelled just so, are known to be empty. `<title />`, `<svg/>`, `<script/>` and `<style/>` count as open in these refusals.
- An `<xmp>` or a `<plaintext>` stops placeholders wherever a browser may take it for a tag, which includes an SVG. It doesn't in a comment, a script or an element that only holds text, and its own attributes still take values.
- A placeholder is refused inside a CDATA section, and anywhere after one that holds `</`, `<!`, or a `<` after a `>`.
