# Notes

## Rules that must always hold
1. A value that I supply is never read as template syntax.
2. Nothing in a false branch is asked of me, or written.
3. I get the same output, questions and refusal however I cut up the input, and with any size of buffer.
4. A fragment that includes itself, directly, through others or through a list, is refused.
5. A value can't break out of the text, attribute or link that it lands in, give a link a scheme that runs a script, change a host that was whole before it, or turn my template's path into a host. Nor can a condition, a list or a fragment turn that path into a host. That has two limits, where a condition is false: `https://{{?own}}shop.example/{{/}}{{city}}` lets `city` choose the host, and `&#47;{{?fr}}fr{{/}}/menu` makes `menu` the host.
6. Filling never allocates, and no template or value can crash it or make a call hang, even an endless list with an empty row.
7. A list gives the same page as its row written out once for each item, with the separator between. The exception is a slash across one of its tags that would join a link's first ones, or stand alone after a bare `http:` or `https:`. Nothing is asked for or written for an item that I didn't say was there.
8. Apart from its line breaks, a value reads on the page just as I supplied it. The only markup that `{{+name}}` writes is `<br>`. That has a limit after broken markup: a browser takes all that follows `<svg><p><title/></svg>` for the page's title, and so reads a later `<br>` as text.

## Other rules
### Templates and values
- A false branch, such as a separator after my no, still has to be well formed, and its sections count toward the limit.
- A tag or a section has to end in the template or fragment where it began, so a `{` that ends a fragment is text. HTML needn't: a fragment may open a tag that its includer closes.
- A list's empty branch is first read after my no. So a fault in it, or a missing `{{/}}` after it, is refused once all the rows are written.
- A name is asked for each time that it's used, and afresh in each row.
- Fragments are the same if their names match byte for byte. The outermost template has no name, so if it includes itself, the refusal comes inside that copy.
- A template's comment ends at its first `}}`.
- Bytes aren't checked for being UTF-8, and a piece may end inside a character. A value's control bytes are written in text and attributes.
- The first byte that a value writes ends an unfinished character reference before it. So `&copy{{year}}` shows ©, and neither `&{{name}};` nor `&{{+name}};` is a reference, even if line breaks are dropped first.

### Line breaks
- An element that takes no `<br>` lasts until its own end tag, even where a browser would end it sooner. Tags inside one that only holds text, such as a textarea, don't count. If that one is in an SVG or a math, they may count, and can stop every later `<br>`.
- An `<svg … />`, a `<math … />`, a `<foreignObject … />` or an SVG's `<title … />` is empty. If such a tag has a link attribute, the filler can't tell, and takes the reading that writes no `<br>`.
- No `<br>` is written in the rest of a foreignObject that has had another inside it, or anywhere after `<svg>` or `<math>` has nested 255 deep.

### Links
- A scheme that the template writes in full, such as `courier:`, is trusted. If a placeholder comes before its end, it has to be a safe one, even where the template writes the colon.
- A character reference that could hide a scheme's colon is refused after a placeholder, and so is a placeholder after it, as in `href="caf&eacute;/{{dish}}"`. With `./` before it, that link is fine.
- Blanks may come before a base. A section or a fragment may stand between it and its path, but nothing may be written there, not even a line break.
- The rules for a host read a link's start as a browser does. They ignore leading blanks, tabs and line breaks, take `\` for `/`, and skip a third slash.
- A character reference in a host counts as letters of its name, whatever it stands for. A placeholder is refused as `misplaced_value` straight after an `&` there, or if the host so far is only references.
- A value that begins a link may name a host by itself. If it stops short of one, as `/`, `//` and `https://` do, a slash after it is refused as `unsafe_link`, and so is a character reference that could hide one.
- Until a link has more than slashes and references, any reference may be a slash. So `/&#26085;/{{x}}/menu` is refused as `unsafe_link` if `x` is empty, and so is a section in place of `{{x}}`. After a section, a row or a fragment there, a reference that begins `&#`, `&s`, `&b`, `&T` or `&N` is refused too, once its `&` is written.
- After a value, a section, a row or a fragment that leaves the link at `http:` or `https:`, the template may write `//` and a host. With only one slash, that's written and the path is refused, since an https page reads `http:/menu` as the host `menu`.
- Only a value counts as leaving a srcset's link empty, and it does so straight after a comma too. So `/a.jpg,{{large}} 2x` is refused if `large` is empty, but `{{?has_small}}/a.jpg{{/}} 1x` is written even if the condition is false.

### Where browsers could disagree
These refusals are cautious, and stop some harmless pages.
- Every placeholder is refused after the end tag of an open title, textarea, noscript, iframe, xmp, noembed, noframes or desc, if that end tag is inside a tag, a comment, a script or a style. So is one whose value could finish such an end tag. `</xmp>` counts as a plaintext's end tag here, as in `<plaintext title="</xmp>" id="{{x}}">`.
- Every placeholder is refused after a script or a style that may be read as markup, if it holds what would then be a tag or a comment, such as `a<b`. `a < b` is fine.
- A script or a style may be read as markup inside an `<svg>`. It may anywhere after a `<math>`, a `<foreignObject>`, a `<frameset>`, a tag inside an SVG's title or desc, or a `<col>` that follows a template's tag with no `<table>` between. A style also may after a `<select>`.
- In SVG, only `<title/>` and `<desc/>`, spelled just so, are known to be empty. `<title />`, `<svg/>`, `<script/>` and `<style/>` count as open in these refusals.
- An `<xmp>` or a `<plaintext>` stops placeholders wherever a browser may take it for a tag, which includes an SVG. It doesn't in a comment, a script or an element that only holds text, and its own attributes still take values.
- A placeholder is refused inside a CDATA section, and anywhere after one that holds `</`, `<!`, or a `<` after a `>`.
