# Notes

## Open questions
- SPEC.md doesn't say who decides where a value lands. The filler works it out by following the HTML that it writes, so a template's author can't pick the wrong escape.
- SPEC.md names three places for a value. Anywhere else, such as in a script or an unquoted attribute, the placeholder is refused, since none of the three escapes is safe there.
- SPEC.md asks for fixed stacks and gives no sizes. They hold 64 sections and 32 fragments, and a name has up to 64 bytes.

## Rules that must always hold
1. A value that I supply is never read as template syntax.
2. Nothing in a false branch is asked of me, or written.
3. I get the same result however I cut up the input, and with a one-byte output buffer as with a large one.
4. A fragment that includes itself, directly or through others, is refused.
5. A value can't break out of the text, attribute or link that it lands in, or turn a link into a script.
6. Filling never allocates, and no template or value can crash it or make a call hang.
