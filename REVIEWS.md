# Reviews

## 2027-01-07, at 2e9ccea
**No bug found.**

### What was tried
Everything went through the C++ header, from callers that aren't committed.
- 20,000 random sheets that mix themes, modes, passed states, comments and line endings, against a new model written from README.md and NOTES.md. The 2,197 with a loop were refused. On 71,212 paths through the rest, values, origins, themes and modes all agreed, and changing unreported states changed nothing. 89,015 damaged sheets each compiled or gave a `CompileError`.
- About 90 odd values and sheets by hand: the largest sizes, stray signs, comments that hold rules, keywords as names, byte order marks and cut-off UTF-8.
- Life inside a toolkit: a shared library, a global Sheet, calls during exit, 8 threads at once, a Sheet that outlives its thread, a 32 KB stack, a fiber, a fork and null `string_view`s. Memory stayed level over 200,000 compiles and 100,000 refused calls.
- 20,000 each of tied rules, properties, selector parts, modes, passed states and ancestors, and 80,000 of most. Each call took under half a second. Only a widget with 20,000 classes was slower, at 1.4 s to explain (23 s with 80,000), and no toolkit has one.

### For the owner to decide
Each of these was seen. They may well be what you want, but they could mislead a sheet's author.
1. **An explanation offers a win that no states can bring about.** Take this sheet, and the path Panel:disabled, Button.
   ```text
   @pass-down disabled;
   @property background: #fff;
   Panel:disabled Button:!disabled { background: #00f; }
   ```
   It says "`Panel:disabled Button:!disabled` on line 3 would win if states made it match Button[1]", and that the background depends on both widgets' `disabled`. But that rule can never match. It's just what someone would write to keep one button live in a disabled panel, and nothing tells them that it can't work. Should the explanation say so?
2. **A misspelled state compiles.** With `@pass-down disabeld;` and a rule for `Button:disabled`, a button in a disabled panel looks live, and its explanation doesn't mention the misspelled line. NOTES.md only warns of this for selectors.
3. **A `//` comment can change what a selector means.** `Button// .primary` with `:hover { … }` on the next line styles a hovered Label inside a Button, as NOTES.md says. The explanation does print it as `Button :hover`.
4. **A sheet can be refused for a cycle that no widget could meet,** as README.md says. `@mode contrast=high { a: $b; }` with `@mode contrast=low { b: $a; }` gives "theme base has a token cycle with contrast=high, contrast=low".
5. **NOTES.md overstates which mistake comes first.** It says that within a theme, a name that's given twice is found first. But `@theme dark extends nope { gap: 1px; gap: 2px; }`, with `gap` declared, gives "there's no theme nope before dark". That mistake is real and earlier in the text, and the tests expect it, so it's probably the note that should change.
6. **The costs that README.md gives are real.** A 143 KB sheet with 5,000 tokens and 5,000 themes took 1.2 GB, and its example of inherited rules took 0.3 s inside 200 rows. One that it doesn't give is that each property lists its whole chain, so 2,000 properties on one chain of 2,000 tokens took 1.4 s to resolve.
