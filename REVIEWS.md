# Reviews

## 2027-01-07, at 2e9ccea
**No bug found.**

### What was tried
Everything went through the C++ header, from callers that aren't committed.
- 20,000 random sheets that mix themes, modes, passed states, comments and line endings, against a new model written from README.md and NOTES.md. The 2,197 with a loop were refused. On 71,212 paths through the rest, values, origins, themes and modes all agreed, and changing unreported states changed nothing. 89,015 damaged sheets each compiled or gave a `CompileError`.
- About 90 odd values and sheets by hand: the largest sizes, stray signs, comments that hold rules, keywords as names, byte order marks and cut-off UTF-8.
- Life inside a toolkit: a shared library, a global Sheet, calls during exit, 8 threads at once, a Sheet that outlives its thread, a 32 KB stack, a fiber, a fork and null `string_view`s. Memory stayed level over 200,000 compiles and 100,000 refused calls.
- 20,000 each of tied rules, properties, selector parts, modes, passed states and ancestors, and 80,000 of most. Each call took under half a second. Only a widget with 20,000 classes was slower, at 1.4 s to explain (23 s with 80,000), and no toolkit has one.

### For the owner to decide
Each of these was seen. They may well be what you want, but they could mislead a sheet's author.
1. **An explanation offers a win that no states can bring about.** Take this sheet, and the path Panel:disabled, Button.
   ```text
   @pass-down disabled;
   @property background: #fff;
   Panel:disabled Button:!disabled { background: #00f; }
   ```
   It says "`Panel:disabled Button:!disabled` on line 3 would win if states made it match Button[1]", and that the background depends on both widgets' `disabled`. But that rule can never match. It's just what someone would write to keep one button live in a disabled panel, and nothing tells them that it can't work. Should the explanation say so?
2. **A misspelled state compiles.** With `@pass-down disabeld;` and a rule for `Button:disabled`, a button in a disabled panel looks live, and its explanation doesn't mention the misspelled line. NOTES.md only warns of this for selectors.
3. **A `//` comment can change what a selector means.** `Button// .primary` with `:hover { … }` on the next line styles a hovered Label inside a Button, as NOTES.md says. The explanation does print it as `Button :hover`.
4. **A sheet can be refused for a cycle that no widget could meet,** as README.md says. `@mode contrast=high { a: $b; }` with `@mode contrast=low { b: $a; }` gives "theme base has a token cycle with contrast=high, contrast=low".
5. **NOTES.md overstates which mistake comes first.** It says that within a theme, a name that's given twice is found first. But `@theme dark extends nope { gap: 1px; gap: 2px; }`, with `gap` declared, gives "there's no theme nope before dark". That mistake is real and earlier in the text, and the tests expect it, so it's probably the note that should change.
6. **The costs that README.md gives are real.** A 143 KB sheet with 5,000 tokens and 5,000 themes took 1.2 GB, and its example of inherited rules took 0.3 s inside 200 rows. One that it doesn't give is that each property lists its whole chain, so 2,000 properties on one chain of 2,000 tokens took 1.4 s to resolve.

## 2027-01-07, at abd5360
**One bug found.**

### Bug: rules are silently ignored when a program and its toolkit's shared library both link the resolver
**Input.** Build `dist/c` as README.md says, with either `build` or `release`. The toolkit is a shared library that loads a sheet, and the program resolves with it.
```cpp
// toolkit.cpp
#include "style_resolver.hpp"
style::Sheet load(std::string_view text) { return style::Sheet(text); }
```
```cpp
// app.cpp
#include <iostream>
#include "style_resolver.hpp"
style::Sheet load(std::string_view text);
int main() {
  style::Sheet sheet = load("@property padding: 0; A, B, C, D, E, F, G, H, Button:hover { padding: 6px; }");
  style::Path path = {{"Button", "", {}, {"hover"}}};
  std::cout << sheet.resolve(path).needs_restyle(0, "hover") << '\n' << sheet.explain(path, "padding");
}
```
```sh
cc -O2 -fPIC -c dist/c/style_resolver_rt.c -o dist/rt.o
flags="-std=c++17 -O2 -Idist/c -Ihosts/cpp" libs="dist/rt.o dist/c/libstyle_resolver.a -pthread"
c++ $flags -fPIC -shared toolkit.cpp $libs -o dist/libtoolkit.so
c++ $flags app.cpp dist/libtoolkit.so $libs -o dist/app   # It doesn't link without $libs.
dist/app
```
**The right answer** is 1, and 6px from `Button:hover`. That's the only rule that matches, and SPEC.md says that it wins. Nothing in README.md or the header limits where a Sheet may be used.

**What it did,** in each of 200 runs, with no warning from the compiler, the linker or the library:
```text
0
padding is 0px in theme base
  no rule applies, so it has its initial value from line 1
  depends on no state
```
- **Small sheets hide it.** Without `H, ` the answer is right. In sheets with 9 to 200 types, every rule was lost.
- **No Sheet has to be shared.** Let the toolkit compile that sheet and resolve the button inside one function, which returns just the pixels. If the program only constructs a `style::Sheet` of its own, the toolkit's function returns 0 and not 6, at `-O0` and at `-O2`. With `-fvisibility-inlines-hidden` it returns 6.
- **A plugin** that's loaded by `dlopen`, and is passed the program's Sheet, loses the rules too.
- **Other parts of a sheet fail in the same setup.** With 12 themes or 12 modes, a declared one is refused, as in "there's no theme t3". With 12 `@pass-down` lines, a state didn't pass down, though the explanation said that it did. A mode with 13 settings was listed as in effect, but its setting wasn't used. A rule with 13 settings threw `Panic at core/cascade.stet:291 "a winner sets its property"`, though README.md says that resolving never hits an internal error.
- The example is right if both link one library that's built with `--shared`, which README.md doesn't mention.

### What else was tried
The last review compared values and origins, so this one looked at the rest. It used the release build, from callers that aren't committed, and found nothing more.
- Whole explanations and relevant states, against a new model that tries every placing of a selector: 32,000 paths through 4,000 sheets, many with over ten themes, modes, tokens, properties or passed states, and with types, ids, classes and states that share names.
- A tree of widgets that only restyles when `needs_restyle` would say to. None went stale in 12,000 changes of state.
- 320,000 short values, for which are accepted, how they print and their pixels. Every string of up to five selector pieces, spaces and comment marks (579,000), for which are accepted.
- Sheets joined end to end, blocks and comments inside one another, UTF-16, and CSS that isn't supported, such as `!important` and `:not()`.
- The C interface with no heap, under valgrind, including an axis that's named twice. Four threads that make the first call at once, in 1,000 runs. The C++ tests as C++20 and C++23, with LTO, static linking, hardening and `-ffast-math`.
- 200,000 each of comments in a selector, rules on one line, cycles, and tokens that lead into a cycle. Each took under 0.3 s.
