# Component style resolver

This library works out how the widgets of a C++ toolkit should look, and tells a design system's maintainers why they look that way.

It compiles a *sheet*, which has style rules much like CSS's, and *tokens*, which are named colors and sizes that themes and modes can change. Given a widget with its ancestors and states, it returns each property's value, where that value came from, and which state changes call for a restyle. Layout and painting stay with the toolkit.

## Call it
This program, [hosts/cpp/example.cpp](hosts/cpp/example.cpp), resolves a disabled button in a dark dialog, and asks why it came out blue.
```cpp
#include <iostream>

#include "style_resolver.hpp"

int main() {
  // This throws style::CompileError, with a line and a column, if the sheet has a mistake.
  style::Sheet sheet(R"(@token blue: #1a73e8;
    @theme dark { blue: #8ab4f8; }
    @property background: #0000;
    @property padding: 4px;
    Button:hover { padding: 6px; }
    Button:disabled { background: #dadce0; }
    Dialog Button.primary { background: $blue; })");

  // A path goes from the root down to the widget. Each item is {type, id, classes, states, theme, modes}.
  style::Path path = {{"Dialog", "", {}, {}, "dark"}, {"Button", "ok", {"primary"}, {"disabled"}}};
  style::Style look = sheet.resolve(path);

  std::cout << std::boolalpha;
  std::cout << "padding: " << look.at("padding").pixels() << '\n';
  std::cout << "background's rule: " << look.at("background").origin.rule->selector << '\n';
  std::cout << "restyle on the dialog's hover: " << look.needs_restyle(0, "hover") << '\n';
  std::cout << "restyle on the button's hover: " << look.needs_restyle(1, "hover") << '\n';
  std::cout << sheet.explain(path, "background");
}
```
Run these commands from the project's top folder, to build the library and the program and then run it.
```sh
stet build --lib c style_resolver.stet -o dist/c   # To ship it, write release in place of build.
cc -O2 -c dist/c/style_resolver_rt.c -o dist/rt.o
c++ -std=c++17 -O2 -Idist/c -Ihosts/cpp hosts/cpp/example.cpp dist/rt.o dist/c/libstyle_resolver.a -pthread -o dist/example
dist/example
```
The program prints this.
```text
padding: 4
background's rule: Dialog Button.primary
restyle on the dialog's hover: false
restyle on the button's hover: true
background is #8ab4f8 in theme dark
  set by `Dialog Button.primary` on line 7
  through $blue, from theme dark on line 2
  `Button:disabled` on line 6 matches Button[1], but is less specific
  depends on no state
```
[hosts/cpp/style_resolver.hpp](hosts/cpp/style_resolver.hpp) has the whole interface, and [hosts/cpp/demo.cpp](hosts/cpp/demo.cpp) goes on to restyle a button as its states change.

Keep each widget's Style. When a state changes, ask `needs_restyle` for that widget and for those inside it. That covers states that pass down too, so give each widget only its own states. A state that calls for a restyle may still turn out to change nothing. Always resolve again if a type, id, class, theme, mode or parent changes. Any number of threads can share a Sheet.

A widget names a mode as in `path[0].modes["density"] = "compact"`. A Style's `modes` lists those in effect, in the sheet's order, each with the depth of the widget that chose it. Each of an origin's `tokens` has either a `mode` or a `theme`, whichever gave the setting that was used.

## Write a sheet
```text
@token blue: #1a73e8;              // The @token lines make up the theme "base".
@token accent: $blue;              /* A token can refer to another. */
@token gap: 8px;

@theme dark { blue: #8ab4f8; }     // This changes $accent too.
@theme roomy extends dark { gap: 12px; }

@mode density=compact { gap: 4px; }  // A mode is on an axis, and goes with any theme.
@mode density=normal {}
@mode contrast=high { accent: #000080; }

@property background: #0000;       // Each property is declared with its initial value.
@property padding: 0;
@inherited color: #202124;         // This one passes from a widget to those inside it.

@pass-down disabled;               // Everything in a disabled widget counts as disabled.

Button, .chip { padding: $gap; }
Dialog#save > Row Button.primary:hover:!disabled { background: $accent; }
```
- **Values** are colors (`#rgb`, `#rgba`, `#rrggbb` or `#rrggbbaa`) and sizes (`0`, or `px` with up to three decimals and no exponent). A token or a property keeps the kind that it's declared with.
- **Selectors** have a type or `*`, an `#id`, any `.classes`, and states that have to be on (`:hover`) or off (`:!hover`). A space means any ancestor, and `>` means the parent. A comment isn't a space, so `Button/*.primary*/:hover` means `Button:hover`, and `Dialog/**/Button` is refused. Names are made of ASCII letters, digits, `-` and `_`, and case matters.
- **A state passes down** if a `@pass-down` line names it, anywhere in the sheet. It then counts as on for a widget if that widget or any of its ancestors has it, in every part of every selector. Nothing inside can switch it off, and it never passes up. An explanation says where it comes from, as in `disabled passes down from Panel[1]`. Other states need no declaring.
- **A selector can never match** if one part has both `:s` and `:!s`, or if `s` passes down, one part has `:s` and a later part has `:!s`. So `Panel:disabled Button:!disabled` can't keep a button live. The sheet still compiles, and where that rule would beat the winner, an explanation says that it `can never match Button[1], since it needs disabled both on and off`.
- **The winner** has the most ids, then the most classes and states, then the most types. The later rule wins a tie. If no rule matches, an inherited property comes from the nearest ancestor that has one, and otherwise a property has its initial value.
- **A widget's theme** is the nearest one on its path, or else `base`. Its tokens are looked up there, even those that it inherits. A theme extends `base` or an earlier theme.
- **A widget's modes** are the nearest one on its path for each axis. They come before the theme, for every token along a chain, even one that the widget inherits. Of several that set a token, the later in the sheet wins. Like a theme, a mode only changes existing tokens. It extends nothing.
- **A sheet is refused** for bytes that aren't UTF-8, a comment that's never closed, a token cycle in any theme, an unknown token, property or parent theme, a name that's declared or set twice, or a value of the wrong kind.
- **Modes can't close a loop.** There are too many mixes to try each. So for each theme, its references are put together with those of every mode, and a loop among them is refused as a token cycle, **even if no single mix has that loop.** For example, `contrast=high` can't set `a: $b` if `contrast=low` sets `b: $a`, though the two never apply together.

## Link a toolkit or a plugin
Link the resolver into each part of the program that includes the header. Any part can then use a Sheet that another compiled.
```sh
cc -O2 -fPIC -c dist/c/style_resolver_rt.c -o dist/rt.o   # -fPIC is optional if cc builds PIEs by default.
flags="-std=c++17 -O2 -Idist/c -Ihosts/cpp" resolver="dist/rt.o dist/c/libstyle_resolver.a -pthread"
c++ $flags -fPIC -shared toolkit.cpp $resolver -o dist/libtoolkit.so
c++ $flags -fPIC -shared plugin.cpp $resolver -o dist/plugin.so   # The program loads this by dlopen.
c++ $flags app.cpp dist/libtoolkit.so $resolver -ldl -o dist/app
```
Each part has its own copy of the library, and a Sheet always calls the copy that compiled it. That leaves these limits:
- **Don't unload a plugin until every copy of each Sheet that it compiled is destroyed,** and any exception that came from one. A plugin that only uses other parts' sheets has no such limit, and a Style or an explanation can outlive any plugin.
- **Build every part with the same style_resolver.hpp.**
- **The C interface doesn't do this for you.** Pass a `style_resolver_Sheet` only to calls in the part that compiled it, or rules will silently go missing. `style_resolver_use_allocator` also only reaches the copy in the part that calls it.

## What's proved
These hold for every sheet and every path. They start from the sheet as it's been read, and end at the answer that's handed to the C++ header. The main proofs are in [as_written.stet](as_written.stet) and [guarantees.stet](guarantees.stet).
- **The right rule wins.** The rule that an origin names matches, and beats every other that applies, as "The winner" above describes. A property has its initial value only if no rule applies, and comes from an ancestor only if it's inherited.
- **Just the states that a `@pass-down` line names pass down,** and never up. A widget gets the same values and origins as if the compiled sheet passed nothing down, and the toolkit copied those states to the widgets inside.
- **The nearest theme applies, and so does the nearest mode on each axis.** A style lists just those modes, with their depths, in the sheet's order. A path is refused if it's empty, or if the sheet lacks that theme or one of those modes. Any other is resolved.
- **An origin is true.** Every property gets its value from the rule that its origin names, or else from its declaration. The origin lists each token on the way, with the line and the mode or theme that set it. Of the modes in effect that set a token, the last in the sheet is used, and if none does, the theme is.
- **A property keeps its kind.** No rule, theme or mode turns a color into a size, or the reverse.
- **A sheet with a token cycle in any theme is refused,** and so is one with a loop through its modes, or one that isn't UTF-8.
- **A mode changes only its own tokens.** Changing one axis's mode leaves a property's value and origin alone, unless the old or the new mode sets a token that the origin lists. Modes never change which rule wins, or which states are relevant.
- **Unreported states change nothing.** However many states outside a style's `relevant_states` change, it keeps its theme, modes, values, origins and relevant states. In the same way, a property stays as it is while the states in its `depends_on` do.
- **The reported states are those that the winning rule tests, or a rule that would beat it,** wherever that rule's types, ids and classes fit. A state that passes down is reported on that widget's ancestors too, whichever of them have it now.
- **The check for a selector that can never match is exact** ([core/clashes.stet](core/clashes.stet)). If it finds a state that's needed both on and off, the selector matches in no states. If it doesn't, some states make the selector match wherever its types, ids and classes fit.
- **Resolving and explaining never hit an internal error, and no call loops forever.**

## What's only tested
- **Reading a sheet is only tested,** and that includes its colors, sizes and line numbers. Random sheets are written out and read back, with comments wherever they may stand, and with one that's never closed. They're saved with each kind of line ending, and compared with copies whose `@pass-down` lines are blank. Damaged ones are tried too, and so are random bytes, where a plain decoder says at which line and column they stop being UTF-8.
- **Most refusals are only tested.** That covers mistakes other than cycles and bad UTF-8, which mistake is reported and where, which error a refused path gets, and that a sheet with no mistakes is accepted. Mistakes are put in random sheets, and a plain model says which to expect. It also checks the theme, tokens, modes and place that are given for a loop.
- **The form of a style is only tested.** That covers how a selector is printed, and that lists of states are sorted and have no repeats. Every field is compared with a plain model, on random sheets that mix themes, modes, tokens, selector lists, inheritance and states that pass down.
- **What `explain` says is only tested,** including that it reports a selector that can never match, and names its leftmost clash. Each line is compared with the same model. Where it says that a rule would win if it matched, or that it can never match, that's tried in every combination of states.
- **The C++ header is only tested.** It passes a path in and the answer out, and has `needs_restyle`. Its tests include threads that share a sheet, and running out of memory at each allocation.
- **Toolkits and plugins are only tested,** and only with GCC on Linux. `test/parts.sh` has a program, its toolkit or its plugin compile random sheets, and any of the three use them, optimized or not. Each answer and error is compared with a single program's.

A few things are checked at run time, and a failed check throws `style::Error`. One is that a widget's text and a property's name are UTF-8. The others are the only steps of compiling that aren't proved free of internal errors: working out a theme's tokens, looking for or reporting a cycle, and counting a selector's classes and states.

## Speed and limits
With 10,000 rules, 2,000 tokens, 20 themes and 40 properties, compiling took about 50 ms, and resolving a widget 12 deep about 90 µs (hosts/cpp/large.cpp). Three modes in effect added about 2% to that, and two states that pass down about 10%. With 2,000 tokens, 20 themes and 90 modes, compiling took 2 ms.

Nothing limits a call's time or memory, since a toolkit's own maintainers write its sheets, and the proofs say nothing about either. Some inputs cost far more than their size, and these costs are accepted:
- Each theme keeps about 32 bytes for every token, so 500 themes and 5,000 tokens took 85 MB, and a 170 KB sheet with 5,000 of each took 790 MB.
- The modes' references are checked once for each theme, so 500 themes with 100,000 such references took 0.7 s to compile.
- Each token on a chain is looked for in each mode that's in effect, so a chain through 5,000 modes took 40 ms to resolve, and one through 100,000 took 54 s.
- Each property's origin lists its whole chain of tokens, so 2,000 properties on one chain of 2,000 tokens took about 1 s and 900 MB to resolve.
- Each selector in a list keeps a copy of its block, so 100,000 selectors with 40 settings took 330 MB.
- Each rule for an inherited property can take time in proportion to the square of a path's depth. With 100 rules like `Row:hover Row` that each set 8 such properties, resolving took 9 ms inside 30 rows, and 0.3 s inside 200.
- A state that passes down is copied to each widget below it for the length of a call, so 1,000 of them at the root of a path 2,000 deep took 90 ms and 80 MB.

## What's where
- **The top folder** has the library's three calls, in style_resolver.stet and its parts, with the proofs about whole calls.
- **syntax/** reads a sheet's text.
- **compiler/** looks up a sheet's names, and refuses its mistakes.
- **core/** has what a compiled sheet is made of, matches selectors and picks the winning rules.
- **hosts/cpp/** has the C++ header, the example, the demo, the C++ tests and the timings.
- **tests/** has the tests that are written in Stet, and their plain models. `stet test` runs them, along with the .tests files that sit beside the code.
- **test/** has the shell scripts that build and run everything in hosts/cpp/. `stet test --scripts` runs those too.
- **proofs/** has proofs that `stet prove` saved, so that it needn't search for them again.
- **.ci/** has the script that checks a change.
