# Component style resolver

A library for C++ toolkits. It compiles a sheet of tokens, themes and style rules. Given a widget with its ancestors and states, it returns each property's value, where that came from, and which state changes call for a restyle. Layout and painting stay with the toolkit.

## Build it and run the demo
```sh
stet build --lib c style_resolver.stet -o dist/c   # To ship it, write release in place of build.
cc -O2 -c dist/c/style_resolver_rt.c -o dist/rt.o
c++ -std=c++17 -O2 -Idist/c -Ihosts/cpp hosts/cpp/demo.cpp dist/rt.o dist/c/libstyle_resolver.a -pthread -o dist/demo
dist/demo
```
The demo asks why a disabled button in a dark dialog came out blue:
```text
background is #8ab4f8 in theme dark
  set by `Dialog Button.primary` on line 13
  through $accent, from theme base on line 4
  through $blue, from theme dark on line 5
  `Button:disabled` on line 12 matches Button[2], but is less specific
  depends on no state
```
`test/hosts.sh` builds and runs the demo, the C++ tests and the timings.

## Call it
[hosts/cpp/style_resolver.hpp](hosts/cpp/style_resolver.hpp) has the whole interface. Build this as you did the demo.
```cpp
#include <iostream>
#include "style_resolver.hpp"

int main() {
  // This throws style::CompileError, with a line and a column, if the sheet has a mistake.
  style::Sheet sheet("@property padding: 4px; Dialog Button:hover { padding: 6px; }");

  // A path goes from the root down to the widget. Each item is {type, id, classes, states, theme}.
  style::Path path = {{"Dialog"}, {"Button", "ok", {"primary"}, {"hover"}}};
  style::Style look = sheet.resolve(path);

  const style::Property &padding = look.at("padding");
  std::cout << padding.pixels() << '\n';                // 6
  std::cout << padding.origin.rule->selector << '\n';   // Dialog Button:hover
  std::cout << look.needs_restyle(1, "hover") << '\n';  // 1, where path[1] is the button
  std::cout << look.needs_restyle(0, "hover") << '\n';  // 0
  std::cout << sheet.explain(path, "padding");
}
```
Keep each widget's Style. When a state changes, ask `needs_restyle` for that widget and for those inside it. Always resolve again if a type, id, class, theme or parent changes. Any number of threads can share a Sheet.

## Write a sheet
```text
@token blue: #1a73e8;              // The @token lines make up the theme "base".
@token accent: $blue;              /* A token can refer to another. */
@token gap: 8px;

@theme dark { blue: #8ab4f8; }     // This changes $accent too.
@theme roomy extends dark { gap: 12px; }

@property background: #0000;       // Each property is declared with its initial value.
@property padding: 0;
@inherited color: #202124;         // This one passes from a widget to those inside it.

Button, .chip { padding: $gap; }
Dialog#save > Row Button.primary:hover:!disabled { background: $accent; }
```
- **Values** are colors (`#rgb`, `#rgba`, `#rrggbb` or `#rrggbbaa`) and sizes (`0`, or `px` with up to three decimals and no exponent). A token or a property keeps the kind that it's declared with.
- **Selectors** have a type or `*`, an `#id`, any `.classes`, and states that have to be on (`:hover`) or off (`:!hover`). A space means any ancestor, and `>` means the parent. A comment isn't a space, so `Button/*.primary*/:hover` means `Button:hover`, and `Dialog/**/Button` is refused. Names are made of ASCII letters, digits, `-` and `_`, and case matters.
- **The winner** has the most ids, then the most classes and states, then the most types. The later rule wins a tie. If no rule matches, an inherited property comes from the nearest ancestor that has one, and otherwise a property has its initial value.
- **A widget's theme** is the nearest one on its path, or else `base`. All of its tokens are looked up there, even those that it inherits. A theme extends `base` or an earlier theme.
- **A sheet is refused** for bytes that aren't UTF-8, a comment that's never closed, a token cycle in any theme, an unknown token, property or parent theme, a name that's declared or set twice, or a value of the wrong kind.

## What's proved
These hold for every sheet that compiles and for every path. The proofs start from the tokens, themes, properties and rules that the parser returns, and end at what `resolve` returns. The main ones are in [as_written.stet](as_written.stet) and [guarantees.stet](guarantees.stet).
- **The right rule wins.** The rule that an origin names matches, and outranks every other selector in the sheet that applies, in the order given above. An origin names no rule only if none applies, and an ancestor only for an inherited property.
- **The nearest theme applies.** A path is resolved if it has a widget and the sheet has that theme, and is refused otherwise.
- **An origin is true.** Every property gets a value, from the named rule's setting or else the initial one. The origin lists each token on the way, with the theme whose setting was used. Each of its lines is that of the setting that was used. Counting lines and printing a selector are only tested.
- **A property keeps its kind.** No rule or theme gives a size to one that's declared with a color, or the reverse.
- **A sheet with a token cycle in any theme is refused,** and so is one that isn't UTF-8. That a sheet with no mistakes is accepted is only tested.
- **Unreported states change nothing.** However many of them change, the theme stays the same, and so do each property's value, its origin and the states that it depends on. That also holds for each property and its own `depends_on`. The reports have just the states that NOTES.md describes. That they're sorted and have no repeats is only tested.
- **`resolve` and `explain` never panic, and neither they nor `compile` can loop forever.** That says nothing about running out of memory, or about how long a call takes. `compile` can't panic either, except where it orders a theme's tokens, reports a cycle or adds up a selector's classes and states. Those are checked at run time.

## What's only tested
- **Reading a sheet.** Random sheets are written out and read back, with comments wherever they may stand, and with one that's never closed. They're saved with each kind of line ending. Damaged ones are tried too, and so are random bytes, where a plain decoder says at which line and column they stop being UTF-8.
- **Refusing mistakes other than cycles and bad UTF-8, and which is reported where.** Mistakes are put in random sheets, and a plain model says which to expect.
- **What `explain` says.** Each line is compared with a plain model, as is every field of a style, on random sheets that mix themes, tokens, selector lists and inheritance. Where it says that a rule would win, that's tried in every combination of states.
- **The C++ header,** including `needs_restyle`, threads that share a sheet, and running out of memory at each allocation. The UTF-8 of a widget's text and a property's name is checked at run time. The header throws `style::Error` if any check fails.

## Speed
With 10,000 rules, 2,000 tokens, 20 themes and 40 properties, compiling took about 50 ms, and resolving a widget 12 deep about 90 µs (hosts/cpp/large.cpp).

Nothing limits a call's time or memory, and some inputs cost far more than their size:
- Each theme keeps about 50 bytes for every token, so 500 themes and 5,000 tokens took 120 MB, and a 170 KB sheet with 5,000 of each took 1.2 GB.
- Each selector in a list keeps a copy of its block, so 100,000 selectors with 40 settings took 330 MB.
- Each rule for an inherited property can take time in proportion to the square of a path's depth. With 100 rules like `Row:hover Row` that each set 8 such properties, resolving took 9 ms inside 30 rows, and 0.3 s inside 200.
