# Notes

## Open questions
None.

## Rules that must always hold
1. The most specific matching rule wins, and the later rule wins a tie.
2. Only an inherited property comes from an ancestor, and then from the nearest one that has a matching rule for it.
3. A sheet with a token cycle in any theme is refused, even if nothing uses that theme or token. So is one where a theme's references and those of all the modes form a loop.
4. Once a sheet compiles, every mix of its themes and modes gives each property a value of its own kind, a color or a size. The origin given for it is where that value really came from.
5. Changing states that weren't reported as relevant never changes a widget's style.
6. Changing one axis's mode leaves a property's value and origin alone, unless its chain has a token that the old or the new mode sets. It never changes which rule wins, or which states are relevant.
7. A widget gets the same values and origins as it would if the `@pass-down` lines were blank, and the toolkit copied each such state to every widget inside the one that has it.
8. An explanation says that a rule can never match only if no states make it match, and that it would win only if some states make it match.
9. Putting a comment between two pieces of a selector, with no white space added, never changes which widgets it matches or how specific it is.
10. No sheet and no widget, however malformed, crashes the toolkit. Whatever bytes a sheet holds, it compiles or gives a compile error with a true line and column, unless memory runs out. A call that's refused memory throws `std::bad_alloc`, and gives back what it took. This doesn't cover the system ending a process for the memory that it uses.
11. A sheet gives the same answers and errors whichever part of a C++ program compiled it, and whichever part uses it: the program itself, a shared library or a plugin.

## Other rules
These are the ones that neither SPEC.md nor README.md gives.

### Reading a sheet
- A line ends with LF, CR LF or CR. A byte order mark at the start is skipped, and columns count characters.
- In a selector, the line end after a `//` comment is white space, so it means "any ancestor". One inside `/* */` doesn't.
- A size may have a sign, and needs digits on only one side of its point, as in `-.5px` or `+1.px`. A fourth decimal is refused, even if it's a zero, and never rounded.
- Tokens and properties may be used before they're declared.
- Types, ids, classes and states aren't declared. A widget may have ones that the sheet never mentions, and a misspelled one in a selector just doesn't match. A misspelled state in a `@pass-down` line compiles too, and the state that was meant doesn't pass down.
- A token, theme or property may have the same name as a state.

### Which mistake is reported, and where
- A sheet's first mistake is reported, looking at its UTF-8 first, then syntax, tokens, each theme, each mode, loops through modes, properties, `@pass-down` lines and each rule. Within one of those, a name that's given twice is found first, and a cycle last. But a theme's unknown parent is reported after a repeat of the theme's name, and before any mistake in its settings.
- A sheet that isn't UTF-8 has a syntax mistake where its first invalid sequence starts, and the message mentions UTF-8. Overlong forms, surrogates and sequences that are cut short are all invalid.
- Wherever a comment may stand, a `/*` with no `*/` is a syntax mistake at the `/*`: "this comment is never closed". An earlier syntax mistake comes first.
- A type or `*` with only comments between it and the piece before is a syntax mistake, at that type or `*`. So is a comment within a piece, as in `Button./* x */primary`, at the comment.
- A mode's name is its axis and its own name together, so one that's declared twice is blamed at its axis.
- A state that's named in two `@pass-down` lines is a duplicate name, at the second one's name.
- A loop's message names every mode with a setting that's a link of that loop, in the sheet's order, even if the theme or another mode has the same link. Its place is the last of those settings.

### Paths
- Only the theme and the modes that are in effect have to exist, so an unknown one on an ancestor is no error if a nearer widget replaces it.
- An unknown theme is reported before an unknown mode. Of several unknown modes, it's the one whose axis the path names first, and in C++ a widget's axes count in the order of their std::map.
- Nothing switches an axis off, so a sheet that needs a way back declares an empty mode.
- In C++, an empty id or theme means that the widget has none, and an empty mode that it names none on that axis.
- A C++ widget can't name an axis twice. If one does so through the C interface, its last mode on that axis counts.
- A widget's text or a property's name that isn't UTF-8 gives a plain `style::Error`, whose message mentions UTF-8.

### Explanations
- An explanation has a line for each state that passes down, if an ancestor has it and the widget itself doesn't, whether or not a rule tests it. It names the nearest ancestor that has the state itself. These lines are in the sheet's order, after the origin's tokens and before the other rules.
- The other rules are listed from the strongest down. Of those that lack the right states, only the first that could match is said to be sure of winning if it did.
- A selector that can never match is only listed where its types, ids and classes fit the path. If several of its states clash, the explanation names that of the leftmost `:!s` that does.
