import scan { ParseError }

test "each kind of item is read, in any order" {
  sheet = read_sheet("""
    A, B > C \{ color: $ink; padding: 2px }  // A comment.
    @theme night extends dark \{ ink: #fff; }
    @token ink: /* another */ #000;
    @inherited color: $ink;
    @property padding: 0;
    """)
  expect sheet.tokens.map(token => token.name) == ["ink"]
  expect sheet.themes.map(theme => (theme.name, theme.parent)) == [("night", "dark")]
  expect sheet.properties.map(line => (line.initial.name, line.is_inherited))
    == [("color", true), ("padding", false)]
  expect sheet.rules.size == 1 and sheet.rules[0].selectors.size == 2
  expect sheet.rules[0].settings.map(setting => setting.term) == [:token("ink"), :literal(:size(2))]
}

expect read_sheet(each("", " // Nothing.", "/**/")) == SheetSyntax {}

test "a mistake is refused where it is" {
  expect read_sheet("A \{\n  color: blue;\n}") fails ParseError { line: 2, column: 10, .. }
  expect read_sheet("A \{ a: 0 b: 0 }") fails ParseError { line: 1, column: 10, .. }
  expect read_sheet("\n@tokens a: 0;") fails ParseError { line: 2, column: 1, .. }
}

test "a sheet that's cut off is refused" {
  text = each(
    "A",
    "A,",
    "A \{",
    "A \{ a",
    "A \{ a:",
    "A \{ a: $",
    "A \{ a: 0;",
    "@token a: 0",
    "@token a: 0 }",
    "@theme",
    "@theme a extends",
    "/* A \{}",
    "A \{ /* }",
  )
  expect read_sheet(text) fails ParseError { .. }
}
