import scan { ParseError }

test "each kind of item is read, in any order" {
  sheet = read_sheet("""
    A, B > C \{ color: $ink; padding: 2px }  // A comment.
    @theme night extends dark \{ ink: #fff; }
    @token ink: /* another */ #000;
    @mode contrast /* of text */ = high \{ ink: #111 }
    @inherited color: $ink;
    @pass-down /* for spinners */ busy ;
    @property padding: 0;
    """)
  expect sheet.tokens.map(token => token.name) == ["ink"]
  expect sheet.themes.map(theme => (theme.name, theme.parent)) == [("night", "dark")]
  expect sheet.modes.map(mode => ("{mode.name}", mode.settings.size)) == [("contrast=high", 1)]
  expect sheet.properties.map(line => (line.initial.name, line.is_inherited))
    == [("color", true), ("padding", false)]
  expect sheet.pass_downs.map(line => line.state) == ["busy"]
  expect sheet.rules.size == 1 and sheet.rules[0].selectors.size == 2
  expect sheet.rules[0].settings.map(setting => setting.term) == [:token("ink"), :literal(:size(2))]
}

expect read_sheet(each("", " // Nothing.", "/**/")) == SheetSyntax {}

test "a mistake is refused where it is" {
  expect read_sheet("A \{\n  color: blue;\n}") fails ParseError { line: 2, column: 10, .. }
  expect read_sheet("A \{ a: 0 b: 0 }") fails ParseError { line: 1, column: 10, .. }
  expect read_sheet("\n@tokens a: 0;") fails ParseError { line: 2, column: 1, .. }
}

test "a mode needs an axis and a name, and extends nothing" {
  expect read_sheet("@mode wide \{}") fails ParseError { column: 12, .. }
  expect read_sheet("@mode =wide \{}") fails ParseError { column: 7, .. }
  expect read_sheet("@mode a= \{}") fails ParseError { column: 10, .. }
  expect read_sheet("@mode a=b extends c \{}") fails ParseError { column: 11, .. }
}

test "a @pass-down line has one state's name, and nothing else" {
  expect read_sheet("@pass-down {each("", ":busy", "!busy")};") fails ParseError { column: 12, .. }
  expect read_sheet("@pass-down busy, idle;") fails ParseError { column: 16, .. }
  expect read_sheet("@pass-downbusy;") fails ParseError { column: 1, .. }
  expect read_sheet("A \{ @pass-down busy; }") fails ParseError { column: 5, .. }
}

test "a sheet that's cut off is refused" {
  text = each(
    "A",
    "A,",
    "A \{",
    "A \{ a",
    "A \{ a:",
    "A \{ a: $",
    "A \{ a: 0;",
    "@token a: 0",
    "@token a: 0 }",
    "@theme",
    "@theme a extends",
    "@mode",
    "@mode a",
    "@mode a=",
    "@mode a=b",
    "@pass-down",
    "@pass-down a",
    "/* A \{}",
    "A \{ /* }",
  )
  expect read_sheet(text) fails ParseError { .. }
}
