import ./tests/helpers { path_of, states_text }

const declarations = """
  @token ink: #000; @token text: $ink;
  @theme dark \{ ink: #fff; }
  @inherited color: $text; @inherited font-size: 13px; @property padding: 0;
  """

// The rules start on line 4.
fn sheet_with(rules: Str) -> Sheet { Sheet.compile("{declarations}\n{rules}") }

// Returns the color, font size and padding.
fn look(rules: Str, widgets: Str) -> Text {
  sheet = sheet_with(rules)
  sheet.resolve(path_of(widgets)).properties.map(property => "{property.value}").join(" ")
}

test "a property that no rule sets has its initial value" {
  expect look("Label \{ padding: 1px }", "Button") == "#000000 13px 0px"
  expect Sheet.compile("").resolve(path_of("Button")).properties.is_empty()
}

test "the most specific rule wins, property by property" {
  rules = "#ok \{ padding: 3px } .a \{ padding: 2px; color: #222 } Button \{ color: #111; font-size: 1px }"
  expect look(rules, "Button#ok.a") == "#222222 1px 3px"
}

test "the later rule wins a tie" {
  widget = each("Button.a.b", "Button.b.a", "Button.b.a.b")
  expect look(".a \{ padding: 1px } .b \{ padding: 2px }", widget) == "#000000 13px 2px"
  expect look(".b \{ padding: 2px } .a \{ padding: 1px }", widget) == "#000000 13px 1px"
}

test "each selector in a list has its own specificity" {
  rules = "#ok, Button \{ padding: 1px } .a \{ padding: 2px }"
  expect look(rules, "Button.a") == "#000000 13px 2px"
  expect look(rules, "Button#ok.a") == "#000000 13px 1px"
}

test "only an inherited property comes from an ancestor" {
  expect look("Dialog \{ color: #111; padding: 1px }", "Dialog Row Button") == "#111111 13px 0px"
}

test "a rule for a nearer widget beats a more specific one for a farther widget" {
  rules = "Row \{ color: #111; font-size: 1px } #main \{ color: #222; font-size: 2px } Button \{ color: #333 }"
  expect look(rules, "Dialog#main Row Button") == "#333333 1px 0px"
}

test "the nearest theme applies, even to a token that's inherited from outside it" {
  rules = "Window \{ color: $ink }"
  expect look(rules, "Window Dialog@dark Button") == "#ffffff 13px 0px"
  expect look(rules, "Window@dark Dialog@base Button") == "#000000 13px 0px"
}

test "a path needs a widget, and a theme that the sheet has" {
  expect sheet_with("").resolve([]) fails :empty_path
  expect sheet_with("").resolve(path_of("Dialog@drak Button")) fails :unknown_theme("drak")
}

test "only the theme that's in effect has to exist" {
  sheet = Sheet.compile("@token gap: 1px; @theme dark \{ gap: 2px; } @property padding: $gap;")
  style = sheet.resolve(path_of("Window@drak Dialog@dark Button"))
  expect style.properties[0].value == :size(2) and style.theme == "dark"
  expect sheet.resolve(path_of("Window@dark Dialog@drak Button")) fails :unknown_theme("drak")
}

test "a mistake in a rule or a property is refused" {
  expect sheet_with("A \{ color }") fails CompileError { problem: :syntax, line: 4, column: 11, .. }
  expect sheet_with(
    each("A \{ colour: #000 }", "A \{ color: $inc }", "@property gap: $gap;")
  ) fails CompileError { problem: :unknown_name, line: 4, .. }
  expect sheet_with(each("A \{ color: 1px }", "A \{ padding: $text }")) fails CompileError {
    problem: :wrong_kind,
    line: 4,
    ..,
  }

  expect sheet_with(
    each("A \{ padding: 0; padding: 0 }", "@property color: #000;")
  ) fails CompileError { problem: :duplicate_name, line: 4, .. }
}

test "an origin names the rule, the widget that it matched and each token on the way" {
  sheet = sheet_with("Dialog > Row \{\n  color: $text;\n}\nButton \{ padding: 1px }")
  style = sheet.resolve(path_of("Dialog@dark Row Button"))
  expect style.theme == "dark"
  expect style.properties.map(property => property.origin) == [
    Origin {
      rule: MatchedRule { selector: "Dialog > Row", depth: 1, number: 0 },
      line: 5,
      tokens: [
        TokenStep { name: "text", theme: "base", line: 1 },
        TokenStep { name: "ink", theme: "dark", line: 2 },
      ],
    },
    Origin { rule: none, line: 3, tokens: [] },
    Origin { rule: MatchedRule { selector: "Button", depth: 2, number: 1 }, line: 7, tokens: [] },
  ]
}

fn relevant(rules: Str, widgets: Str) -> Text {
  sheet = sheet_with(rules)
  states_text(sheet.resolve(path_of(widgets)).relevant_states)
}

test "a state is relevant whether it's on or off, and only to the properties that it can change" {
  sheet = sheet_with("Button:hover \{ color: #111 } Button:!pressed:hover \{ padding: 1px }")
  style = sheet.resolve(path_of(each("Button", "Button:hover", "Button:pressed:focus")))
  expect style.properties.map(property => states_text(property.depends_on))
    == ["0:hover", "", "0:hover 0:pressed"]
  expect states_text(style.relevant_states) == "0:hover 0:pressed"
}

test "the states of a rule that's beaten aren't relevant" {
  rules = "Button:hover \{ color: #111 } Button:disabled \{ color: #222 }"
  expect relevant(rules, "Button") == "0:disabled 0:hover"
  expect relevant(rules, "Button:disabled") == "0:disabled"
}

test "an ancestor's state is relevant only where the whole selector could use it" {
  rules = "Dialog:active > Row:hover Button:focus \{ padding: 1px }"
  expect relevant(rules, "Row Dialog Row Row Dialog Button") == "1:active 2:hover 5:focus"
  expect relevant(rules, "Row Dialog Button") == ""
  expect relevant("Row:hover Button \{ padding: 1px }", "Row Row:hover Button") == "0:hover 1:hover"
}

test "an inherited property depends on its ancestors' states, up to the one that sets it" {
  rules = ":disabled \{ color: #111 } Dialog \{ color: #222 } :hover \{ padding: 1px }"
  expect relevant(rules, "Window Dialog Row Button") == "1:disabled 2:disabled 3:disabled 3:hover"
}

test "an explanation has the origin, and why each rival doesn't win" {
  sheet = sheet_with("""
    Window \{ color: #111; padding: 1px }
    .a \{ color: #222 }
    .b \{ color: $text }
    Dialog, Dialog:active \{ color: #333 }
    :hover, Label:hover, *:focus > Window \{ color: #444 }
    """)
  path = path_of("Window Dialog.a.b.a@dark Button")
  expect sheet.explain(path, "color") == """
    color is #ffffff in theme dark
      inherited from Dialog[1], where it's set by `.b` on line 6
      through $text, from theme base on line 1
      through $ink, from theme dark on line 2
      `:hover` on line 8 would win if states made it match Button[2]
      `Dialog:active` on line 7 would win if states made it match Dialog[1], unless a stronger rule matched too
      `:hover` on line 8 would win if states made it match Dialog[1], unless a stronger rule matched too
      `.a` on line 5 matches Dialog[1], but comes earlier
      `Dialog` on line 7 matches Dialog[1], but is less specific
      `Window` on line 4 matches Window[0], but is farther away
      depends on active of Dialog[1], hover of Dialog[1], hover of Button[2]

    """
  expect sheet.explain(path, "padding") == """
    padding is 0px in theme dark
      no rule applies, so it has its initial value from line 3
      depends on no state

    """
  expect sheet.explain(path, "colour") fails :unknown_property("colour")
}

test "an explanation doesn't promise a win to a rule that a stronger one would beat" {
  sheet = sheet_with("Button:hover \{ padding: 1px }\nButton.primary:hover \{ padding: 2px }")
  expect sheet.resolve(path_of("Button.primary:hover")).properties[2].value == :size(2)
  expect sheet.explain(path_of("Button.primary"), "padding") == """
    padding is 0px in theme base
      no rule applies, so it has its initial value from line 3
      `Button.primary:hover` on line 5 would win if states made it match Button[0]
      `Button:hover` on line 4 would win if states made it match Button[0], unless a stronger rule matched too
      depends on hover of Button[0]

    """
}

test "an explanation shows a value in one spelling, however it was written" {
  (written, shown) = each(
    ("-.5px", "-0.5px"),
    ("+1.px", "1px"),
    ("100.000px", "100px"),
    ("#ABCD", "#aabbccdd"),
    ("#abcf", "#aabbcc"),
  )
  text = Sheet.compile("@property p: {written};").explain(path_of("Button"), "p")
  expect text.lines()[0] == "p is {shown} in theme base"
}
