// States that pass down.

import random
import /compiler/errors { CompileError }
import /style_resolver { Sheet }
import ./drafts { random_draft }
import ./helpers { path_of, states_text }

const sample = """
  @token gray: #9aa0a6;
  @theme dark \{ gray: #5f6368; }
  @mode contrast=high \{ gray: #444444; }
  @property background: #ffffff;
  @property border: 0;
  @inherited color: #202124;
  Button:hover:!disabled \{ background: #1a73e8; }
  Button:disabled \{ background: $gray; }
  Row:disabled > Button \{ border: 1px; }
  Row:disabled \{ color: $gray; }
  Window:disabled Button \{ border: 2px; }
  """

// What's added starts on line 13.
fn sheet_with(added: Str) -> Sheet { Sheet.compile("{sample}\n@pass-down disabled;\n{added}") }

test "a state is named in only one line, and a line names only one state" {
  expect sheet_with("@pass-down disabled;") fails CompileError {
    problem: :duplicate_name,
    message: "disabled already passes down",
    line: 13,
    column: 12,
  }

  added = each("@pass-down ;", "@pass-down :busy;", "@pass-down busy, idle;")
  expect sheet_with(added) fails CompileError { problem: :syntax, line: 13, .. }
}

test "a state needs no rule, and may have the name of a token, a theme or a property" {
  state = each("/* for spinners */ busy ", "gray", "dark", "color", "Disabled")
  expect sheet_with("@pass-down {state};") succeeds
}

test "a state that's named twice comes after a property's mistake, and before a rule's" {
  added = "A \{ border: 0; border: 0 }\n@pass-down disabled;"
  expect sheet_with(added) fails CompileError { line: 14, .. }
  expect sheet_with("{added}\n@property p: $lost;") fails CompileError { line: 15, .. }
}

// Returns the background, border and color, each with the line and the depth of its rule.
fn look(sheet: Sheet, widgets: Str) -> List<Text> {
  sheet.resolve(path_of(widgets)).properties.map(property => {
    rule = property.origin.rule else return "{property.value}"
    "{property.value} by {property.origin.line} at {rule.depth}"
  })
}

test "a button in a disabled panel looks disabled, even under the pointer" {
  widgets = "Window Panel:disabled Button:hover"
  expect look(sheet_with(""), widgets) == ["#9aa0a6 by 8 at 2", "0px", "#202124"]
  expect look(Sheet.compile(sample), widgets) == ["#1a73e8 by 7 at 2", "0px", "#202124"]
}

test "other states don't pass down" {
  expect look(sheet_with(""), "Window Panel:hover Button") == ["#ffffff", "0px", "#202124"]
}

test "a misspelled state compiles, and the one that was meant doesn't pass down" {
  sheet =
    Sheet.compile("@pass-down disabeld; @property border: 0; Button:disabled \{ border: 1px; }")
  style = sheet.resolve(path_of("Panel:disabled Button"))
  expect style.properties[0].value == :size(0)
  expect states_text(style.relevant_states) == "1:disabled"
}

test "a state passes to every part of a selector, and to an ancestor that gives a property" {
  expect look(sheet_with(""), "Window Panel:disabled Row Button")
    == ["#9aa0a6 by 8 at 3", "1px by 9 at 3", "#9aa0a6 by 10 at 2"]
  expect look(sheet_with(""), "Window:disabled Panel Row Button")
    == ["#9aa0a6 by 8 at 3", "2px by 11 at 3", "#9aa0a6 by 10 at 2"]
}

test "a state never passes up" {
  expect look(sheet_with(""), "Window Row Button:disabled")
    == ["#9aa0a6 by 8 at 2", "0px", "#202124"]
}

test "a state that passes down is relevant where it's tested and above, but not below" {
  sheet = sheet_with("@pass-down busy;")
  style = sheet.resolve(path_of("Dialog Panel{each("", ":disabled")} Row Button"))
  expect style.properties.map(property => states_text(property.depends_on)) == [
    "0:disabled 1:disabled 2:disabled 3:disabled 3:hover",
    "0:disabled 1:disabled 2:disabled",
    "0:disabled 1:disabled 2:disabled",
  ]
}

test "values and origins are as they'd be if the toolkit copied the states" (seed: u64) {
  var rng = random.new(seed), draft = random_draft(edit rng)
  source = draft.write(edit rng)
  blanked = source.lines().map(line => if line.starts_with("@pass-down") { "" } else { line })
  sheet = Sheet.compile(source)
  plain = Sheet.compile(blanked.join("\n"))
  for _ in 0..10 {
    path = draft.random_path(edit rng, 7)
    expect sheet.resolve(path).properties.map(each => (each.value, each.origin))
      == plain.resolve(draft.copy_states(path)).properties.map(each => (each.value, each.origin))
  }
}

test "an explanation names the nearest ancestor with the state, unless the widget has it too" {
  widgets = "Window:disabled@dark Panel:disabled Dialog+contrast=high Button"
  expected = """
    background is #444444 in theme dark with contrast=high from Dialog[2]
      set by `Button:disabled` on line 8
      through $gray, from mode contrast=high on line 3
      disabled passes down from Panel[1]
      `Button:hover:!disabled` on line 7 would win if states made it match Button[3]
      depends on disabled of Window[0], disabled of Panel[1], disabled of Dialog[2], disabled of Button[3], hover of Button[3]

    """
  expect sheet_with("").explain(path_of(widgets), "background") == expected
  expect sheet_with("").explain(path_of("{widgets}:disabled"), "background")
    == expected.replace("  disabled passes down from Panel[1]\n", "")
}

test "an explanation lists passed states in the sheet's order, even those that no rule tests" {
  path = path_of("Window:busy Panel:disabled Label")
  expect sheet_with("@pass-down busy;").explain(path, "color") == """
    color is #202124 in theme base
      no rule applies, so it has its initial value from line 6
      disabled passes down from Panel[1]
      busy passes down from Window[0]
      depends on no state

    """
}
