// Selectors that need a state both on and off for one widget.

import /style_resolver { Sheet }
import ./helpers { path_of }

const panel_sheet = """
  @pass-down disabled;
  @property background: #ffffff;
  Panel:disabled Button:!disabled \{ background: #0000ff; }
  Button:hover \{ background: #00ff00; }
  """

const clashing = "Panel:disabled Button:!disabled"

fn background_of(source: Str, widgets: Str) -> Text {
  Sheet.compile(source).explain(path_of(widgets), "background")
}

// Returns the lines that are about other rules.
fn rivals_of(source: Str, widgets: Str) -> List<Text> {
  background_of(source, widgets).lines().filter_map(line => {
    if line.starts_with("  `") { "{line.trim()}" } else { none }
  })
}

test "a rule can never match if it needs a passed state off inside a widget that has it on" {
  expect background_of(panel_sheet, "Panel:disabled Button") == """
    background is #ffffff in theme base
      no rule applies, so it has its initial value from line 2
      disabled passes down from Panel[0]
      `Panel:disabled Button:!disabled` on line 3 can never match Button[1], since it needs disabled both on and off
      `Button:hover` on line 4 would win if states made it match Button[1]
      depends on disabled of Panel[0], disabled of Button[1], hover of Button[1]

    """
  expect background_of(panel_sheet, "Panel Button:hover") == """
    background is #00ff00 in theme base
      set by `Button:hover` on line 4
      `Panel:disabled Button:!disabled` on line 3 can never match Button[1], since it needs disabled both on and off
      depends on disabled of Panel[0], disabled of Button[1], hover of Button[1]

    """
  expect rivals_of(panel_sheet, "Button")
    == ["`Button:hover` on line 4 would win if states made it match Button[0]"]
}

test "a state may be on and off for two widgets, unless it passes down from the one to the other" {
  (first_line, selector) = each(
    ("", clashing),
    ("@pass-down disabled;", "Panel:!disabled Button:disabled"),
    ("@pass-down disabled;", "Panel:hover Button:!hover"),
  )
  source = panel_sheet.replace("@pass-down disabled;", first_line).replace(clashing, selector)
  expect rivals_of(source, "Panel Button") == [
    "`{selector}` on line 3 would win if states made it match Button[1]",
    "`Button:hover` on line 4 would win if states made it match Button[1], unless a stronger rule matched too",
  ]
}

test "of several states that clash, the one with the leftmost :! is named" {
  (selector, state) = each(
    ("Button:busy:!hover:hover:!busy", "hover"),
    ("Panel:disabled:!busy:busy Button:!disabled", "busy"),
    ("Panel:disabled Button:!focus:busy:!disabled:!busy", "disabled"),
    ("Panel:!disabled Button:disabled:!busy:busy:!disabled", "busy"),
  )
  expect rivals_of(panel_sheet.replace(clashing, selector), "Panel Button")[0]
    == "`{selector}` on line 3 can never match Button[1], since it needs {state} both on and off"
}

test "a rule that can never match is listed at each widget where it would beat the winner" {
  source = "@inherited color: #000000;\nRow:hover:!hover \{ color: #ffffff; }\n"
  path = path_of("Row Row Label")
  expect Sheet.compile(source).explain(path, "color") == """
    color is #000000 in theme base
      no rule applies, so it has its initial value from line 1
      `Row:hover:!hover` on line 2 can never match Row[1], since it needs hover both on and off
      `Row:hover:!hover` on line 2 can never match Row[0], since it needs hover both on and off
      depends on hover of Row[0], hover of Row[1]

    """
  expect Sheet.compile(source + "Label \{ color: #111111; }").explain(path, "color") == """
    color is #111111 in theme base
      set by `Label` on line 3
      depends on no state

    """
}

test "a selector that can never match has its states reported, and the rest of its list works" {
  sheet = Sheet.compile("""
    @pass-down busy; @property border: 0;
    Row:busy > Button:!busy, Button:hover \{ border: 1px; }
    """)
  expect sheet.explain(path_of("Row Button:hover"), "border") == """
    border is 1px in theme base
      set by `Button:hover` on line 2
      `Row:busy > Button:!busy` on line 2 can never match Button[1], since it needs busy both on and off
      depends on busy of Row[0], busy of Button[1], hover of Button[1]

    """
}
