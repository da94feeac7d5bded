import /compiler/errors { CompileError }
import /core/widget { ModeName }
import /style_resolver { Sheet }
import ./helpers { mistake_in, path_of, states_text }

const sample = """
  @token blue: #1a73e8;
  @token navy: #000080;
  @token accent: $blue;
  @token gap: 8px;
  @token edge: 1px;
  @theme dark \{ blue: #8ab4f8; navy: #ccddff; }
  @mode density=compact \{ gap: 4px; edge: 0; }
  @mode density=normal \{}
  @mode contrast=high \{ accent: $navy; edge: 2px; }
  @property background: $accent;
  @property border: $edge;
  @inherited spacing: 0;
  Window \{ spacing: $gap; }
  Button:hover \{ border: 3px; }
  """

// What's added starts on line 15.
fn source_with(added: Str) -> Text { "{sample}\n{added}" }

fn sheet_with(added: Str) -> Sheet { Sheet.compile(source_with(added)) }

test "a mode is declared once, and only changes tokens, each once and to the same kind" {
  expect mistake_in(source_with("@mode density=compact \{}"))
    == "duplicate_name at 15:7: there's already a mode density=compact"
  expect mistake_in(source_with("@mode density=wide \{ gap: #fff; }"))
    == "wrong_kind at 15:22: gap has to be a size, not a color"
  expect mistake_in(source_with("@mode density=wide \{ gutter: 1px; }"))
    == "unknown_name at 15:22: there's no token $gutter"
  expect mistake_in(source_with("@mode density=wide \{ gap: 0; gap: 0; }"))
    == "duplicate_name at 15:30: gap is given twice"
  expect mistake_in(source_with("@mode wide \{}")) == "syntax at 15:12: expected `=`"
}

test "other axes, and themes, may use a mode's name" {
  added = each("@mode text = compact \{}", "@mode scheme=dark \{}", "@mode base=base \{}")
  expect sheet_with(added) succeeds
}

test "a mode's mistake comes after a theme's, and before a property's" {
  added = "@property p: $lost;\n@mode a=b \{ lost: 0 }"
  expect sheet_with(added) fails CompileError { line: 16, .. }
  expect sheet_with("{added}\n@theme t \{ lost: 0 }") fails CompileError { line: 17, .. }
}

test "a loop through modes is refused, at the last of their settings on it" {
  expect mistake_in(source_with("@mode brand=plain \{ navy: $accent; }"))
    == "token_cycle at 15:21: theme base has a token cycle with contrast=high, brand=plain: $navy -> $accent -> $navy"
  expect mistake_in(source_with("@theme dusk \{ navy: $accent; }"))
    == "token_cycle at 9:23: theme dusk has a token cycle with contrast=high: $navy -> $accent -> $navy"
  expect mistake_in(source_with("@mode a=b \{ gap: $gap; }"))
    == "token_cycle at 15:13: theme base has a token cycle with a=b: $gap -> $gap"
}

test "a loop is refused even if no mix has it" {
  expect mistake_in(source_with("@mode contrast=low \{ navy: $accent; }"))
    == "token_cycle at 15:22: theme base has a token cycle with contrast=high, contrast=low: $navy -> $accent -> $navy"
}

test "only the references that hold in a theme count toward a loop" {
  expect look("Button@flip+contrast=high", "@theme flip \{ blue: $accent; accent: #000; }")
    == "#000080 2px 0px"
}

test "a loop comes after any other mistake in a mode, and before a property's" {
  added = "@property p: $lost;\n@mode a=b \{ gap: $gap }"
  expect sheet_with(added) fails CompileError { problem: :token_cycle, line: 16, .. }
  expect sheet_with("{added}\n@mode c=d \{ lost: 0 }") fails CompileError { line: 17, .. }
}

fn modes_listed(widgets: Str) -> Text {
  sheet = sheet_with("")
  sheet.resolve(path_of(widgets)).modes.map(each => "{each.depth}:{each.mode}").join(" ")
}

test "a style lists the nearest mode on each axis, in the sheet's order" {
  expect modes_listed("Window@dark") == ""
  expect modes_listed("Window@dark Toolbar+density=compact Button") == "1:density=compact"
  expect modes_listed("Window+contrast=high Dialog@dark Button") == "0:contrast=high"
  expect modes_listed("Window+contrast=high Toolbar+density=compact Button")
    == "1:density=compact 0:contrast=high"
  expect modes_listed("Window+density=compact Toolbar+contrast=high Button")
    == "0:density=compact 1:contrast=high"
  expect modes_listed("Window Toolbar Button+contrast=high+density=compact")
    == "2:density=compact 2:contrast=high"
  expect modes_listed("Window+density=compact+contrast=high Panel+density=normal Button")
    == "1:density=normal 0:contrast=high"
}

test "only a mode that's in effect has to exist, and an unknown theme is reported first" {
  expect modes_listed("Window+density=tiny Button") fails :unknown_mode(ModeName {
    axis: "density",
    name: "tiny",
  })

  expect modes_listed("Button+motion=off") fails :unknown_mode(ModeName {
    axis: "motion",
    name: "off",
  })

  expect modes_listed("Button+contrast=compact") fails :unknown_mode(_)
  expect modes_listed("Window+b=x+a=x Button+a=y+b=y") fails :unknown_mode(ModeName {
    axis: "b",
    name: "y",
  })

  expect modes_listed("Window+density=tiny Button+density=compact") == "1:density=compact"
  expect modes_listed("Window+density=tiny Button@drak") fails :unknown_theme("drak")
}

// Returns the background, border and spacing.
fn look(widgets: Str, added: Str = "") -> Text {
  sheet = sheet_with(added)
  sheet.resolve(path_of(widgets)).properties.map(property => "{property.value}").join(" ")
}

fn explained(widgets: Str, property: Str) -> Text {
  sheet_with("").explain(path_of(widgets), property)
}

test "a mode keeps the theme, and applies even to a token that's inherited from outside it" {
  widgets = "Window@dark Toolbar+density=compact Button"
  expect look(widgets) == "#8ab4f8 0px 4px"
  expect look("Window@dark") == "#8ab4f8 1px 8px"
  expect explained(widgets, "spacing") == """
    spacing is 4px in theme dark with density=compact from Toolbar[1]
      inherited from Window[0], where it's set by `Window` on line 13
      through $gap, from mode density=compact on line 7
      depends on no state

    """
}

test "a nearer theme leaves a mode on, and a chain may pass from one to the other" {
  expect explained("Window+contrast=high Dialog@dark Button", "background") == """
    background is #ccddff in theme dark with contrast=high from Window[0]
      no rule applies, so it has its initial value from line 10
      through $accent, from mode contrast=high on line 9
      through $navy, from theme dark on line 6
      depends on no state

    """
}

test "the mode that's later in the sheet wins, wherever on the path it's named" {
  widgets = each(
    "Window+contrast=high Toolbar+density=compact Button",
    "Window+density=compact Toolbar+contrast=high Button",
    "Window Toolbar Button+contrast=high+density=compact",
  )
  expect look(widgets) == "#000080 2px 4px"
  expect look(widgets.replace("Button", "Button:hover")) == "#000080 3px 4px"

  sheet = sheet_with("")
  expect states_text(sheet.resolve(path_of(widgets)).relevant_states) == "2:hover"
}

expect explained("Window+contrast=high Toolbar+density=compact Button", "border") == """
  border is 2px in theme base with density=compact from Toolbar[1], contrast=high from Window[0]
    no rule applies, so it has its initial value from line 11
    through $edge, from mode contrast=high on line 9
    `Button:hover` on line 14 would win if states made it match Button[2]
    depends on hover of Button[2]

  """

test "a nearer mode replaces the one on its axis, even for tokens that it doesn't set" {
  widgets = "Window+density=compact+contrast=high Panel+density=normal Button"
  expect look(widgets) == "#000080 2px 8px"
  expect explained(widgets, "spacing").contains("through $gap, from theme base on line 4\n")
  expect look("Window+density=tiny Button+density=compact") == "#1a73e8 0px 4px"
}
