// What a comment means in a selector, and what's said of one that's never closed.

import /compiler/errors { CompileError }
import /style_resolver { Sheet }
import /syntax/selectors { selector_text }
import ./helpers { mistake_in, path_of, selector_of, states_text }

// The rules start on line 2.
fn source_with(rules: Str) -> Text { "@property padding: 0;\n{rules}" }

fn sheet_with(rules: Str) -> Sheet { Sheet.compile(source_with(rules)) }

test "commenting out a class leaves a rule for the same widget" {
  sheet = sheet_with("Button/*.primary*/:hover \{ padding: 6px; }")
  button = sheet.resolve(path_of("Button:hover"))
  padding = button.properties[0]
  expect padding.value == :size(6)
  expect padding.origin.rule?.selector == "Button:hover" and padding.origin.line == 2
  expect states_text(button.relevant_states) == "0:hover"

  label = sheet.resolve(path_of("Button Label:hover"))
  expect label.properties[0].value == :size(0) and label.relevant_states.is_empty()
}

test "only white space outside the comments means any ancestor" {
  apart = each("Dialog/* x */ .primary", "Dialog /* x */.primary", "Dialog// x\n.primary")
  expect selector_text(selector_of(apart)) == "Dialog .primary"

  together = each("Dialog/* x *//* y */.primary", "Dialog/* x\ny */.primary")
  expect selector_text(selector_of(together)) == "Dialog.primary"
}

test "a comment never joins two names" {
  expect sheet_with("Dialog/* x */{each("Button", "*")} \{ padding: 6px; }") fails CompileError {
    problem: :syntax,
    line: 2,
    column: 14,
    ..,
  }
}

test "a comment within a piece is refused" {
  expect sheet_with(
    "{each("Button.", "Button#", "Button:", "Label:!")}/* x */a \{}"
  ) fails CompileError { problem: :syntax, line: 2, column: 8, .. }
}

test "a comment doesn't let a widget have two ids" {
  expect sheet_with("#a/* x */#b \{}") fails CompileError {
    message: "a widget has only one id",
    ..,
  }
}

test "a comment that's never closed is refused where it starts" {
  (rules, column) = each(
    ("/* old", 1),
    ("Button/* old", 7),
    ("Button \{ /* old", 10),
    ("Button \{ padding: /*/ 6px; }", 19),
  )
  expect mistake_in(source_with(rules)) == "syntax at 2:{column}: this comment is never closed"
}

expect sheet_with("// see /* here") succeeds

test "an earlier mistake comes before a comment that's never closed" {
  expect mistake_in(source_with("Button \{ padding 0 /* old")) == "syntax at 2:18: expected `:`"
  expect mistake_in(source_with("Button \{ padding: 6/* old"))
    .starts_with("syntax at 2:19: expected a $token")

  // No comment may stand here, closed or not.
  expect mistake_in(source_with("Button./* old")) == "syntax at 2:8: expected a class"
  expect mistake_in(source_with("@token a: $/* old")) == "syntax at 2:12: expected a token's name"
}
