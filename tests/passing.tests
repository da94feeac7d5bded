// States that pass down.

import /compiler/errors { CompileError }
import /style_resolver { Sheet }

const sample = """
  @token gray: #9aa0a6;
  @theme dark \{ gray: #5f6368; }
  @mode contrast=high \{ gray: #444444; }
  @property background: #ffffff;
  @property border: 0;
  @inherited color: #202124;
  Button:hover:!disabled \{ background: #1a73e8; }
  Button:disabled \{ background: $gray; }
  Row:disabled > Button \{ border: 1px; }
  Row:disabled \{ color: $gray; }
  Window:disabled Button \{ border: 2px; }
  """

// What's added starts on line 13.
fn sheet_with(added: Str) -> Sheet { Sheet.compile("{sample}\n@pass-down disabled;\n{added}") }

test "a state is named in only one line, and a line names only one state" {
  expect sheet_with("@pass-down disabled;") fails CompileError {
    problem: :duplicate_name,
    message: "disabled already passes down",
    line: 13,
    column: 12,
  }

  added = each("@pass-down ;", "@pass-down :busy;", "@pass-down busy, idle;")
  expect sheet_with(added) fails CompileError { problem: :syntax, line: 13, .. }
}

test "a state needs no rule, and may have the name of a token, a theme or a property" {
  state = each("/* for spinners */ busy ", "gray", "dark", "color", "Disabled")
  expect sheet_with("@pass-down {state};") succeeds
}

test "a state that's named twice comes after a property's mistake, and before a rule's" {
  added = "A \{ border: 0; border: 0 }\n@pass-down disabled;"
  expect sheet_with(added) fails CompileError { line: 14, .. }
  expect sheet_with("{added}\n@property p: $lost;") fails CompileError { line: 15, .. }
}
