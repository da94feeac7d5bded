// Compiles a style sheet, and resolves a widget's appearance from it.

import scan { LineIndex }
import ./compiler/errors { CompileError, error_at }
import ./compiler/styles { compile_styles }
import ./compiler/tokens { Tokens, compile_tokens }
import ./core/cascade { Cascade }
import ./core/value { Value }
import ./core/widget { Widget }
import ./syntax/sheets { read_sheet }

// A compiled style sheet. It never changes, so several threads can resolve with it at once.
pub type Sheet { tokens: Tokens, cascade: Cascade }

// A widget's appearance. Its names are borrowed from the Sheet.
pub data Style {
  theme: Str,
  // Every property of the sheet, in the order that they're declared.
  properties: List<ResolvedProperty>,
}

pub data ResolvedProperty { name: Str, value: Value }

pub type ResolveError = empty_path | unknown_theme(Text)

export fn Sheet.compile(source: Str) -> Sheet fails CompileError {
  lines = LineIndex.new(source)
  syntax = read_sheet(source) catch e { fail error_at(lines, e.offset, :syntax, e.message) }
  tokens = compile_tokens(syntax.tokens, syntax.themes, lines)
  cascade = compile_styles(syntax, tokens, lines)
  Sheet { tokens, cascade }
}

// Resolves the last widget of a path. The widgets before it are its ancestors, from the root down.
export fn Sheet.resolve(self, path: [Widget]) -> Style fails ResolveError {
  from self

  if path.is_empty() { fail :empty_path }
  theme = @theme_for(path)
  winners = @cascade.winners(path, @cascade.candidates(path))
  properties = List.filled_by(winners.size, property => {
    declaration = @cascade.declaration(property, winners[property])
    ResolvedProperty {
      name: @cascade.properties[property].name,
      value: @tokens.themes[theme].value_of(declaration.expression),
    }
  })

  Style { theme: @tokens.theme_names[theme], properties }
}

// Returns the number of the nearest widget's theme, or the base theme's if none has one.
fn Sheet.theme_for(self, path: [Widget]) -> Size fails ResolveError {
  for widget in reverse path {
    if widget.theme is some(name) {
      return @tokens.theme_numbers.get(name) else fail :unknown_theme(name)
    }
  }

  0
}
