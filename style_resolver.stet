// Compiles a style sheet, and resolves a widget's appearance from it.

part explanations

import scan { LineIndex }
import ./compiler/errors { CompileError, error_at }
import ./compiler/styles { compile_styles }
import ./compiler/tokens { Tokens, compile_tokens }
import ./core/cascade { Candidate, Cascade }
import ./core/precedence { is_winner }
import ./core/rules { Declaration }
import ./core/theme { Expression }
import ./core/value { Value }
import ./core/widget { Widget, WidgetState }
import ./syntax/sheets { read_sheet }

// A compiled style sheet. It never changes, so several threads can resolve with it at once.
pub type Sheet { tokens: Tokens, cascade: Cascade }

// A widget's appearance. Its names are borrowed from the Sheet.
pub data Style {
  theme: Str,
  // Every property of the sheet, in the order that they're declared.
  properties: List<ResolvedProperty>,
  // All the states that some property depends on, sorted by depth and then by name. The style
  // stays the same for as long as these do, however many others change.
  relevant_states: List<WidgetState>,
}

pub data ResolvedProperty {
  name: Str,
  value: Value,
  origin: Origin,
  // The states that could change this property, sorted by depth and then by name.
  depends_on: List<WidgetState>,
}

// Where a property's value came from.
pub data Origin {
  // This is none if no rule applied, so that the property has its initial value.
  rule: MatchedRule?,
  // The line that sets the property.
  line: Int,
  // The tokens that lead from that line to the value. Each refers to the next.
  tokens: List<TokenStep>,
}

// `depth` is the index in the path of the widget that the rule matched. If that isn't the last
// one, the value was inherited.
pub data MatchedRule { selector: Str, depth: Size }

// A token, with the theme and the line whose definition of it was used.
pub data TokenStep { name: Str, theme: Str, line: Int }

pub type ResolveError = empty_path | unknown_theme(Text) | unknown_property(Text)

export fn Sheet.compile(source: Str) -> Sheet fails CompileError {
  lines = LineIndex.new(source)
  syntax = read_sheet(source) catch e { fail error_at(lines, e.offset, :syntax, e.message) }
  tokens = compile_tokens(syntax.tokens, syntax.themes, lines)
  cascade = compile_styles(syntax, tokens, lines)
  Sheet { tokens, cascade }
}

// Resolves the last widget of a path. The widgets before it are its ancestors, from the root down.
export fn Sheet.resolve(self, path: [Widget]) -> Style fails ResolveError {
  from self
  claim if succeeds { result.properties.size == @cascade.properties.size }

  // **The most specific matching rule wins,** and gives the property its value and its origin.
  claim if succeeds {
    every property in 0..result.properties.size {
      winner = @cascade.winners(path, @cascade.candidates(path))[property]
      is_winner(@cascade, path, property, winner)
        and @comes_from(result.properties[property], property, winner, @theme_for(path))
    }
  }

  if path.is_empty() { fail :empty_path }
  theme = @theme_for(path)
  candidates = @cascade.candidates(path)
  winners = @cascade.winners(path, candidates)
  states = @cascade.relevant_states(path, candidates, winners)
  properties = List.filled_by(winners.size, property => {
    declaration = @cascade.declaration(property, winners[property])
    ResolvedProperty {
      name: @cascade.properties[property].name,
      value: @tokens.themes[theme].value_of(declaration.expression),
      origin: @origin(declaration, winners[property], theme),
      depends_on: states[property].keys().sorted(),
    }
  })

  var all_states = Set<WidgetState>()
  for each in states { all_states.add_all(each) }
  Style {
    theme: @tokens.theme_names[theme],
    properties,
    relevant_states: all_states.keys().sorted(),
  }
}

spec fn Sheet.comes_from(
  self,
  resolved: ResolvedProperty,
  property: Size,
  winner: Candidate?,
  theme: Size,
) -> Bool {
  declaration = @cascade.declaration(property, winner)
  resolved.value == @tokens.themes[theme].value_of(declaration.expression)
    and resolved.origin == @origin(declaration, winner, theme)
}

fn Sheet.origin(self, declaration: Declaration, winner: Candidate?, theme: Size) -> Origin {
  from self

  Origin {
    rule: if winner is some(candidate) { @matched_rule(candidate) } else { none },
    line: declaration.line,
    tokens: @token_steps(declaration.expression, theme),
  }
}

fn Sheet.matched_rule(self, candidate: Candidate) -> MatchedRule {
  MatchedRule { selector: @cascade.rules.all[candidate.rule].selector_text, depth: candidate.depth }
}

fn Sheet.token_steps(self, start: Expression, theme: Size) -> List<TokenStep> {
  var steps = List<TokenStep>(), expression = start
  while expression is :token(token) {
    definition = @tokens.themes[theme].definitions[token]
    steps.push(TokenStep {
      name: @tokens.names[token],
      theme: @tokens.theme_names[definition.theme],
      line: definition.line,
    })

    expression = definition.expression
  }

  steps
}

// Returns the number of the nearest widget's theme, or the base theme's if none has one.
fn Sheet.theme_for(self, path: [Widget]) -> Size fails ResolveError {
  for widget in reverse path {
    if widget.theme is some(name) {
      return @tokens.theme_numbers.get(name) else fail :unknown_theme(name)
    }
  }

  0
}
