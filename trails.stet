// Lists the tokens that lead from a declaration to its value.

part of style_resolver

fn Sheet.token_steps(self, start: Expression, theme: Size) -> List<TokenStep> {
  proved require @tokens.themes.get(theme) is some(each) and each.lookup(start) is not none
  claim @leads_to_value(start, theme, result)
  claim terminates

  definitions = @tokens.themes[theme].definitions
  spec value = @tokens.themes[theme].lookup(start)
  var steps = List<TokenStep>(), expression = start
  while expression is :token(token) {
    // The steps so far lead here, and the value is still the same one, with fewer tokens to go.
    invariant is_trail(@tokens, theme, start, steps, expression)
    invariant @tokens.themes[theme].lookup(expression) == value
    invariant if expression is :token(next) and value is some(end) {
      leads_to(definitions, next, end, definitions.size - steps.size)
    }

    decreases definitions.size - steps.size

    definition = definitions[token]
    step = TokenStep {
      name: @tokens.names[token],
      theme: @tokens.theme_names[definition.theme],
      line: definition.line,
    }

    proof same_value(@tokens.themes[theme], token)
    proof longer_trail(@tokens, theme, start, steps, token, step)
    steps.push(step)
    expression = definition.expression
  }

  steps
}

// Says that the steps go all the way from an expression to its value in a theme.
spec fn Sheet.leads_to_value(self, start: Expression, theme: Int, steps: [TokenStep]) -> Bool {
  @tokens.themes.get(theme)?.lookup(start) is some(value)
    and is_trail(@tokens, theme, start, steps, :literal(value))
}

spec fn is_trail(
  tokens: Tokens,
  theme: Int,
  start: Expression,
  steps: [TokenStep],
  end: Expression,
) -> Bool {
  decreases steps.size

  step = steps.first() else return start == end
  start is :token(token)
    and is_step(tokens, theme, token, step)
    and is_trail(tokens, theme, tokens.themes[theme].definitions[token].expression, steps[1..], end)
}

spec fn is_step(tokens: Tokens, theme: Int, token: Int, step: TokenStep) -> Bool {
  if not (0 <= theme < tokens.themes.size and 0 <= token < tokens.names.size) { return false }
  definition = tokens.themes[theme].definitions[token]
  step.name == tokens.names[token]
    and step.theme == tokens.theme_names[definition.theme]
    and step.line == definition.line
}

proof fn longer_trail(
  tokens: Tokens,
  theme: Int,
  start: Expression,
  steps: [TokenStep],
  token: Size,
  step: TokenStep,
) {
  decreases steps.size
  require is_trail(tokens, theme, start, steps, :token(token))
    and is_step(tokens, theme, token, step)
  claim is_trail(
    tokens,
    theme,
    start,
    steps + [step],
    tokens.themes[theme].definitions[token].expression,
  )

  if steps.size > 0 and start is :token(first) {
    longer_trail(
      tokens,
      theme,
      tokens.themes[theme].definitions[first].expression,
      steps[1..],
      token,
      step,
    )
  }
}
