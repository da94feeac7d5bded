// Follows the tokens that lead from a declaration to its value.

part of style_resolver

data Trail { steps: List<TokenStep>, value: Value }

// What a token is in some mix, and where that was written.
data Link { step: TokenStep, expression: Expression }

// Returns the value that an expression has in a mix, and the tokens on the way to it.
fn Sheet.follow(self, start: Expression, mix: Mix) -> Trail {
  from self
  proved require @has_mix(mix) and @tokens.kinds.lookup(start) is not none
  claim @is_trail(mix, start, result.steps, :literal(result.value))
  claim @tokens.kinds.can_replace(:literal(result.value), start)
  claim terminates

  spec theme = @tokens.themes[mix.theme]
  var steps = List<TokenStep>(), expression = start
  loop {
    // The steps so far lead here, and the kind is still the same one, with fewer tokens to go.
    invariant @is_trail(mix, start, steps, expression)
    invariant @tokens.kinds.can_replace(expression, start)
    invariant if expression is :token(next) {
      always_ends(theme.definitions, @modes.all, next, theme.definitions.size - steps.size)
    }

    decreases theme.definitions.size - steps.size

    match expression {
      :literal(value) => return Trail { steps, value }
      :token(token) => {
        link = @link(token, mix)
        proof longer_trail(self, mix, start, steps, token, link.step)
        expression = link.expression
        steps.push(take link.step)
      }
    }
  }
}

fn Sheet.link(self, token: Size, mix: Mix) -> Link {
  from self
  proved require @has_mix(mix) and token < @tokens.names.size
  claim @is_step(mix, token, result.step) and result.expression == @meaning(mix, token)

  name = @tokens.names[token]
  for choice in reverse mix.choices {
    mode = @modes.all[choice.number]
    declaration = mode.declarations.get(token) else continue
    return Link {
      step: TokenStep { name, theme: "", line: declaration.line, mode: mode.name },
      expression: declaration.expression,
    }
  }

  definition = @tokens.themes[mix.theme].definitions[token]
  Link {
    step: TokenStep { name, theme: @tokens.theme_names[definition.theme], line: definition.line },
    expression: definition.expression,
  }
}

// Returns the number of the mix's last mode that sets a token.
spec fn Sheet.setter(self, mix: Mix, token: Size) -> Size? {
  mix.choices.last_where(choice => {
    @modes.all.get(choice.number) is some(mode) and mode.declarations.has(token)
  })?.number
}

spec fn Sheet.meaning(self, mix: Mix, token: Size) -> Expression? {
  if @setter(mix, token) is some(number) {
    return (try @modes.all.get(number)).declarations.get(token)?.expression
  }

  (try @tokens.themes.get(mix.theme)).definitions.get(token)?.expression
}

spec fn Sheet.is_step(self, mix: Mix, token: Size, step: TokenStep) -> Bool {
  if not (@has_mix(mix) and token < @tokens.names.size) { return false }
  definition = @tokens.themes[mix.theme].definitions[token]
  step.name == @tokens.names[token]
    and if @setter(mix, token) is some(number) {
      step.mode == @modes.all[number].name
        and step.theme == ""
        and step.line == @modes.all[number].declarations.get(token)?.line
    } else {
      step.mode is none
        and step.theme == @tokens.theme_names[definition.theme]
        and step.line == definition.line
    }
}

spec fn Sheet.is_trail(
  self,
  mix: Mix,
  start: Expression,
  steps: [TokenStep],
  end: Expression,
) -> Bool {
  decreases steps.size

  step = steps.first() else return start == end
  start is :token(token)
    and @is_step(mix, token, step)
    and @meaning(mix, token) is some(next)
    and @is_trail(mix, next, steps[1..], end)
}

proof fn longer_trail(
  sheet: Sheet,
  mix: Mix,
  start: Expression,
  steps: [TokenStep],
  token: Size,
  step: TokenStep,
) {
  decreases steps.size
  require sheet.is_trail(mix, start, steps, :token(token)) and sheet.is_step(mix, token, step)
  claim sheet.meaning(mix, token) is some(end) and sheet.is_trail(mix, start, steps + [step], end)

  if steps.size > 0 and start is :token(first) and sheet.meaning(mix, first) is some(next) {
    longer_trail(sheet, mix, next, steps[1..], token, step)
  }
}
