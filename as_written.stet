// What's promised about a sheet as it's written, from what `read_sheet` gives to what `resolve`
// returns. Reading the text, counting its lines and printing a selector are only tested.

part of style_resolver

// **A sheet with a token cycle in any theme is refused,** even if nothing uses the theme or token.
// **So is one where a theme's references and those of all the modes form a loop.**
pub proof fn no_loop_is_accepted(source: [u8], theme: Size, token: Size) {
  claim if read_sheet(plain_text(source)) returns syntax and Sheet.compile(source) returns _ {
    if theme <= syntax.themes.size and token < syntax.tokens.size {
      has_only_ends(syntax, theme, syntax.tokens[token].name, syntax.tokens.size)
    }
  }

  if read_sheet(plain_text(source)) returns syntax
      and Sheet.compile(source) returns sheet
      and theme <= syntax.themes.size
      and token < syntax.tokens.size {
    lines = LineIndex.new(plain_text(source))
    ends_are_as_written(sheet.tokens, sheet.modes, syntax, lines, theme, token, syntax.tokens.size)
  }
}

// **A path is resolved just if it has a widget, and the sheet has that widget's theme and modes.**
pub proof fn valid_paths_are_resolved(source: [u8], path: [Widget]) {
  claim if read_sheet(plain_text(source)) returns syntax and Sheet.compile(source) returns sheet {
    sheet.can_resolve(path)
      == (path.size > 0
        and every mode: ModeName {
          if is_in_effect(path, mode) {
            any block in syntax.modes { block.name == mode }
          }
        }
        and any theme in 0..=syntax.themes.size { is_theme_of(path, theme_name(syntax, theme)) })
  }
}

// **A style lists just the modes that are in effect,** once each and in the sheet's order.
pub proof fn modes_are_as_written(source: [u8], path: [Widget]) {
  claim if read_sheet(plain_text(source)) returns syntax
      and Sheet.compile(source) returns sheet
      and sheet.resolve(path) returns style {
    every each: ModeInEffect {
      style.modes.has(each) == is_mode_of(path, each.mode, each.depth)
    }
      and every later in 0..style.modes.size {
        every earlier in 0..later {
          syntax.modes.find_where(block => block.name == style.modes[earlier].mode) is some(a)
            and syntax.modes.find_where(block => block.name == style.modes[later].mode) is some(b)
            and a < b
        }
      }
  }
}

// **Selectors see a widget's own states, and those of its ancestors that a `@pass-down` line
// names.**
pub proof fn states_are_as_written(source: [u8], path: [Widget], state: Text) {
  claim if read_sheet(plain_text(source)) returns syntax and Sheet.compile(source) returns sheet {
    seen = sheet.as_seen(path)
    is_named = any line in syntax.pass_downs { line.state == state }
    differ_only_in_states(path, seen) and every depth in 0..path.size {
      seen[depth].states.has(state)
        == any at in 0..=depth { path[at].states.has(state) and (at == depth or is_named) }
    }
  }
}

// **Each property comes from the rule that has to win,** and its origin says so.
pub proof fn style_is_as_written(source: [u8], path: [Widget]) {
  claim if read_sheet(plain_text(source)) returns syntax
      and Sheet.compile(source) returns sheet
      and sheet.resolve(path) returns style {
    is_right_style(syntax, LineIndex.new(plain_text(source)), path, sheet.as_seen(path), style)
  }

  claim if read_sheet(plain_text(source)) returns syntax
      and Sheet.compile(source) returns sheet
      and sheet.resolve(path) returns style {
    every resolved in style.properties {
      if resolved.origin.rule is some(named) {
        written_rules(syntax.rules).get(named.number) is some(rule)
          and named.selector == selector_text(rule.selector)
      }
    }
  }

  if read_sheet(plain_text(source)) returns syntax
      and Sheet.compile(source) returns sheet
      and sheet.resolve(path) returns style {
    lines = LineIndex.new(plain_text(source))
    mix = sheet.mix_for(path)
    theme = mix.theme
    seen = sheet.as_seen(path)
    prove sheet.is_compiled_from(syntax, lines)
    prove theme < sheet.tokens.themes.size

    prove every property, resolved in style.properties {
      is_right_property(syntax, lines, path, seen, theme, syntax.properties[property], resolved)
    } by {
      property_is_as_written(sheet, syntax, lines, path, seen, mix, property, resolved)
    }
  }
}

// The theme and the modes go by `path`, and the rules by `seen`.
spec fn is_right_style(
  syntax: SheetSyntax,
  lines: LineIndex,
  path: [Widget],
  seen: [Widget],
  style: Style,
) -> Bool {
  is_theme_of(path, style.theme)
    and style.properties.size == syntax.properties.size
    and any theme in 0..=syntax.themes.size {
      theme_name(syntax, theme) == style.theme and every number, resolved in style.properties {
        is_right_property(syntax, lines, path, seen, theme, syntax.properties[number], resolved)
      }
    }
}

spec fn is_right_property(
  syntax: SheetSyntax,
  lines: LineIndex,
  path: [Widget],
  seen: [Widget],
  theme: Int,
  property: PropertyLine,
  resolved: ResolvedProperty,
) -> Bool {
  rules = written_rules(syntax.rules)
  origin = resolved.origin
  resolved.name == property.initial.name
    and is_right_rule(rules, seen, property, origin.rule)
    and setting_of(rules, property, origin.rule) is some(setting)
    and origin.line == lines.line_at(setting.offset)
    and is_right_trail(syntax, lines, path, theme, setting.term, origin.tokens, resolved.value)
}

// Says that the named rule applies, and beats every other that does. So if none is named, none
// applies.
spec fn is_right_rule(
  rules: [WrittenRule],
  seen: [Widget],
  property: PropertyLine,
  named: MatchedRule?,
) -> Bool {
  (named is none
      or (named is some(winner)
        and rules.get(winner.number) is some(rule)
        and rule.applies(seen, winner.depth, property)))
    and every depth in 0..seen.size {
      every number, rival in rules {
        if rival.applies(seen, depth, property) {
          named is some(winner) and is_at_least(rules, winner, depth, number)
        }
      }
    }
}

// The nearer widget wins, then the more specific selector, and then the later one.
spec fn is_at_least(rules: [WrittenRule], winner: MatchedRule, depth: Int, number: Int) -> Bool {
  own = rules.get(winner.number) else return false
  rival = rules.get(number) else return false
  if winner.depth != depth { return winner.depth > depth }
  if is_more_specific(own.selector, rival.selector) { return true }
  not is_more_specific(rival.selector, own.selector) and winner.number >= number
}

spec fn setting_of(rules: [WrittenRule], property: PropertyLine, named: MatchedRule?) -> Setting? {
  winner = named else return property.initial
  setting_named((try rules.get(winner.number)).settings, property.initial.name)
}

// Says that the steps are the tokens from a term to its value, each with the mode or the theme that
// defines it, and the line.
spec fn is_right_trail(
  syntax: SheetSyntax,
  lines: LineIndex,
  path: [Widget],
  theme: Int,
  term: Term,
  steps: [TokenStep],
  value: Value,
) -> Bool {
  decreases steps.size

  step = steps.first() else return term is :literal(written) and written == value
  term is :token(name)
    and step.name == name
    and has_right_source(syntax, path, theme, step)
    and setting_in_effect(syntax, path, theme, name) is some(setting)
    and step.line == lines.line_at(setting.offset)
    and is_right_trail(syntax, lines, path, theme, setting.term, steps[1..], value)
}

spec fn has_right_source(syntax: SheetSyntax, path: [Widget], theme: Int, step: TokenStep) -> Bool {
  if mode_owner(syntax, path, step.name) is some(mode) {
    step.mode == syntax.modes[mode].name and step.theme == ""
  } else {
    step.mode is none and step.theme == theme_name(syntax, owner(syntax, theme, step.name))
  }
}

spec fn setting_in_effect(syntax: SheetSyntax, path: [Widget], theme: Int, token: Str) -> Setting? {
  mode = mode_owner(syntax, path, token) else return token_setting(syntax, theme, token)
  setting_named(syntax.modes[mode].settings, token)
}

proof fn property_is_as_written(
  sheet: Sheet,
  syntax: SheetSyntax,
  lines: LineIndex,
  path: [Widget],
  seen: [Widget],
  mix: Mix,
  property: Size,
  resolved: ResolvedProperty,
) {
  require sheet.is_compiled_from(syntax, lines) and sheet.is_mix_of(path, mix)
  require sheet.is_decided(seen, property, resolved) and sheet.is_traced(mix, property, resolved)
  claim is_right_property(
    syntax,
    lines,
    path,
    seen,
    mix.theme,
    syntax.properties[property],
    resolved,
  )

  rules = written_rules(syntax.rules)
  written = syntax.properties[property]

  // The written rules apply just where the compiled ones do.
  prove every depth in 0..seen.size {
    every number, rule in rules {
      rule.applies(seen, depth, written) == applies(sheet.cascade, seen, property, depth, number)
    }
  }

  prove is_right_rule(rules, seen, written, resolved.origin.rule)
  if setting_of(rules, written, resolved.origin.rule) is some(setting)
      and sheet.declaration_of(property, resolved.origin) is some(declaration) {
    trail_is_as_written(
      sheet, syntax, lines, path, mix, declaration.expression, setting.term, resolved.origin.tokens,
      resolved.value,
    )
  }
}

proof fn trail_is_as_written(
  sheet: Sheet,
  syntax: SheetSyntax,
  lines: LineIndex,
  path: [Widget],
  mix: Mix,
  start: Expression,
  term: Term,
  steps: [TokenStep],
  value: Value,
) {
  decreases steps.size
  require sheet.is_compiled_from(syntax, lines) and sheet.is_mix_of(path, mix)
  require stands_for(start, term, sheet.tokens.names)
  require sheet.is_trail(mix, start, steps, :literal(value))
  claim is_right_trail(syntax, lines, path, mix.theme, term, steps, value)

  if steps.size > 0 and start is :token(token) {
    step_is_as_written(sheet, syntax, lines, path, mix, token, steps[0])
  }

  if steps.size > 0
      and start is :token(token)
      and sheet.meaning(mix, token) is some(next)
      and setting_in_effect(syntax, path, mix.theme, sheet.tokens.names[token]) is some(setting) {
    trail_is_as_written(sheet, syntax, lines, path, mix, next, setting.term, steps[1..], value)
  }
}

proof fn step_is_as_written(
  sheet: Sheet,
  syntax: SheetSyntax,
  lines: LineIndex,
  path: [Widget],
  mix: Mix,
  token: Size,
  step: TokenStep,
) {
  require has_themes(sheet.tokens, syntax, 1 + syntax.themes.size, lines)
  require are_modes(sheet.modes.all, syntax.modes, sheet.tokens.names, lines)
  require sheet.is_mix_of(path, mix) and sheet.is_step(mix, token, step)
  claim has_right_source(syntax, path, mix.theme, step)
  claim setting_in_effect(syntax, path, mix.theme, step.name) is some(setting)
    and step.line == lines.line_at(setting.offset)
    and sheet.meaning(mix, token) is some(next)
    and stands_for(next, setting.term, sheet.tokens.names)

  setter_is_last_in_effect(sheet, path, mix, token)
  prove sheet.setter(mix, token) == mode_owner(syntax, path, step.name)
}

proof fn ends_are_as_written(
  tokens: Tokens,
  modes: Modes,
  syntax: SheetSyntax,
  lines: LineIndex,
  theme: Size,
  token: Size,
  limit: Int,
) {
  decreases limit
  require has_themes(tokens, syntax, 1 + syntax.themes.size, lines) and theme < tokens.themes.size
  require are_modes(modes.all, syntax.modes, tokens.names, lines)
  require always_ends(tokens.themes[theme].definitions, modes.all, token, limit)
  claim has_only_ends(syntax, theme, tokens.names[token], limit)

  prove every next, name in tokens.names {
    if may_refer(tokens.themes[theme].definitions, modes.all, token, next) {
      has_only_ends(syntax, theme, name, limit - 1)
    }
  } by {
    ends_are_as_written(tokens, modes, syntax, lines, theme, next, limit - 1)
  }
}
