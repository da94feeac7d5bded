// Says that what's compiled is what the sheet has, with numbers in place of its names. Only claims
// use this.

import scan { LineIndex }
import /core/cascade { Cascade, Property }
import /core/mode { Mode }
import /core/rules { Declaration, Rule }
import /core/theme { Definition, Expression }
import /syntax/meaning {
  WrittenRule, owner, setting_named, theme_name, token_setting, written_rules,
}
import /syntax/selectors { selector_text }
import /syntax/sheets { ModeBlock, PassDownLine, PropertyLine, Setting, SheetSyntax, Term }
import ./tokens { Tokens }

pub spec fn stands_for(expression: Expression, term: Term, token_names: [Text]) -> Bool {
  match expression {
    :literal(value) => term is :literal(written) and written == value
    :token(token) =>
      token < token_names.size and term is :token(name) and name == token_names[token]
  }
}

pub spec fn defines(
  definition: Definition,
  setting: Setting,
  token_names: [Text],
  lines: LineIndex,
) -> Bool {
  stands_for(definition.expression, setting.term, token_names)
    and definition.line == lines.line_at(setting.offset)
}

// Says that each token has the definition that the sheet gives it in one theme.
pub spec fn are_theme_definitions(
  definitions: [Definition],
  syntax: SheetSyntax,
  theme: Int,
  token_names: [Text],
  lines: LineIndex,
) -> Bool {
  definitions.size == token_names.size and every token, definition in definitions {
    definition.theme == owner(syntax, theme, token_names[token])
      and token_setting(syntax, theme, token_names[token]) is some(setting)
      and defines(definition, setting, token_names, lines)
  }
}

// Says that these are the sheet's tokens, and its first `count` themes.
pub spec fn has_themes(tokens: Tokens, syntax: SheetSyntax, count: Int, lines: LineIndex) -> Bool {
  tokens.names == syntax.tokens.map(setting => setting.name)
    and tokens.themes.size == count
    and every theme in 0..count {
      tokens.theme_names[theme] == theme_name(syntax, theme)
        and are_theme_definitions(
          tokens.themes[theme].definitions,
          syntax,
          theme,
          tokens.names,
          lines,
        )
    }
}

pub spec fn declares(
  declaration: Declaration,
  setting: Setting,
  token_names: [Text],
  lines: LineIndex,
) -> Bool {
  stands_for(declaration.expression, setting.term, token_names)
    and declaration.line == lines.line_at(setting.offset)
}

// Says that there's a declaration for just those tokens that have a setting.
pub spec fn are_token_declarations(
  declarations: Map<Size, Declaration>,
  settings: [Setting],
  token_names: [Text],
  lines: LineIndex,
) -> Bool {
  every token, name in token_names {
    if setting_named(settings, name) is some(setting) {
      declarations.get(token) is some(declaration)
        and declares(declaration, setting, token_names, lines)
    } else {
      not declarations.has(token)
    }
  }
}

pub spec fn are_modes(
  modes: [Mode],
  written: [ModeBlock],
  token_names: [Text],
  lines: LineIndex,
) -> Bool {
  modes.size == written.size and every number, mode in modes {
    mode.name == written[number].name
      and are_token_declarations(mode.declarations, written[number].settings, token_names, lines)
  }
}

pub spec fn are_properties(
  properties: [Property],
  written: [PropertyLine],
  token_names: [Text],
  lines: LineIndex,
) -> Bool {
  properties.size == written.size and every number, property in properties {
    property.name == written[number].initial.name
      and property.is_inherited == written[number].is_inherited
      and declares(property.initial, written[number].initial, token_names, lines)
  }
}

// Says that there's a declaration for just those properties that have a setting.
pub spec fn are_declarations(
  declarations: Map<Size, Declaration>,
  settings: [Setting],
  properties: [Property],
  token_names: [Text],
  lines: LineIndex,
) -> Bool {
  every number, property in properties {
    if setting_named(settings, property.name) is some(setting) {
      declarations.get(number) is some(declaration)
        and declares(declaration, setting, token_names, lines)
    } else {
      not declarations.has(number)
    }
  }
}

pub spec fn are_passed_states(states: Set<Text>, written: [PassDownLine]) -> Bool {
  every state: Text {
    states.has(state) == any line in written { line.state == state }
  }
}

pub spec fn are_rules(
  rules: [Rule],
  written: [WrittenRule],
  properties: [Property],
  token_names: [Text],
  lines: LineIndex,
) -> Bool {
  rules.size == written.size and every number, rule in rules {
    rule.selector == written[number].selector
      and rule.selector_text == selector_text(rule.selector)
      and are_declarations(
        rule.declarations,
        written[number].settings,
        properties,
        token_names,
        lines,
      )
  }
}

pub spec fn has_styles(
  cascade: Cascade,
  syntax: SheetSyntax,
  token_names: [Text],
  lines: LineIndex,
) -> Bool {
  are_properties(cascade.properties, syntax.properties, token_names, lines)
    and are_passed_states(cascade.passed_states, syntax.pass_downs)
    and are_rules(
      cascade.rules.all,
      written_rules(syntax.rules),
      cascade.properties,
      token_names,
      lines,
    )
}
