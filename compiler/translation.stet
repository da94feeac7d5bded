// Says that what's compiled is what the sheet has, with numbers in place of its names. Only claims
// use this.

import scan { LineIndex }
import /core/theme { Definition, Expression }
import /syntax/meaning { owner, theme_name, token_setting }
import /syntax/sheets { Setting, SheetSyntax, Term }
import ./tokens { Tokens }

pub spec fn stands_for(expression: Expression, term: Term, token_names: [Text]) -> Bool {
  match expression {
    :literal(value) => term is :literal(written) and written == value
    :token(token) =>
      token < token_names.size and term is :token(name) and name == token_names[token]
  }
}

pub spec fn defines(
  definition: Definition,
  setting: Setting,
  token_names: [Text],
  lines: LineIndex,
) -> Bool {
  stands_for(definition.expression, setting.term, token_names)
    and definition.line == lines.line_at(setting.offset)
}

// Says that each token has the definition that the sheet gives it in one theme.
pub spec fn are_theme_definitions(
  definitions: [Definition],
  syntax: SheetSyntax,
  theme: Int,
  token_names: [Text],
  lines: LineIndex,
) -> Bool {
  definitions.size == token_names.size and every token, definition in definitions {
    definition.theme == owner(syntax, theme, token_names[token])
      and token_setting(syntax, theme, token_names[token]) is some(setting)
      and defines(definition, setting, token_names, lines)
  }
}

// Says that these are the sheet's tokens, and its first `count` themes.
pub spec fn has_themes(tokens: Tokens, syntax: SheetSyntax, count: Int, lines: LineIndex) -> Bool {
  tokens.names == syntax.tokens.map(setting => setting.name)
    and tokens.themes.size == count
    and every theme in 0..count {
      tokens.theme_names[theme] == theme_name(syntax, theme)
        and are_theme_definitions(
          tokens.themes[theme].definitions,
          syntax,
          theme,
          tokens.names,
          lines,
        )
    }
}
