// Compiles a sheet's properties and rules.

import scan { LineIndex }
import /core/cascade { Cascade, Property }
import /core/rules { Declaration, Rule, Rules }
import /syntax/selectors { selector_text }
import /syntax/sheets { Setting, SheetSyntax }
import ./errors { error_at }
import ./tokens { Tokens, number_names }

pub fn compile_styles(syntax: SheetSyntax, tokens: Tokens, lines: LineIndex) -> Cascade {
  numbers = number_names(syntax.properties.map(property => property.initial), lines)
  properties = syntax.properties.map(property => Property {
    name: property.initial.name,
    is_inherited: property.is_inherited,
    initial: declaration_of(property.initial, tokens, lines),
  })

  var rules = Rules.new()
  for block in syntax.rules {
    _ = number_names(block.settings, lines)
    var declarations = Map<Size, Declaration>()
    for setting in block.settings {
      property = numbers.get(setting.name) else fail error_at(
        lines,
        setting.offset,
        :unknown_name,
        "there's no property {setting.name}",
      )
      tokens.check_kind(setting, properties[property].initial.expression, lines)
      declarations[property] = declaration_of(setting, tokens, lines)
    }

    for selector in block.selectors {
      rules.add(Rule {
        selector,
        selector_text: selector_text(selector),
        specificity: selector.specificity(),
        declarations,
      })
    }
  }

  Cascade { properties, rules }
}

fn declaration_of(setting: Setting, tokens: Tokens, lines: LineIndex) -> Declaration {
  Declaration { expression: tokens.expression(setting, lines), line: lines.line_at(setting.offset) }
}
