// Compiles a sheet's properties, the states that pass down, and its rules.

import scan { LineIndex }
import /core/cascade { Cascade, Property, have_right_kinds }
import /core/rules { Declaration, Rule, Rules }
import /syntax/meaning { WrittenRule, setting_named, written_rules }
import /syntax/selectors { selector_text }
import /syntax/sheets { PassDownLine, Setting, SheetSyntax }
import ./errors { error_at }
import ./tokens { Tokens, is_numbering, number_names, refuse_repeated_names }
import ./translation {
  are_declarations, are_passed_states, are_properties, are_rules, declares, has_styles,
}

pub fn compile_styles(syntax: SheetSyntax, tokens: Tokens, lines: LineIndex) -> Cascade {
  proved require tokens.themes.size > 0
  claim if succeeds { has_styles(result, syntax, tokens.names, lines) }
  claim if succeeds { result.has_right_kinds(tokens.kinds) }

  numbers = number_names(syntax.properties.map(property => property.initial), lines)
  properties = syntax.properties.map(property => Property {
    name: property.initial.name,
    is_inherited: property.is_inherited,
    initial: tokens.declaration(property.initial, lines),
  })

  prove are_properties(properties, syntax.properties, tokens.names, lines)

  passed_states = compile_pass_downs(syntax.pass_downs, lines)
  var rules = Rules.new()
  for done, block in syntax.rules {
    invariant every rule in rules.all {
      have_right_kinds(rule.declarations, properties, tokens.kinds)
    }

    // The rules so far are just those of the blocks so far.
    invariant are_rules(
      rules.all,
      written_rules(syntax.rules[..done]),
      properties,
      tokens.names,
      lines,
    )

    declarations = compile_block(block.settings, properties, numbers, tokens, lines)
    spec earlier = written_rules(syntax.rules[..done])
    spec own = block.selectors.map(selector => WrittenRule { selector, settings: block.settings })

    // This block adds a rule for each of its selectors.
    prove written_rules(syntax.rules[..done + 1]) == earlier + own
    for listed, selector in block.selectors {
      invariant are_rules(rules.all, earlier + own[..listed], properties, tokens.names, lines)

      rules.add(Rule {
        selector,
        selector_text: selector_text(selector),
        specificity: selector.specificity(),
        declarations,
      })
    }
  }

  Cascade { properties, passed_states, rules }
}

fn compile_pass_downs(written: [PassDownLine], lines: LineIndex) -> Set<Text> {
  claim if succeeds { are_passed_states(result, written) }

  var states = Set<Text>()
  for line in written {
    if not states.add(line.state) {
      fail error_at(lines, line.offset, :duplicate_name, "{line.state} already passes down")
    }
  }

  states
}

// Returns a block's declarations, by the numbers of their properties.
fn compile_block(
  settings: [Setting],
  properties: [Property],
  numbers: Map<Text, Size>,
  tokens: Tokens,
  lines: LineIndex,
) -> Map<Size, Declaration> {
  proved require is_numbering(numbers, properties.map(property => property.name))
  proved require tokens.themes.size > 0 and every property in properties {
    tokens.kinds.lookup(property.initial.expression) is not none
  }

  claim if succeeds { have_right_kinds(result, properties, tokens.kinds) }
  claim if succeeds {
    are_declarations(result, settings, properties, tokens.names, lines)
  }

  refuse_repeated_names(settings, lines)
  var declarations = Map<Size, Declaration>()
  for done, setting in settings {
    invariant every number, property in properties {
      every at in 0..done {
        if settings[at].name == property.name {
          declarations.get(number) is some(declaration)
            and declares(declaration, settings[at], tokens.names, lines)
        }
      }
    }

    invariant every number, _ in declarations {
      number < properties.size and setting_named(settings, properties[number].name) is not none
    }

    property = numbers.get(setting.name)
      else fail error_at(lines, setting.offset, :unknown_name, "there's no property {setting.name}")
    tokens.check_kind(setting, properties[property].initial.expression, lines)
    declarations[property] = tokens.declaration(setting, lines)
  }

  declarations
}
