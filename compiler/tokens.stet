// Compiles a sheet's tokens and themes.

import scan { LineIndex }
import /core/kinds { Kinds }
import /core/loops { has_no_loop, order_rules_out_loops }
import /core/rules { Declaration }
import /core/theme { Definition, Expression, Theme, order_tokens }
import /syntax/meaning { owner, setting_named }
import /syntax/sheets { Setting, SheetSyntax, ThemeBlock }
import ./errors { error_at }
import ./translation { are_theme_definitions, declares, defines, has_themes, stands_for }

// The theme that the `@token` lines make up. It's always number 0.
const base_theme = "base"

// A token's or a theme's number is its index in the lists.
pub type Tokens {
  pub readonly names: List<Text>,
  numbers: Map<Text, Size>,
  pub readonly kinds: Kinds = Kinds {},
  pub readonly themes: List<Theme> = [],
  pub readonly theme_names: List<Text> = [],
  pub readonly theme_numbers: Map<Text, Size> = Map(),
}
  claim is_numbering(@numbers, @names) and is_numbering(@theme_numbers, @theme_names)
  claim @themes.size == @theme_names.size
  claim every theme in @themes { theme.definitions.size == @names.size }
  claim every theme in @themes { is_credited_within(theme.definitions, @themes.size) }
  // **No theme has a cycle.**
  claim every theme in @themes { has_no_loop(theme.definitions, []) }
  // No theme turns a color into a size, or the reverse.
  claim every theme in @themes { @kinds.allows(theme.definitions) }

spec fn is_credited_within(definitions: [Definition], theme_count: Int) -> Bool {
  every definition in definitions { definition.theme < theme_count }
}

// Says that the map gives each name its index, and has no other keys. So no name comes twice.
pub spec fn is_numbering(numbers: Map<Text, Size>, names: [Text]) -> Bool {
  every number, name in names { numbers.get(name) == number }
    and every name, number in numbers { number < names.size and names[number] == name }
}

pub fn compile_tokens(syntax: SheetSyntax, lines: LineIndex) -> Tokens {
  claim if succeeds { has_themes(result, syntax, 1 + syntax.themes.size, lines) }

  var tokens = Tokens {
    names: syntax.tokens.map(setting => setting.name),
    numbers: number_names(syntax.tokens, lines),
  }

  base = syntax.tokens.map(setting => tokens.definition(setting, lines))
  prove are_theme_definitions(base, syntax, 0, tokens.names, lines)
  tokens.add_theme(base_theme, base, syntax.tokens, lines)
  for done, block in syntax.themes {
    invariant has_themes(tokens, syntax, 1 + done, lines)

    parent = tokens.parent_of(block, lines)
    prove syntax.themes[..done].find_where(earlier => earlier.name == block.parent)
      == if parent == 0 { none } else { parent - 1 }
    definitions = tokens.override(parent, block.settings, lines)
    prove every name in tokens.names {
      owner(syntax, done + 1, name)
        == if setting_named(block.settings, name) is none {
          owner(syntax, parent, name)
        } else {
          done + 1
        }
    }

    prove are_theme_definitions(definitions, syntax, done + 1, tokens.names, lines)
    tokens.add_theme(block.name, definitions, block.settings, lines)
  }

  tokens
}

// Numbers the settings' names in order, and refuses a name that comes twice.
pub fn number_names(settings: [Setting], lines: LineIndex) -> Map<Text, Size> {
  claim if succeeds { is_numbering(result, settings.map(setting => setting.name)) }

  var numbers = Map<Text, Size>()
  for number, setting in settings {
    if numbers.has(setting.name) {
      fail error_at(lines, setting.offset, :duplicate_name, "{setting.name} is given twice")
    }

    numbers[setting.name] = number
  }

  numbers
}

pub fn refuse_repeated_names(settings: [Setting], lines: LineIndex) {
  claim if succeeds { settings.all_distinct(setting => setting.name) }

  // Numbering the names finds any repeat, and the numbers themselves aren't needed.
  _ = number_names(settings, lines)
}

// Compiles a setting of a mode, a property or a rule.
pub fn Tokens.declaration(self, setting: Setting, lines: LineIndex) -> Declaration {
  claim if succeeds { declares(result, setting, @names, lines) }

  Declaration { expression: @expression(setting, lines), line: lines.line_at(setting.offset) }
}

// Returns the value that a setting gives, with any token's name looked up.
fn Tokens.expression(self, setting: Setting, lines: LineIndex) -> Expression {
  claim if succeeds { stands_for(result, setting.term, @names) }

  match setting.term {
    :literal(value) => :literal(value)
    :token(name) => :token(@number_of(name, setting.offset, lines))
  }
}

// Refuses a setting that gives a color in place of a size, or the reverse.
pub fn Tokens.check_kind(self, setting: Setting, replaced: Expression, lines: LineIndex) {
  proved require @themes.size > 0 and @kinds.lookup(replaced) is not none
  claim if succeeds {
    every expression: Expression {
      if stands_for(expression, setting.term, @names) { @kinds.can_replace(expression, replaced) }
    }
  }

  wanted = @kinds.kind_of(replaced)
  found = @kinds.kind_of(@expression(setting, lines))
  if found != wanted {
    message = "{setting.name} has to be a {wanted.name}, not a {found.name}"
    fail error_at(lines, setting.offset, :wrong_kind, message)
  }
}

pub fn Tokens.number_of(self, name: Str, offset: Size, lines: LineIndex) -> Size {
  @numbers.get(name) else fail error_at(lines, offset, :unknown_name, "there's no token ${name}")
}

// Returns a definition for the theme that's being compiled.
fn Tokens.definition(self, setting: Setting, lines: LineIndex) -> Definition {
  claim if succeeds {
    result.theme == @themes.size and defines(result, setting, @names, lines)
  }

  Definition {
    expression: @expression(setting, lines),
    theme: @themes.size,
    line: lines.line_at(setting.offset),
  }
}

// Returns the number of the theme that a new one extends.
fn Tokens.parent_of(self, block: ThemeBlock, lines: LineIndex) -> Size {
  claim if succeeds { not @theme_numbers.has(block.name) }
  claim if succeeds {
    result < @themes.size and @theme_names[result] == (block.parent else "base")
  }

  if @theme_numbers.has(block.name) {
    fail error_at(lines, block.offset, :duplicate_name, "there's already a theme {block.name}")
  }

  // A theme can only extend an earlier one, so themes can't form a cycle of their own.
  parent_name = block.parent else base_theme
  @theme_numbers.get(parent_name) else {
    message = "there's no theme {parent_name} before {block.name}"
    fail error_at(lines, block.offset, :unknown_name, message)
  }
}

// Returns a new theme's definitions, which are its parent's except where it has a setting.
fn Tokens.override(self, parent: Size, settings: [Setting], lines: LineIndex) -> List<Definition> {
  require parent < @themes.size
  claim if succeeds { @kinds.allows(result) }
  claim if succeeds {
    result.size == @names.size and every token, definition in result {
      if setting_named(settings, @names[token]) is some(setting) {
        definition.theme == @themes.size and defines(definition, setting, @names, lines)
      } else {
        definition == @themes[parent].definitions[token]
      }
    }
  }

  refuse_repeated_names(settings, lines)
  var definitions = copy @themes[parent].definitions
  for done, setting in settings {
    invariant every token, definition in definitions {
      every at in 0..done {
        if settings[at].name == @names[token] {
          definition.theme == @themes.size and defines(definition, settings[at], @names, lines)
        }
      }
    }

    invariant every token, definition in definitions {
      setting_named(settings, @names[token]) is not none
        or definition == @themes[parent].definitions[token]
    }

    token = @number_of(setting.name, setting.offset, lines)
    @check_kind(setting, :token(token), lines)
    definitions[token] = @definition(setting, lines)
  }

  definitions
}

// Refuses a theme that has a cycle. The first theme is the base, which gives each token its kind.
fn Tokens.add_theme(
  edit self,
  name: Str,
  take definitions: List<Definition>,
  settings: [Setting],
  lines: LineIndex,
) {
  proved require not @theme_numbers.has(name) and definitions.size == @names.size
  proved require is_credited_within(definitions, @themes.size + 1)
  proved require @themes.is_empty() or @kinds.allows(definitions)
  claim if succeeds {
    @names == old @names
      and @theme_names == old @theme_names + [name]
      and (old @themes).is_prefix_of(@themes)
      and @themes[@themes.size - 1].definitions == old definitions
  }

  order = order_tokens(definitions, []) catch cycle {
    names = cycle.tokens.map(token => @names[token])
    members = Set.of(names)
    culprit = settings.first_where(setting => members.has(setting.name))
      else panic("the theme that this one extends has no cycle")
    message = "theme {name} has a token cycle: {cycle_text(names)}"
    fail error_at(lines, culprit.offset, :token_cycle, message)
  }

  proof order_rules_out_loops(definitions, [], [], order)
  if @themes.is_empty() { @kinds = Kinds.new(definitions, order) }
  @theme_numbers[name] = @themes.size
  @theme_names.push(name)
  @themes.push(Theme { definitions })
}

pub fn cycle_text(names: [Text]) -> Text { "${names.join(" -> $")} -> ${names[0]}" }
