// Compiles a sheet's tokens and themes.

import scan { LineIndex }
import /core/theme { Definition, Expression, Theme }
import /core/value { ValueKind }
import /syntax/sheets { Setting, ThemeBlock }
import ./errors { error_at }

// The theme that the `@token` lines make up. It's always number 0.
const base_theme = "base"

// A token's or a theme's number is its index in the lists.
pub type Tokens {
  pub readonly names: List<Text>,
  numbers: Map<Text, Size>,
  pub readonly themes: List<Theme> = [],
  pub readonly theme_names: List<Text> = [],
  pub readonly theme_numbers: Map<Text, Size> = Map(),
}
  claim is_numbering(@numbers, @names) and is_numbering(@theme_numbers, @theme_names)
  claim @themes.size == @theme_names.size

// Says that the map gives each name its index, and has no other keys. So no name comes twice.
pub spec fn is_numbering(numbers: Map<Text, Size>, names: [Text]) -> Bool {
  every number, name in names { numbers.get(name) == number }
    and every name, number in numbers { number < names.size and names[number] == name }
}

pub fn compile_tokens(declared: [Setting], blocks: [ThemeBlock], lines: LineIndex) -> Tokens {
  claim if succeeds { result.theme_names.first() == "base" }

  var tokens = Tokens {
    names: declared.map(setting => setting.name),
    numbers: number_names(declared, lines),
  }

  base = declared.map(setting => tokens.definition(setting, lines))
  tokens.add_theme(base_theme, base, declared, lines)
  for block in blocks {
    invariant tokens.theme_names.first() == "base"

    tokens.compile_theme(block, lines)
  }

  tokens
}

// Numbers the settings' names in order, and refuses a name that comes twice.
pub fn number_names(settings: [Setting], lines: LineIndex) -> Map<Text, Size> {
  claim if succeeds { is_numbering(result, settings.map(setting => setting.name)) }

  var numbers = Map<Text, Size>()
  for number, setting in settings {
    invariant every at in 0..number { numbers.get(settings[at].name) == at }
    invariant every name, at in numbers { at < number and settings[at].name == name }

    if numbers.has(setting.name) {
      fail error_at(lines, setting.offset, :duplicate_name, "{setting.name} is given twice")
    }

    numbers[setting.name] = number
  }

  numbers
}

// Returns the value that a setting gives, with any token's name looked up.
pub fn Tokens.expression(self, setting: Setting, lines: LineIndex) -> Expression {
  match setting.term {
    :literal(value) => :literal(value)
    :token(name) => :token(@number_of(name, setting.offset, lines))
  }
}

// Refuses a setting that gives a color in place of a size, or the reverse. Themes pass this test
// too, so an expression is the same kind in all of them as it is in the base.
pub fn Tokens.check_kind(self, setting: Setting, replaced: Expression, lines: LineIndex) {
  wanted = @kind_of(replaced)
  found = @kind_of(@expression(setting, lines))
  if found != wanted {
    message = "{setting.name} has to be a {wanted.name}, not a {found.name}"
    fail error_at(lines, setting.offset, :wrong_kind, message)
  }
}

fn Tokens.kind_of(self, expression: Expression) -> ValueKind {
  @themes[0].value_of(expression).kind()
}

fn Tokens.number_of(self, name: Str, offset: Size, lines: LineIndex) -> Size {
  @numbers.get(name) else fail error_at(lines, offset, :unknown_name, "there's no token ${name}")
}

// Returns a definition for the theme that's being compiled.
fn Tokens.definition(self, setting: Setting, lines: LineIndex) -> Definition {
  Definition {
    expression: @expression(setting, lines),
    theme: @themes.size,
    line: lines.line_at(setting.offset),
  }
}

fn Tokens.compile_theme(edit self, block: ThemeBlock, lines: LineIndex) {
  if @theme_numbers.has(block.name) {
    fail error_at(lines, block.offset, :duplicate_name, "there's already a theme {block.name}")
  }

  // A theme can only extend an earlier one, so themes can't form a cycle of their own.
  parent_name = block.parent else base_theme
  parent = @theme_numbers.get(parent_name) else {
    message = "there's no theme {parent_name} before {block.name}"
    fail error_at(lines, block.offset, :unknown_name, message)
  }

  _ = number_names(block.settings, lines)
  var definitions = copy @themes[parent].definitions
  for setting in block.settings {
    token = @number_of(setting.name, setting.offset, lines)
    @check_kind(setting, :token(token), lines)
    definitions[token] = @definition(setting, lines)
  }

  @add_theme(block.name, definitions, block.settings, lines)
}

fn Tokens.add_theme(
  edit self,
  name: Str,
  take definitions: List<Definition>,
  settings: [Setting],
  lines: LineIndex,
) {
  proved require not @theme_numbers.has(name)

  theme = Theme.new(definitions) catch cycle {
    names = cycle.tokens.map(token => @names[token])
    members = Set.of(names)
    culprit = settings.first_where(setting => members.has(setting.name))
      else panic("the theme that this one extends has no cycle")
    message = "theme {name} has a token cycle: ${names.join(" -> $")} -> ${names[0]}"
    fail error_at(lines, culprit.offset, :token_cycle, message)
  }

  @theme_numbers[name] = @themes.size
  @theme_names.push(name)
  @themes.push(theme)
}
