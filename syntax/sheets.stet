// Reads a style sheet's text. The names in it are looked up later, so they can be used before
// they're declared. Each `offset` is where its item's name starts, in bytes.

import scan { Scanner }
import /core/selector { Selector }
import /core/value { Value }
import /core/widget { ModeName }
import ./selectors { read_selector }
import ./words { expect_mark, name_bytes, new_scanner, read_name, skip_gap }

pub type Term = literal(Value) | token(Text)

// `name: term;`
pub data Setting { name: Text, term: Term, offset: Size }

pub data ThemeBlock { name: Text, parent: Text?, settings: List<Setting>, offset: Size }
pub data ModeBlock { name: ModeName, settings: List<Setting>, offset: Size }
pub data PropertyLine { initial: Setting, is_inherited: Bool }
pub data PassDownLine { state: Text, offset: Size }
pub data RuleBlock { selectors: List<Selector>, settings: List<Setting> }

pub data SheetSyntax {
  tokens: List<Setting> = [],
  themes: List<ThemeBlock> = [],
  modes: List<ModeBlock> = [],
  properties: List<PropertyLine> = [],
  pass_downs: List<PassDownLine> = [],
  rules: List<RuleBlock> = [],
}

const value_bytes =
  ascii_set_where(c => c.is_letter() or c.is_digit() or c is '#' | '.' | '-' | '+')

pub fn read_sheet(source: Str) -> SheetSyntax {
  var scanner = new_scanner(source), sheet = SheetSyntax {}
  while skip_gap(edit scanner) is some(next) {
    if scanner.eat_keyword("@token", name_bytes) {
      sheet.tokens.push(read_setting(edit scanner))
    } else if scanner.eat_keyword("@theme", name_bytes) {
      sheet.themes.push(read_theme(edit scanner))
    } else if scanner.eat_keyword("@mode", name_bytes) {
      sheet.modes.push(read_mode(edit scanner))
    } else if scanner.eat_keyword("@property", name_bytes) {
      sheet.properties.push(PropertyLine {
        initial: read_setting(edit scanner),
        is_inherited: false,
      })
    } else if scanner.eat_keyword("@inherited", name_bytes) {
      sheet.properties.push(PropertyLine {
        initial: read_setting(edit scanner),
        is_inherited: true,
      })
    } else if scanner.eat_keyword("@pass-down", name_bytes) {
      sheet.pass_downs.push(read_pass_down(edit scanner))
    } else if next == '@' {
      fail scanner.error("expected @token, @theme, @mode, @property, @inherited or @pass-down")
    } else {
      sheet.rules.push(read_rule(edit scanner))
    }
  }

  sheet
}

fn read_theme(edit scanner: Scanner) -> ThemeBlock {
  claim if succeeds { scanner.remaining() < old scanner.remaining() }

  _ = skip_gap(edit scanner)
  offset = scanner.offset()
  name = read_name(edit scanner, "a theme's name")
  var parent: Text? = none
  if scanner.eat_keyword("extends", name_bytes) {
    _ = skip_gap(edit scanner)
    parent = read_name(edit scanner, "a theme's name")
  }

  ThemeBlock { name, parent, settings: read_settings(edit scanner), offset }
}

fn read_mode(edit scanner: Scanner) -> ModeBlock {
  claim if succeeds { scanner.remaining() < old scanner.remaining() }

  _ = skip_gap(edit scanner)
  offset = scanner.offset()
  axis = read_name(edit scanner, "an axis")
  expect_mark(edit scanner, "=")
  _ = skip_gap(edit scanner)
  name = ModeName { axis, name: read_name(edit scanner, "a mode's name") }
  ModeBlock { name, settings: read_settings(edit scanner), offset }
}

fn read_pass_down(edit scanner: Scanner) -> PassDownLine {
  claim if succeeds { scanner.remaining() < old scanner.remaining() }

  _ = skip_gap(edit scanner)
  offset = scanner.offset()
  state = read_name(edit scanner, "a state")
  expect_mark(edit scanner, ";")
  PassDownLine { state, offset }
}

fn read_rule(edit scanner: Scanner) -> RuleBlock {
  claim if succeeds { scanner.remaining() < old scanner.remaining() }

  var selectors: List<Selector> = [read_selector(edit scanner)]
  while scanner.eat_token(",") { selectors.push(read_selector(edit scanner)) }
  RuleBlock { selectors, settings: read_settings(edit scanner) }
}

fn read_settings(edit scanner: Scanner) -> List<Setting> {
  claim if succeeds { scanner.remaining() < old scanner.remaining() }

  var settings = List<Setting>()
  expect_mark(edit scanner, "\{")
  while not scanner.eat_token("}") {
    if scanner.is_at_end() { fail scanner.error("expected }") }
    settings.push(read_setting(edit scanner))
  }

  settings
}

fn read_setting(edit scanner: Scanner) -> Setting {
  claim if succeeds { scanner.remaining() < old scanner.remaining() }

  _ = skip_gap(edit scanner)
  offset = scanner.offset()
  name = read_name(edit scanner, "a name")
  expect_mark(edit scanner, ":")
  term = read_term(edit scanner)

  // As in CSS, the last setting of a block needs no semicolon.
  if skip_gap(edit scanner) != '}' { expect_mark(edit scanner, ";") }
  Setting { name, term, offset }
}

fn read_term(edit scanner: Scanner) -> Term {
  _ = skip_gap(edit scanner)
  if scanner.eat("$") { return :token(read_name(edit scanner, "a token's name")) }

  start = scanner.offset()
  value =
    Value.parse(scanner.eat_while(value_bytes)) else fail scanner.error_at(start, expected_term)
  :literal(value)
}

const expected_term = "expected a $token, a color such as #1a73e8, or a size such as 1.125px"
