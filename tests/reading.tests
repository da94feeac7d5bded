// Writes random syntax with spaces and comments wherever they're allowed, and reads it back.

import random { Rng }
import scan { ParseError }
import /core/selector { Part, Selector, StateTest }
import /core/value { Value }
import /core/widget { ModeName }
import /syntax/sheets {
  ModeBlock, PassDownLine, PropertyLine, RuleBlock, Setting, SheetSyntax, ThemeBlock, read_sheet,
}
import ./drafts { one_of }

// A `//` comment is among the spaces because of its line end.
const spaces: List<Text> = [" ", "\t", "\n", "\r\n", "// \{ /*\n"]
const comments: List<Text> = ["/**/", "/* a: b; } é\n*/", "/*/ // /* **/", "/*.a*/"]
const names: List<Text> = ["a", "B", "a-b", "_", "9", "extends", "token"]
const keywords: List<Text> = ["@token", "@theme", "@mode", "@property", "@inherited", "@pass-down"]

// Each `write_` method makes up an item, adds its text, and returns what that should be read as.
// `places` has offsets in the text where a comment may stand.
type Writer { rng: Rng, text: Text = "", places: List<Size> = [] }

fn Writer.is_lucky(edit self) -> Bool { @rng.below(2) == 0 }

// Most lists are short, and a few are long.
fn Writer.count(edit self) -> Int {
  if @rng.below(20) == 0 { @rng.below(40) } else { @rng.below(3) }
}

fn Writer.allow_comments(edit self) {
  @places.push(@text.size)
  while @rng.below(3) == 0 {
    @text.add(one_of(edit @rng, comments))
    @places.push(@text.size)
  }
}

fn Writer.add_space(edit self) {
  @allow_comments()
  @text.add(one_of(edit @rng, spaces))
  @allow_comments()
}

// Keeps two words apart, outside a selector.
fn Writer.add_gap(edit self) {
  if @is_lucky() { @add_space() } else { @text.add(one_of(edit @rng, comments)) }
}

fn Writer.add_mark(edit self, mark: Str) {
  if @is_lucky() { @add_space() } else { @allow_comments() }
  @text.add(mark)
  if @is_lucky() { @add_space() } else { @allow_comments() }
}

fn Writer.write_name(edit self, sigil: Str = "") -> Text {
  name = one_of(edit @rng, names)
  @text.add(sigil + name)
  name
}

fn Writer.write_setting(edit self, values: [Value]) -> Setting {
  offset = @text.size
  name = @write_name()
  @add_mark(":")
  if @is_lucky() and @rng.choice(values) is some(value) {
    @text.add("{value}")
    return Setting { name, term: :literal(value), offset }
  }

  Setting { name, term: :token(@write_name("$")), offset }
}

fn Writer.write_block(edit self, values: [Value]) -> List<Setting> {
  @add_mark("\{")
  count = @count()
  settings = List.filled_by(count, at => {
    setting = @write_setting(values)
    if at < count - 1 or @is_lucky() { @add_mark(";") }
    setting
  })

  @add_mark("}")
  settings
}

fn Writer.write_part(edit self, is_first: Bool) -> Part {
  var part = Part { combinator: if is_first or @is_lucky() { :descendant } else { :child } }
  if part.combinator == :child { @add_mark(">") } else if not is_first { @add_space() }

  test_count = @count()
  if @is_lucky() {
    part.type_name = @write_name()
  } else if test_count == 0 or @is_lucky() {
    @text.add("*")
  }

  for _ in 0..test_count {
    @allow_comments()
    match @rng.below(4) {
      0 if part.id is none => part.id = @write_name("#")
      1 => part.states.push(StateTest { state: @write_name(":"), is_on: true })
      2 => part.states.push(StateTest { state: @write_name(":!"), is_on: false })
      else => part.classes.push(@write_name("."))
    }
  }

  part
}

fn Writer.write_rule(edit self, values: [Value]) -> RuleBlock {
  selectors = List.filled_by(1 + @count(), number => {
    if number > 0 { @add_mark(",") }
    Selector { parts: List.filled_by(1 + @count(), at => @write_part(at == 0)) }
  })

  RuleBlock { selectors, settings: @write_block(values) }
}

fn Writer.write_theme(edit self, values: [Value]) -> ThemeBlock {
  offset = @text.size
  name = @write_name()
  var parent: Text? = none
  if @is_lucky() {
    @add_gap()
    @text.add("extends")
    @add_gap()
    parent = @write_name()
  }

  ThemeBlock { name, parent, settings: @write_block(values), offset }
}

fn Writer.write_mode(edit self, values: [Value]) -> ModeBlock {
  offset = @text.size
  axis = @write_name()
  @add_mark("=")
  name = ModeName { axis, name: @write_name() }
  ModeBlock { name, settings: @write_block(values), offset }
}

fn Writer.write_sheet(edit self, values: [Value]) -> SheetSyntax {
  var sheet = SheetSyntax {}
  @allow_comments()
  for _ in 0..4 + @count() {
    if @is_lucky() {
      sheet.rules.push(@write_rule(values))
      continue
    }

    keyword = one_of(edit @rng, keywords)
    @text.add(keyword)
    @add_gap()
    if keyword == "@theme" {
      sheet.themes.push(@write_theme(values))
      continue
    }

    if keyword == "@mode" {
      sheet.modes.push(@write_mode(values))
      continue
    }

    if keyword == "@pass-down" {
      offset = @text.size
      sheet.pass_downs.push(PassDownLine { state: @write_name(), offset })
      @add_mark(";")
      continue
    }

    setting = @write_setting(values)
    @add_mark(";")
    if keyword == "@token" {
      sheet.tokens.push(setting)
    } else {
      sheet.properties.push(PropertyLine {
        initial: setting,
        is_inherited: keyword == "@inherited",
      })
    }
  }

  sheet
}

test "a sheet reads back as it was written" (seed: u64, values: List<Value>) {
  var writer = Writer { rng: random.new(seed) }
  sheet = writer.write_sheet(values)
  expect read_sheet(writer.text) == sheet
}

test "wherever a comment may stand, one that's never closed is blamed" (
  seed: u64,
  values: List<Value>,
) {
  var writer = Writer { rng: random.new(seed) }
  _ = writer.write_sheet(values)
  for place in writer.rng.sample(writer.places, min(writer.places.size, 30)) {
    before = writer.text[..place]
    comment =
      "/*" + one_of(edit writer.rng, ["", "/", "*", writer.text[place..].replace("*/", "* /")])
    mistake = parse_error_in(before + comment)
    expect mistake?.offset == place and mistake?.message == "this comment is never closed"

    // A mistake that's just before it comes first.
    expect parse_error_in("{before}?{comment}") == parse_error_in("{before}?")
  }
}

test "a type or * after nothing but comments is refused, whatever piece came before" (seed: u64) {
  var writer = Writer { rng: random.new(seed) }
  for at in 0..=writer.count() { _ = writer.write_part(at == 0) }
  writer.text.add(one_of(edit writer.rng, comments))
  writer.allow_comments()
  expect parse_error_in("{writer.text}{one_of(edit writer.rng, names + ["*"])} \{}")?.offset
    == writer.text.size
}

fn parse_error_in(text: Str) -> ParseError? {
  _ = read_sheet(text) catch e { return e }
  none
}
