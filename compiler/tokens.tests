import /syntax/sheets { read_sheet }
import ./errors { CompileError }

fn tokens_of(source: Str) -> Tokens { compile_tokens(read_sheet(source), LineIndex.new(source)) }

fn Tokens.shown(self, theme: Str, token: Str) -> Text? {
  "{@themes[try @theme_numbers.get(theme)].value_of(:token(try @numbers.get(token)))}"
}

test "a reference follows the theme, and a theme keeps what it doesn't change" {
  tokens = tokens_of("""
    @token accent: $blue; @token blue: #00f; @token gap: 4px;
    @theme dark \{ blue: #88f; }
    @theme roomy extends dark \{ gap: 8px; }
    @theme wide \{ gap: 9px; }
    """)
  expect tokens.shown("base", "accent") == "#0000ff"
  expect tokens.shown("dark", "accent") == "#8888ff" and tokens.shown("dark", "gap") == "4px"
  expect tokens.shown("roomy", "accent") == "#8888ff" and tokens.shown("roomy", "gap") == "8px"
  expect tokens.shown("wide", "accent") == "#0000ff"
}

test "a cycle is refused, and its message has only the tokens on it" {
  expect tokens_of("@token a: $a;") fails CompileError { problem: :token_cycle, .. }
  expect tokens_of("@token lead: $a;\n@token a: $b; @token b: $a;") fails CompileError {
    problem: :token_cycle,
    message: "theme base has a token cycle: $a -> $b -> $a",
    line: 2,
    column: 8,
  }
}

test "a cycle that takes several themes to close is refused" {
  source = """
    @token a: $b; @token b: 0; @token c: 0;
    @theme one \{ b: $c; }
    @theme two extends one \{ c: $a; }
    """
  expect tokens_of(source) fails CompileError {
    message: "theme two has a token cycle: $a -> $b -> $c -> $a",
    line: 3,
    ..,
  }
}

test "references that run opposite ways in different themes aren't a cycle" {
  tokens = tokens_of("@token a: $b; @token b: 1px; @theme flipped \{ b: $a; a: 2px; }")
  expect tokens.shown("base", "a") == "1px" and tokens.shown("flipped", "b") == "2px"
}

test "a name that's unknown is refused" {
  source = each(
    "@token a: $b;",
    "@theme t \{ a: 0 }",
    "@token a: 0; @theme t \{ a: $b }",
    "@theme t extends t \{}",
    "@theme t extends u \{} @theme u \{}",
  )
  expect tokens_of(source) fails CompileError { problem: :unknown_name, .. }
}

test "a name that's given twice is refused" {
  source = each(
    "@token a: 0; @token a: 0;",
    "@token a: 0; @theme t \{ a: 0; a: 0 }",
    "@theme t \{} @theme t \{}",
    "@theme base \{}",
  )
  expect tokens_of(source) fails CompileError { problem: :duplicate_name, .. }
}

test "a theme can't turn a size into a color" {
  source = "@token gap: 0; @token ink: #000; @theme t \{ gap: {each("#fff", "$ink")} }"
  expect tokens_of(source) fails CompileError {
    problem: :wrong_kind,
    message: "gap has to be a size, not a color",
    ..,
  }
}
