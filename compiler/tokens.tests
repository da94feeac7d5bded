import /syntax/sheets { read_sheet }
import ./errors { CompileError }

fn tokens_of(source: Str) -> Tokens { compile_tokens(read_sheet(source), LineIndex.new(source)) }

test "a cycle is refused, and its message has only the tokens on it" {
  expect tokens_of("@token a: $a;") fails CompileError { problem: :token_cycle, .. }
  expect tokens_of("@token lead: $a;\n@token a: $b; @token b: $a;") fails CompileError {
    problem: :token_cycle,
    message: "theme base has a token cycle: $a -> $b -> $a",
    line: 2,
    column: 8,
  }
}

test "a cycle that takes several themes to close is refused" {
  source = """
    @token a: $b; @token b: 0; @token c: 0;
    @theme one \{ b: $c; }
    @theme two extends one \{ c: $a; }
    """
  expect tokens_of(source) fails CompileError {
    message: "theme two has a token cycle: $a -> $b -> $c -> $a",
    line: 3,
    ..,
  }
}

test "a name that's unknown is refused" {
  source = each(
    "@token a: $b;",
    "@theme t \{ a: 0 }",
    "@token a: 0; @theme t \{ a: $b }",
    "@theme t extends t \{}",
    "@theme t extends u \{} @theme u \{}",
  )
  expect tokens_of(source) fails CompileError { problem: :unknown_name, .. }
}

test "a name that's given twice is refused" {
  source = each(
    "@token a: 0; @token a: 0;",
    "@token a: 0; @theme t \{ a: 0; a: 0 }",
    "@theme t \{} @theme t \{}",
    "@theme base \{}",
  )
  expect tokens_of(source) fails CompileError { problem: :duplicate_name, .. }
}

test "a theme can't turn a size into a color" {
  source = "@token gap: 0; @token ink: #000; @theme t \{ gap: {each("#fff", "$ink")} }"
  expect tokens_of(source) fails CompileError {
    problem: :wrong_kind,
    message: "gap has to be a size, not a color",
    ..,
  }
}
