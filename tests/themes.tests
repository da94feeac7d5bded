import random { Rng }
import /compiler/errors { CompileError }
import /core/widget { Widget }
import /style_resolver { Sheet }

// Returns the value that a widget in some theme gets from a token.
fn value_in(source: Str, theme: Str, token: Str) -> Text {
  sheet = Sheet.compile("{source} @property p: ${token};")
  "{sheet.resolve([Widget { type_name: "A", theme }]).properties[0].value}"
}

test "a reference follows the theme, and a theme keeps what it doesn't change" {
  source = """
    @token accent: $blue; @token blue: #00f; @token gap: 4px;
    @theme dark \{ blue: #88f; }
    @theme roomy extends dark \{ gap: 8px; }
    @theme wide \{ gap: 9px; }
    """
  expect value_in(source, "base", "accent") == "#0000ff"
  expect value_in(source, "dark", "accent") == "#8888ff"
  expect value_in(source, "dark", "gap") == "4px"
  expect value_in(source, "roomy", "accent") == "#8888ff"
  expect value_in(source, "roomy", "gap") == "8px"
  expect value_in(source, "wide", "accent") == "#0000ff"
}

test "references that run opposite ways in different themes aren't a cycle" {
  source = "@token a: $b; @token b: 1px; @theme flipped \{ b: $a; a: 2px; }"
  expect value_in(source, "base", "a") == "1px" and value_in(source, "flipped", "b") == "2px"
}

const token_count = 4

// A definition is a token's number, or else a size, which is 100 or more.
fn random_definition(edit rng: Rng) -> Int {
  if rng.below(3) == 0 { rng.below(token_count) } else { 100 + rng.below(900) }
}

fn setting(token: Int, definition: Int) -> Text {
  if definition < token_count { "t{token}: $t{definition};" } else { "t{token}: {definition}px;" }
}

// Returns the tokens on the way and the size at the end, or none if there's no end.
fn follow(definitions: [Int], start: Int) -> (List<Text>, Int)? {
  var names = List<Text>(), at = start
  while at < token_count {
    if names.has("t{at}") { return none }
    names.push("t{at}")
    at = definitions[at]
  }

  (names, at)
}

test "a sheet is refused just when a theme has a cycle, and otherwise follows its tokens" (
  seed: u64,
) {
  var rng = random.new(seed), source = "", names: List<Text> = ["base"]
  var themes: List<List<Int>> = [List.filled_by(token_count, _ => random_definition(edit rng))]
  for token, definition in themes[0] {
    source.add("@token {setting(token, definition)} @property p{token}: $t{token};\n")
  }

  for number in 1..=rng.below(4) {
    parent = rng.below(number)
    var definitions = copy themes[parent]
    source.add("@theme m{number} extends {names[parent]} \{")
    for token in 0..token_count {
      if rng.below(2) == 0 { continue }
      definitions[token] = random_definition(edit rng)
      source.add(setting(token, definitions[token]))
    }

    source.add("}\n")
    themes.push(definitions)
    names.push("m{number}")
  }

  if themes.any(theme => any token in 0..token_count { follow(theme, token) is none }) {
    expect Sheet.compile(source) fails CompileError { problem: :token_cycle, .. }
    return
  }

  sheet = Sheet.compile(source)
  for number, theme in themes {
    for token, property in sheet.resolve([
      Widget { type_name: "A", theme: names[number] },
    ]).properties {
      (tokens, size) = try follow(theme, token)
      expect "{property.value}" == "{size}px"
      expect property.origin.tokens.map(step => "{step.name}") == tokens
    }
  }
}
