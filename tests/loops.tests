// Gives random sheets references that run in any direction, and checks all that's said of a loop.

import random { Rng }
import /compiler/errors { CompileError }
import /style_resolver { Sheet }
import ./drafts { Draft, random_draft, random_setting, token_names }
import ./model { first_looping_theme, links_in }

// The themes get no cycle of their own, but they may reverse the base's references.
fn tangled_draft(edit rng: Rng) -> Draft {
  var draft = random_draft(edit rng)
  for edit mode in draft.modes {
    for edit setting in mode.settings {
      if rng.below(5) > 0 { continue }
      setting = random_setting(edit rng, setting.name, token_names.filter(t => t != setting.name))
    }
  }

  if draft.themes.size > 0 and rng.below(2) == 0 {
    last = draft.themes.size - 1
    draft.themes[last].settings = token_names.map(name => {
      random_setting(edit rng, name, token_names.filter(token => token < name))
    })
  }

  draft
}

test "a sheet is refused just when it has a loop, and the message describes one" (seed: u64) {
  var rng = random.new(seed)
  for _ in 0..10 {
    var draft = tangled_draft(edit rng)
    source = draft.write(edit rng)
    theme = first_looping_theme(draft)
    _ = Sheet.compile(source) catch e {
      expect theme is some(name) and e.problem == :token_cycle and describes_a_loop(e, draft, name)
      continue
    }

    expect theme is none
  }
}

fn describes_a_loop(error: CompileError, draft: Draft, theme: Str) -> Bool {
  chain = error.message.cut_text(": $").1 else return false
  tokens = chain.split_text(" -> $").map(name => "{name}")
  links = List.filled_by(tokens.size - 1, at => (tokens[at], "${tokens[at + 1]}"))

  var modes = List<Text>(), line = 0
  for mode in draft.modes {
    for setting in mode.settings {
      if not links.has((setting.name, setting.term)) { continue }
      modes.push_unique("{mode.axis}={mode.name}")
      line = max(line, setting.line)
    }
  }

  tokens.first() == tokens.last()
    and Set.of(tokens).size == links.size
    and links.all(link => links_in(draft, theme).any(each => (each.name, each.term) == link))
    and error.message == "theme {theme} has a token cycle with {modes.join(", ")}: ${chain}"
    and (error.line, error.column) == (line, 2)
}

test "a loop's message names a mode even if the theme has the same link" {
  source = """
    @token a: $b; @token b: 0;
    @mode x=on \{ b: $a; }
    @mode y=on \{ a: $b; }
    """
  expect Sheet.compile(source) fails CompileError {
    problem: :token_cycle,
    message: "theme base has a token cycle with x=on, y=on: $a -> $b -> $a",
    line: 3,
    column: 14,
  }
}
