// Puts mistakes in random sheets, and works out from README.md which ones have to be refused.

import random { Rng }
import /compiler/errors { CompileError, Problem }
import /style_resolver { Sheet }
import ./drafts {
  Draft, ItemKind, PassDown, Setting, axis_names, mode_names, one_of, property_names, random_draft,
  random_setting, state_names, token_names,
}
import ./comparison { expect_model_style }
import ./model { first_looping_theme, follow, is_on_loop, links_in }

data Mistake { problem: Problem, line: Int }

fn is_color(draft: Draft, term: Str) -> Bool? {
  (try follow(draft, [], term)).value.starts_with("#")
}

// Finds the names that are given twice, and the references to tokens that don't exist.
fn name_mistakes(draft: Draft, settings: [Setting]) -> List<Mistake> {
  var found = List<Mistake>()
  for at, setting in settings {
    if settings[..at].any(earlier => earlier.name == setting.name) {
      found.push(Mistake { problem: :duplicate_name, line: setting.line })
    }

    if setting.term.starts_with("$")
        and not draft.tokens.any(each => setting.term == "${each.name}") {
      found.push(Mistake { problem: :unknown_name, line: setting.line })
    }
  }

  found
}

// Finds the mistakes in a block whose settings replace those that are declared.
fn block_mistakes(draft: Draft, settings: [Setting], declared: [Setting]) -> List<Mistake> {
  var found = name_mistakes(draft, settings)
  for setting in settings {
    if declared.first_where(each => each.name == setting.name) is some(original) {
      if is_color(draft, setting.term) is some(kind)
          and is_color(draft, original.term) == not kind {
        found.push(Mistake { problem: :wrong_kind, line: setting.line })
      }
    } else {
      found.push(Mistake { problem: :unknown_name, line: setting.line })
    }
  }

  found
}

// Finds the settings whose references lead back to themselves.
fn cycles(draft: Draft, theme: Str, settings: [Setting]) -> List<Mistake> {
  var found = List<Mistake>()
  for setting in settings {
    var term = setting.term
    for _ in draft.tokens {
      if term == "${setting.name}" {
        found.push(Mistake { problem: :token_cycle, line: setting.line })
      }

      name = term.strip_prefix("$") else break
      term = (model.definition(draft, theme, name) else break).0.term
    }
  }

  found
}

// Returns the mistakes in the first part that has any, in the order that NOTES.md gives.
fn first_mistakes(draft: Draft) -> List<Mistake> {
  in_tokens = name_mistakes(draft, draft.tokens) + cycles(draft, "base", draft.tokens)
  if not in_tokens.is_empty() { return in_tokens }

  var names: List<Text> = ["base"]
  for theme in draft.themes {
    if names.has(theme.name) {
      return [Mistake { problem: :duplicate_name, line: theme.line }]
    }

    if not names.has(theme.parent else "base") {
      return [Mistake { problem: :unknown_name, line: theme.line }]
    }

    in_theme = block_mistakes(draft, theme.settings, draft.tokens)
      + cycles(draft, theme.name, theme.settings)
    if not in_theme.is_empty() { return in_theme }
    names.push(theme.name)
  }

  for at, mode in draft.modes {
    if draft.modes[..at].any(earlier => earlier.axis == mode.axis and earlier.name == mode.name) {
      return [Mistake { problem: :duplicate_name, line: mode.line }]
    }

    in_mode = block_mistakes(draft, mode.settings, draft.tokens)
    if not in_mode.is_empty() { return in_mode }
  }

  if first_looping_theme(draft) is some(theme) {
    return draft.modes
      .flat_map(mode => mode.settings)
      .filter(setting => is_on_loop(links_in(draft, theme), setting))
      .map(setting => Mistake { problem: :token_cycle, line: setting.line })
  }

  properties = draft.properties.map(property => property.initial)
  in_properties = name_mistakes(draft, properties)
  if not in_properties.is_empty() { return in_properties }

  for at, each in draft.pass_downs {
    if draft.pass_downs[..at].any(earlier => earlier.state == each.state) {
      return [Mistake { problem: :duplicate_name, line: each.line }]
    }
  }

  draft.blocks
      .map(block => block_mistakes(draft, block.settings, properties))
      .first_where(found => not found.is_empty())
    else []
}

// Within a part, mistakes are looked for in this order.
table turn(problem: Problem) -> Int {
  :duplicate_name => 0
  :token_cycle    => 2
  else            => 1
}

// Changes a setting in a way that may be a mistake. `names` are the ones that it could have had.
fn disturb_setting(edit rng: Rng, edit setting: Setting, names: [Text]) {
  match rng.below(4) {
    0 => setting.name = one_of(edit rng, names + ["missing"])
    1 => setting.term = one_of(edit rng, ["1px", "#111111", "$missing"])
    2 => setting.term = "${one_of(edit rng, token_names)}"
    else => setting = random_setting(edit rng, setting.name, token_names)
  }
}

fn disturb_one_of(edit rng: Rng, edit settings: List<Setting>, names: [Text]) {
  if settings.is_empty() { return }
  at = rng.below(settings.size)
  disturb_setting(edit rng, edit settings[at], names)
}

// Each kind of item is listed as many times as its share of the changes.
const disturbed_kinds: List<ItemKind> = [
  :block,
  :block,
  :block,
  :theme,
  :theme,
  :theme,
  :property,
  :token,
  :mode,
  :mode,
  :mode,
  :pass_down,
]

// A theme stands in for a block if the draft has none, and a token for a theme or a mode.
fn disturb(edit rng: Rng, edit draft: Draft) {
  match disturbed_kinds[rng.below(disturbed_kinds.size)] {
    :block if not draft.blocks.is_empty() => {
      at = rng.below(draft.blocks.size)
      disturb_one_of(edit rng, edit draft.blocks[at].settings, property_names)
    }
    :block | :theme if not draft.themes.is_empty() => {
      at = rng.below(draft.themes.size)
      name = one_of(edit rng, ["base", "m0", "m1", "m2", "m3"])
      match rng.below(6) {
        0 => draft.themes[at].name = name
        1 => draft.themes[at].parent = name
        else => disturb_one_of(edit rng, edit draft.themes[at].settings, token_names)
      }
    }
    :mode if not draft.modes.is_empty() => {
      at = rng.below(draft.modes.size)
      match rng.below(6) {
        0 => draft.modes[at].axis = one_of(edit rng, axis_names)
        1 => draft.modes[at].name = one_of(edit rng, mode_names)
        else => disturb_one_of(edit rng, edit draft.modes[at].settings, token_names)
      }
    }
    :token | :block | :theme | :mode => disturb_one_of(edit rng, edit draft.tokens, token_names)
    :property => {
      at = rng.below(draft.properties.size)
      disturb_setting(edit rng, edit draft.properties[at].initial, property_names)
    }
    :pass_down => draft.pass_downs.push(PassDown { state: one_of(edit rng, state_names) })
  }
}

test "a sheet is refused just when it has a mistake, and at that mistake's line" (seed: u64) {
  var rng = random.new(seed)
  for _ in 0..10 {
    var draft = random_draft(edit rng)
    for _ in 0..=rng.below(3) { disturb(edit rng, edit draft) }
    source = draft.write(edit rng)
    mistakes = first_mistakes(draft)
    sheet = Sheet.compile(source) catch e {
      expect mistakes.has(Mistake { problem: e.problem, line: e.line })
      expect mistakes.all(other => turn(e.problem) <= turn(other.problem))
      continue
    }

    expect mistakes == []
    expect_model_style(draft, sheet, draft.random_path(edit rng, 4))
  }
}

test "a mistake in the syntax is reported before any other" {
  expect Sheet.compile("@token a: $a;\nA \{ b: 0 }\nA \{") fails CompileError {
    problem: :syntax,
    line: 3,
    ..,
  }
}

test "an unknown parent comes after a repeat of the theme's name, and before its settings" {
  theme = "@theme dark extends nope \{ gap: 1px; gap: 2px; }"
  expect Sheet.compile("@token gap: 0;\n{theme}") fails CompileError {
    problem: :unknown_name,
    message: "there's no theme nope before dark",
    line: 2,
    column: 8,
  }

  expect Sheet.compile("@token gap: 0; @theme dark \{}\n{theme}") fails CompileError {
    problem: :duplicate_name,
    message: "there's already a theme dark",
    line: 2,
    column: 8,
  }
}
