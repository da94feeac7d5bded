// Tries every mix of a random sheet's themes and modes, and every change of one axis's mode.

import random
import /core/widget { ModeName, Widget }
import /style_resolver { Origin, Sheet }
import ./comparison { expect_model_style }
import ./drafts { Draft, Mode, axis_names, random_draft }

// Lists each mode of an axis, and no mode.
fn choices_on(draft: Draft, axis: Str) -> List<Mode?> {
  var choices: List<Mode?> = [none]
  for mode in draft.modes {
    if mode.axis == axis { choices.push(mode) }
  }

  choices
}

// Returns the path with this as its only mode on an axis.
fn with_mode(take path: List<Widget>, axis: Str, choice: Mode?, depth: Int) -> List<Widget> {
  for edit widget in path { widget.modes.retain(mode => mode.axis != axis) }
  if choice is some(mode) { path[depth].modes.push(ModeName { axis, name: mode.name }) }
  path
}

fn touches(choice: Mode?, origin: Origin) -> Bool {
  mode = choice else return false
  origin.tokens.any(step => mode.settings.any(setting => setting.name == step.name))
}

test "every mix gives each property a value of its kind, with a true origin" (seed: u64) {
  var rng = random.new(seed), draft = random_draft(edit rng)
  sheet = Sheet.compile(draft.write(edit rng))
  path = draft.random_path(edit rng, 2)
  var paths = (draft.themes.map(theme => theme.name) + ["base"]).map(theme => {
    path + [Widget { type_name: "A", theme }]
  })

  for axis in axis_names {
    depth = rng.below(path.size)
    paths = choices_on(draft, axis)
      .flat_map(choice => { paths.map(each => with_mode(each, axis, choice, depth)) })
  }

  for mixed in paths {
    expect_model_style(draft, sheet, mixed)
    for property in sheet.resolve(mixed).properties {
      expect (property.value is :color(_)) == (property.name == "color")
    }
  }
}

test "changing a mode only changes properties whose chains have a token of it" (seed: u64) {
  var rng = random.new(seed), draft = random_draft(edit rng)
  sheet = Sheet.compile(draft.write(edit rng))
  path = draft.random_path(edit rng, 4)
  for axis in axis_names {
    for former in choices_on(draft, axis) {
      before = sheet.resolve(with_mode(path, axis, former, rng.below(path.size)))
      for latter in choices_on(draft, axis) {
        after = sheet.resolve(with_mode(path, axis, latter, rng.below(path.size)))
        expect after.theme == before.theme and after.relevant_states == before.relevant_states
        for number, property in before.properties {
          changed = after.properties[number]
          expect changed.origin.rule == property.origin.rule
          expect changed.depends_on == property.depends_on
          expect changed == property
            or touches(former, property.origin)
            or touches(latter, property.origin)
        }
      }
    }
  }
}
