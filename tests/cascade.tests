import random
import /core/widget { Widget, WidgetState }
import /style_resolver { Sheet }
import ./comparison { expect_model_style }
import ./drafts { random_draft, state_names, with_any_states }
import ./model

test "themes, values, origins and relevant states agree with the plain model" (seed: u64) {
  var rng = random.new(seed), draft = random_draft(edit rng)
  sheet = Sheet.compile(draft.write(edit rng))
  for _ in 0..10 {
    expect_model_style(draft, sheet, draft.random_path(edit rng, 7))
  }
}

test "each line of an explanation agrees with the plain model" (seed: u64) {
  var rng = random.new(seed), draft = random_draft(edit rng)
  sheet = Sheet.compile(draft.write(edit rng))
  for _ in 0..5 {
    path = draft.random_path(edit rng, 5)
    for property in draft.properties {
      expect sheet.explain(path, property.initial.name) == model.explanation(draft, path, property)
    }
  }
}

fn changed_states(before: [Widget], after: [Widget]) -> List<WidgetState> {
  var changed = List<WidgetState>()
  for depth in 0..before.size {
    for state in state_names {
      if before[depth].states.has(state) != after[depth].states.has(state) {
        changed.push(WidgetState { depth, state })
      }
    }
  }

  changed
}

test "no change to states that weren't reported makes any difference" (seed: u64) {
  var rng = random.new(seed), draft = random_draft(edit rng)
  sheet = Sheet.compile(draft.write(edit rng))
  path = draft.random_path(edit rng, 4)
  style = sheet.resolve(path)
  for other in with_any_states(path) {
    changed = changed_states(path, other)
    restyled = sheet.resolve(other)
    if not changed.any(each => style.relevant_states.has(each)) { expect restyled == style }
    for number, property in style.properties {
      if not changed.any(each => property.depends_on.has(each)) {
        expect restyled.properties[number] == property
      }
    }
  }
}
