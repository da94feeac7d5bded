import random
import /core/widget { WidgetState }
import /style_resolver { Sheet }
import ./comparison { expect_model_style }
import ./drafts { random_draft, state_names }
import ./model

test "themes, values, origins and relevant states agree with the plain model" (seed: u64) {
  var rng = random.new(seed), draft = random_draft(edit rng)
  sheet = Sheet.compile(draft.write(edit rng))
  for _ in 0..10 {
    expect_model_style(draft, sheet, draft.random_path(edit rng, 7))
  }
}

test "each line of an explanation agrees with the plain model" (seed: u64) {
  var rng = random.new(seed), draft = random_draft(edit rng)
  sheet = Sheet.compile(draft.write(edit rng))
  for _ in 0..5 {
    path = draft.random_path(edit rng, 5)
    for property in draft.properties {
      expect sheet.explain(path, property.initial.name) == model.explanation(draft, path, property)
    }
  }
}

test "no change to states that weren't reported makes any difference" (seed: u64) {
  var rng = random.new(seed), draft = random_draft(edit rng)
  sheet = Sheet.compile(draft.write(edit rng))
  path = draft.random_path(edit rng, 4)
  style = sheet.resolve(path)

  // Each bit says whether one state of one widget is on, so this tries every combination.
  for bits in 0..1 << (2 * path.size) {
    var other = copy path, changed = List<WidgetState>()
    for depth in 0..path.size {
      other[depth].states.clear()
      for index, state in state_names {
        is_on = ((bits >> (2 * depth + index)) & 1) == 1
        if is_on { other[depth].states.push(state) }
        if is_on != path[depth].states.has(state) { changed.push(WidgetState { depth, state }) }
      }
    }

    restyled = sheet.resolve(other)
    if not changed.any(each => style.relevant_states.has(each)) { expect restyled == style }
    for number, property in style.properties {
      if not changed.any(each => property.depends_on.has(each)) {
        expect restyled.properties[number] == property
      }
    }
  }
}
