import random
import /core/widget { Widget, WidgetState }
import /style_resolver { ResolvedProperty, Sheet }
import ./drafts { Draft, random_draft, state_names }
import ./model { Answer, Trail }

fn pairs_of(states: [WidgetState]) -> List<(Int, Text)> {
  states.map(each => (Int(each.depth), "{each.state}"))
}

fn answer_of(property: ResolvedProperty) -> Answer {
  origin = property.origin
  Answer {
    name: property.name,
    rule: origin.rule.map(rule => ("{rule.selector}", Int(rule.depth), Int(rule.number))),
    line: origin.line,
    trail: Trail {
      steps: origin.tokens.map(step => ("{step.name}", "{step.theme}", step.line)),
      value: "{property.value}",
    },
    states: pairs_of(property.depends_on),
  }
}

fn expect_model_style(draft: Draft, sheet: Sheet, path: [Widget]) {
  style = sheet.resolve(path)
  answers = draft.properties.map(property => model.answer(draft, path, property))
  expect style.theme == model.theme_of(path)
  expect style.properties.map(property => answer_of(property)) == answers
  expect pairs_of(style.relevant_states)
    == Set.of(answers.flat_map(answer => answer.states)).keys().sorted()
}

test "themes, values, origins and relevant states agree with the plain model" (seed: u64) {
  var rng = random.new(seed), draft = random_draft(edit rng)
  sheet = Sheet.compile(draft.write(edit rng))
  for _ in 0..10 {
    expect_model_style(draft, sheet, draft.random_path(edit rng, 7))
  }
}

test "each line of an explanation agrees with the plain model" (seed: u64) {
  var rng = random.new(seed), draft = random_draft(edit rng)
  sheet = Sheet.compile(draft.write(edit rng))
  for _ in 0..5 {
    path = draft.random_path(edit rng, 5)
    for property in draft.properties {
      expect sheet.explain(path, property.initial.name) == model.explanation(draft, path, property)
    }
  }
}

test "no change to states that weren't reported makes any difference" (seed: u64) {
  var rng = random.new(seed), draft = random_draft(edit rng)
  sheet = Sheet.compile(draft.write(edit rng))
  path = draft.random_path(edit rng, 4)
  style = sheet.resolve(path)

  // Each bit says whether one state of one widget is on, so this tries every combination.
  for bits in 0..1 << (2 * path.size) {
    var other = copy path, changed = List<WidgetState>()
    for depth in 0..path.size {
      other[depth].states.clear()
      for index, state in state_names {
        is_on = ((bits >> (2 * depth + index)) & 1) == 1
        if is_on { other[depth].states.push(state) }
        if is_on != path[depth].states.has(state) { changed.push(WidgetState { depth, state }) }
      }
    }

    restyled = sheet.resolve(other)
    if not changed.any(each => style.relevant_states.has(each)) { expect restyled == style }
    for number, property in style.properties {
      if not changed.any(each => property.depends_on.has(each)) {
        expect restyled.properties[number] == property
      }
    }
  }
}
