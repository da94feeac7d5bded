import /core/widget { Widget, WidgetState }
import /style_resolver { ResolvedProperty, Sheet, TokenStep }
import ./drafts { Draft }
import ./model { Answer, Trail }

fn pairs_of(states: [WidgetState]) -> List<(Int, Text)> {
  states.map(each => (Int(each.depth), "{each.state}"))
}

fn owner_of(step: TokenStep) -> Text {
  mode = step.mode else return "theme {step.theme}"
  expect step.theme == ""
  "mode {mode.axis}={mode.name}"
}

fn answer_of(property: ResolvedProperty) -> Answer {
  origin = property.origin
  Answer {
    name: property.name,
    rule: origin.rule.map(rule => ("{rule.selector}", Int(rule.depth), Int(rule.number))),
    line: origin.line,
    trail: Trail {
      steps: origin.tokens.map(step => ("{step.name}", owner_of(step), step.line)),
      value: "{property.value}",
    },
    states: pairs_of(property.depends_on),
  }
}

// Compares every field of a style with the plain model's.
pub fn expect_model_style(draft: Draft, sheet: Sheet, path: [Widget]) {
  style = sheet.resolve(path)
  answers = draft.properties.map(property => model.answer(draft, path, property))
  expect style.theme == model.theme_of(path)
  expect style.modes.map(each => (each.mode.axis, each.mode.name, Int(each.depth)))
    == model.modes_of(draft, path).map(((mode, depth)) => (mode.axis, mode.name, depth))
  expect style.properties.map(property => answer_of(property)) == answers
  expect pairs_of(style.relevant_states)
    == Set.of(answers.flat_map(answer => answer.states)).keys().sorted()
}
