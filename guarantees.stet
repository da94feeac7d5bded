// What's promised about two calls of `resolve`.

part of style_resolver

// **A state that isn't reported never changes the style.** Any number of them may change at once.
pub proof fn unreported_states_change_nothing(sheet: Sheet, path: [Widget], changed: [Widget]) {
  require differ_only_in_states(path, changed) and sheet.can_resolve(path)
  claim sheet.can_resolve(changed)
  claim if sheet.resolve(path) returns before and sheet.resolve(changed) returns after {
    before.theme == after.theme
      and before.modes == after.modes
      and before.properties.size == after.properties.size
  }

  claim if sheet.resolve(path) returns before and sheet.resolve(changed) returns after {
    every property in 0..before.properties.size {
      if agree_on_all(path, changed, before.relevant_states)
          or agree_on_all(path, changed, before.properties[property].depends_on) {
        looks_the_same(before.properties[property], after.properties[property])
      }
    }
  }

  prove nearest_theme(path) == nearest_theme(changed)
  prove every mode: ModeName { is_in_effect(path, mode) == is_in_effect(changed, mode) }

  if sheet.resolve(path) returns before and sheet.resolve(changed) returns after {
    same_choices(sheet, path, changed, sheet.mix_for(path).choices, sheet.mix_for(changed).choices)
    prove sheet.mix_for(path) == sheet.mix_for(changed)
    prove every property in 0..before.properties.size {
      if agree_on_all(path, changed, before.properties[property].depends_on) {
        sheet.winner_of(before.properties[property].origin)
          == sheet.winner_of(after.properties[property].origin)
      }
    } by {
      same_winner(
        sheet.cascade,
        path,
        changed,
        property,
        sheet.winner_of(before.properties[property].origin),
        sheet.winner_of(after.properties[property].origin),
      )
    }
  }
}

// **Nor does it change which states a property depends on.**
pub proof fn unreported_states_change_no_report(
  sheet: Sheet,
  path: [Widget],
  changed: [Widget],
  property: Size,
  state: WidgetState,
) {
  require differ_only_in_states(path, changed)
  claim if sheet.resolve(path) returns before
      and sheet.resolve(changed) returns after
      and property < before.properties.size {
    if agree_on_all(path, changed, before.properties[property].depends_on) {
      before.properties[property].depends_on.has(state)
        == after.properties[property].depends_on.has(state)
    }
  }

  if sheet.resolve(path) returns before
      and sheet.resolve(changed) returns _
      and property < before.properties.size {
    unreported_states_change_nothing(sheet, path, changed)
    winner = sheet.winner_of(before.properties[property].origin)
    same_relevance(sheet.cascade, path, changed, property, winner, state)
  }
}

spec fn looks_the_same(a: ResolvedProperty, b: ResolvedProperty) -> Bool {
  a.name == b.name and a.value == b.value and a.origin == b.origin
}

spec fn agree_on_all(a: [Widget], b: [Widget], states: [WidgetState]) -> Bool {
  every state in states { agree_on(a, b, state) }
}
