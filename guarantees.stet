// What's promised about two calls of `resolve`.

part of style_resolver

// **A state that isn't reported never changes the style.** Any number of them may change at once.
pub proof fn unreported_states_change_nothing(sheet: Sheet, path: [Widget], changed: [Widget]) {
  require differ_only_in_states(path, changed) and sheet.can_resolve(path)
  claim sheet.can_resolve(changed)
  claim if sheet.resolve(path) returns before and sheet.resolve(changed) returns after {
    before.theme == after.theme
      and before.modes == after.modes
      and before.properties.size == after.properties.size
  }

  claim if sheet.resolve(path) returns before and sheet.resolve(changed) returns after {
    every property in 0..before.properties.size {
      if agree_on_all(path, changed, before.relevant_states)
          or agree_on_all(path, changed, before.properties[property].depends_on) {
        looks_the_same(before.properties[property], after.properties[property])
      }
    }
  }

  if sheet.resolve(path) returns before and sheet.resolve(changed) returns after {
    mix = sheet.mix_for(path)
    same_choices(sheet, path, changed, mix.choices, sheet.mix_for(changed).choices)
    prove mix == sheet.mix_for(changed)
    prove every property in 0..before.properties.size {
      if agree_on_all(path, changed, before.properties[property].depends_on) {
        sheet.winner_of(before.properties[property].origin)
          == sheet.winner_of(after.properties[property].origin)
      }
    } by {
      same_winner_as_seen(
        sheet.cascade,
        path,
        changed,
        sheet.as_seen(path),
        sheet.as_seen(changed),
        property,
        sheet.winner_of(before.properties[property].origin),
        sheet.winner_of(after.properties[property].origin),
      )
    }

    prove every property, resolved in before.properties {
      if agree_on_all(path, changed, resolved.depends_on) {
        looks_the_same(resolved, after.properties[property])
      }
    } by {
      same_look(sheet, mix, property, resolved, after.properties[property])
    }
  }
}

// **Nor does it change which states a property depends on.**
pub proof fn unreported_states_change_no_report(
  sheet: Sheet,
  path: [Widget],
  changed: [Widget],
  property: Size,
  state: WidgetState,
) {
  require differ_only_in_states(path, changed)
  claim if sheet.resolve(path) returns before
      and sheet.resolve(changed) returns after
      and property < before.properties.size {
    if agree_on_all(path, changed, before.properties[property].depends_on) {
      before.properties[property].depends_on.has(state)
        == after.properties[property].depends_on.has(state)
    }
  }

  if sheet.resolve(path) returns before
      and sheet.resolve(changed) returns _
      and property < before.properties.size {
    unreported_states_change_nothing(sheet, path, changed)
    winner = sheet.winner_of(before.properties[property].origin)
    same_report(sheet.cascade, sheet.as_seen(path), sheet.as_seen(changed), property, winner, state)
  }
}

// **Passing states down gives the values and origins that copying them would,** in a sheet that's
// the same but passes none down.
pub proof fn passing_down_is_like_copying(
  sheet: Sheet,
  plain: Sheet,
  path: [Widget],
  copied: [Widget],
  property: Size,
) {
  require differ_only_in_passing(sheet, plain) and plain.cascade.passed_states.is_empty()
  require is_passed_down(path, sheet.cascade.passed_states, copied)
  claim sheet.can_resolve(path) == plain.can_resolve(copied)
  claim if sheet.resolve(path) returns passing
      and plain.resolve(copied) returns copying
      and property < passing.properties.size {
    looks_the_same(passing.properties[property], copying.properties[property])
  }

  if sheet.resolve(path) returns passing
      and plain.resolve(copied) returns copying
      and property < passing.properties.size {
    own = passing.properties[property]
    other = copying.properties[property]
    mix = sheet.mix_for(path)
    same_choices(sheet, path, copied, mix.choices, plain.mix_for(copied).choices)
    prove mix == plain.mix_for(copied)
    prove identical(plain.as_seen(copied), copied)
    winner_ignores_passing(plain, sheet, copied, property, plain.winner_of(other.origin))
    same_winner(
      sheet.cascade,
      sheet.as_seen(path),
      copied,
      property,
      sheet.winner_of(own.origin),
      plain.winner_of(other.origin),
    )
    prove own.origin.rule == other.origin.rule
    if sheet.declaration_of(property, own.origin) is some(declaration) {
      start = declaration.expression
      trail_ignores_passing(plain, sheet, mix, start, other.origin.tokens, other.value)
      same_trail(
        sheet, mix, mix, start, own.origin.tokens, own.value, other.origin.tokens, other.value,
      )
    }
  }
}

spec fn differ_only_in_passing(a: Sheet, b: Sheet) -> Bool {
  identical(a.tokens, b.tokens)
    and identical(a.modes, b.modes)
    and identical(a.cascade.properties, b.cascade.properties)
    and identical(a.cascade.rules, b.cascade.rules)
}

proof fn winner_ignores_passing(
  a: Sheet,
  b: Sheet,
  seen: [Widget],
  property: Size,
  winner: Candidate?,
) {
  require differ_only_in_passing(a, b) and is_winner(a.cascade, seen, property, winner)
  claim is_winner(b.cascade, seen, property, winner)
}

proof fn trail_ignores_passing(
  a: Sheet,
  b: Sheet,
  mix: Mix,
  start: Expression,
  steps: [TokenStep],
  value: Value,
) {
  decreases steps.size
  require differ_only_in_passing(a, b) and a.is_trail(mix, start, steps, :literal(value))
  claim b.is_trail(mix, start, steps, :literal(value))

  if steps.size > 0 and start is :token(token) and a.meaning(mix, token) is some(next) {
    trail_ignores_passing(a, b, mix, next, steps[1..], value)
  }
}

// **Modes never change which rule wins, or which states are relevant.**
pub proof fn modes_change_no_rule(
  sheet: Sheet,
  path: [Widget],
  changed: [Widget],
  state: WidgetState,
) {
  require differ_only_in_modes(path, changed)
  claim if sheet.resolve(path) returns before and sheet.resolve(changed) returns after {
    before.relevant_states.has(state) == after.relevant_states.has(state)
      and every number, property in before.properties {
        property.origin.rule == after.properties[number].origin.rule
          and property.depends_on.has(state) == after.properties[number].depends_on.has(state)
      }
  }

  if sheet.resolve(path) returns before and sheet.resolve(changed) returns after {
    prove every number, property in before.properties {
      property.origin.rule == after.properties[number].origin.rule
        and property.depends_on.has(state) == after.properties[number].depends_on.has(state)
    } by {
      winner = sheet.winner_of(property.origin)
      same_winner_as_seen(
        sheet.cascade,
        path,
        changed,
        sheet.as_seen(path),
        sheet.as_seen(changed),
        number,
        winner,
        sheet.winner_of(after.properties[number].origin),
      )
      same_report(sheet.cascade, sheet.as_seen(path), sheet.as_seen(changed), number, winner, state)
    }
  }
}

// **Changing one axis's mode leaves a property alone,** unless its chain has a token that the old
// or the new mode sets.
pub proof fn a_mode_changes_only_its_tokens(
  sheet: Sheet,
  path: [Widget],
  changed: [Widget],
  axis: Text,
  property: Size,
) {
  require differ_only_in_modes(path, changed) and agree_on_other_axes(path, changed, axis)
  claim if sheet.resolve(path) returns before
      and sheet.resolve(changed) returns after
      and property < before.properties.size {
    if sheet.are_untouched(before.properties[property].origin.tokens, path, changed, axis) {
      looks_the_same(before.properties[property], after.properties[property])
    }
  }

  prove nearest_theme(path) == nearest_theme(changed)

  if sheet.resolve(path) returns before
      and sheet.resolve(changed) returns after
      and property < before.properties.size {
    former = before.properties[property]
    latter = after.properties[property]
    same_winner_as_seen(
      sheet.cascade,
      path,
      changed,
      sheet.as_seen(path),
      sheet.as_seen(changed),
      property,
      sheet.winner_of(former.origin),
      sheet.winner_of(latter.origin),
    )
    prove former.origin.rule == latter.origin.rule
    if sheet.are_untouched(former.origin.tokens, path, changed, axis)
        and sheet.declaration_of(property, former.origin) is some(declaration) {
      mix = sheet.mix_for(path)
      other_mix = sheet.mix_for(changed)
      prove every step in former.origin.tokens {
        every token, name in sheet.tokens.names {
          if name == step.name { sheet.setter(mix, token) == sheet.setter(other_mix, token) }
        }
      } by {
        same_setter(sheet, path, changed, axis, mix, other_mix, token)
      }

      same_trail(
        sheet, mix, other_mix, declaration.expression, former.origin.tokens, former.value,
        latter.origin.tokens, latter.value,
      )
    }
  }
}

spec fn agree_on_other_axes(a: [Widget], b: [Widget], axis: Str) -> Bool {
  a.size == b.size and every depth in 0..a.size {
    every other: Text {
      other == axis or mode_on(a[depth].modes, other) == mode_on(b[depth].modes, other)
    }
  }
}

// Says that neither path's mode on an axis sets any of the steps' tokens.
spec fn Sheet.are_untouched(self, steps: [TokenStep], a: [Widget], b: [Widget], axis: Str) -> Bool {
  every step in steps {
    every token, name in @tokens.names {
      if name == step.name {
        not @axis_sets(a, axis, token) and not @axis_sets(b, axis, token)
      }
    }
  }
}

spec fn Sheet.axis_sets(self, path: [Widget], axis: Str, token: Size) -> Bool {
  any mode in @modes.all {
    mode.name.axis == axis and is_in_effect(path, mode.name) and mode.declarations.has(token)
  }
}

proof fn same_setter(
  sheet: Sheet,
  a: [Widget],
  b: [Widget],
  axis: Str,
  a_mix: Mix,
  b_mix: Mix,
  token: Size,
) {
  require agree_on_other_axes(a, b, axis)
    and sheet.is_mix_of(a, a_mix)
    and sheet.is_mix_of(b, b_mix)
  require not sheet.axis_sets(a, axis, token) and not sheet.axis_sets(b, axis, token)
  claim sheet.setter(a_mix, token) == sheet.setter(b_mix, token)

  // Each setter goes by its own path, and the paths agree about every mode that sets this token.
  setter_is_last_in_effect(sheet, a, a_mix, token)
  setter_is_last_in_effect(sheet, b, b_mix, token)
  prove every mode in sheet.modes.all {
    mode.name.axis == axis or is_in_effect(a, mode.name) == is_in_effect(b, mode.name)
  }
}

proof fn same_trail(
  sheet: Sheet,
  a: Mix,
  b: Mix,
  start: Expression,
  a_steps: [TokenStep],
  a_value: Value,
  b_steps: [TokenStep],
  b_value: Value,
) {
  decreases a_steps.size
  require a.theme == b.theme
  require sheet.is_trail(a, start, a_steps, :literal(a_value))
  require sheet.is_trail(b, start, b_steps, :literal(b_value))
  require every step in a_steps {
    every token, name in sheet.tokens.names {
      if name == step.name { sheet.setter(a, token) == sheet.setter(b, token) }
    }
  }

  claim a_steps == b_steps and a_value == b_value

  if start is :token(token) and sheet.meaning(a, token) is some(next) {
    same_trail(sheet, a, b, next, a_steps[1..], a_value, b_steps[1..], b_value)
  }
}

// A mix and a winner leave a property only one value and origin.
proof fn same_look(
  sheet: Sheet,
  mix: Mix,
  property: Int,
  a: ResolvedProperty,
  b: ResolvedProperty,
) {
  require sheet.is_traced(mix, property, a) and sheet.is_traced(mix, property, b)
  require sheet.winner_of(a.origin) == sheet.winner_of(b.origin)
  claim looks_the_same(a, b)

  if sheet.declaration_of(property, a.origin) is some(declaration) {
    start = declaration.expression
    same_trail(sheet, mix, mix, start, a.origin.tokens, a.value, b.origin.tokens, b.value)
  }
}

spec fn looks_the_same(a: ResolvedProperty, b: ResolvedProperty) -> Bool {
  a.name == b.name and a.value == b.value and a.origin == b.origin
}

spec fn agree_on_all(a: [Widget], b: [Widget], states: [WidgetState]) -> Bool {
  every state in states { agree_on(a, b, state) }
}
