// Finds the theme and the modes that are in effect for a widget.

part of style_resolver

// A mode's number, and the depth of the widget that names it. These sort in the sheet's order.
data Choice { number: Size, depth: Size }

Choice is Ordered

// A theme's number, and the modes that go with it, in the sheet's order.
data Mix { theme: Size, choices: List<Choice> }

fn Sheet.mix_for(self, path: [Widget]) -> Mix fails ResolveError {
  claim succeeds
    == (@has_modes_of(path) and any name in @tokens.theme_names { is_theme_of(path, name) })
  claim if succeeds {
    result.theme == @theme_for(path) and @is_mix_of(path, result)
  }

  theme = @theme_for(path)
  Mix { theme, choices: @choices_for(path) }
}

spec fn Sheet.has_mix(self, mix: Mix) -> Bool {
  mix.theme < @tokens.themes.size
    and every choice in mix.choices { choice.number < @modes.all.size }
}

spec fn Sheet.is_mix_of(self, path: [Widget], mix: Mix) -> Bool {
  @has_mix(mix) and @are_choices_of(path, mix.choices)
}

spec fn Sheet.are_choices_of(self, path: [Widget], choices: [Choice]) -> Bool {
  choices.strictly_sorted((a, b) => a.number < b.number)
    and every choice: Choice { choices.has(choice) == @is_chosen(path, choice) }
}

spec fn Sheet.is_chosen(self, path: [Widget], choice: Choice) -> Bool {
  @modes.all.get(choice.number) is some(mode) and is_mode_of(path, mode.name, choice.depth)
}

fn Sheet.choices_for(self, path: [Widget]) -> List<Choice> fails ResolveError {
  claim succeeds == @has_modes_of(path)
  claim if succeeds { @are_choices_of(path, result) }

  nearest = nearest_modes(path).values()
  var choices = List<Choice>()
  for done, each in nearest {
    invariant choices.size == done and every at, choice in choices {
      @modes.numbers.get(nearest[at].mode) == choice.number and nearest[at].depth == choice.depth
    }

    number = @modes.numbers.get(each.mode) else fail :unknown_mode(each.mode)
    choices.push(Choice { number, depth: each.depth })
  }

  prove nearest.all_distinct(each => each.mode.axis)
  prove choices.all_distinct(choice => choice.number)
  prove every choice: Choice { choices.has(choice) == @is_chosen(path, choice) }
  spec unsorted = choices
  choices.sort()
  prove choices.all_distinct(choice => choice.number)
  prove every choice: Choice { choices.has(choice) == unsorted.has(choice) }
  choices
}

// Returns the mode for each axis that the path names.
fn nearest_modes(path: [Widget]) -> Map<Text, ModeInEffect> {
  claim every axis, each in result {
    each.mode.axis == axis and is_mode_of(path, each.mode, each.depth)
  }

  claim every depth in 0..path.size {
    every mode: ModeName {
      if is_mode_of(path, mode, depth) { result.get(mode.axis) == ModeInEffect { mode, depth } }
    }
  }

  var nearest = Map<Text, ModeInEffect>()
  for depth, widget in path {
    invariant every axis, each in nearest {
      each.mode.axis == axis and is_mode_of(path[..depth], each.mode, each.depth)
    }

    invariant every axis: Text {
      nearest.has(axis) or every above in 0..depth { mode_on(path[above].modes, axis) is none }
    }

    spec before = nearest
    for done, mode in widget.modes {
      invariant every axis: Text {
        nearest.get(axis)
          == if mode_on(widget.modes[..done], axis) is some(own) {
            ModeInEffect { mode: own, depth }
          } else {
            before.get(axis)
          }
      }

      nearest[mode.axis] = ModeInEffect { mode, depth }
    }
  }

  nearest
}

fn Sheet.modes_in_effect(self, choices: [Choice]) -> List<ModeInEffect> {
  proved require every choice in choices { choice.number < @modes.all.size }
  claim result.size == choices.size and every at, choice in choices {
    result[at].mode == @modes.all[choice.number].name and result[at].depth == choice.depth
  }

  choices.map(choice => ModeInEffect { mode: @modes.all[choice.number].name, depth: choice.depth })
}

spec fn Sheet.has_modes_of(self, path: [Widget]) -> Bool {
  every mode: ModeName {
    if is_in_effect(path, mode) { @modes.numbers.has(mode) }
  }
}

// Says that the list has just the modes that are in effect, once each and in the sheet's order.
spec fn Sheet.are_modes_of(self, path: [Widget], listed: [ModeInEffect]) -> Bool {
  every each: ModeInEffect { listed.has(each) == is_mode_of(path, each.mode, each.depth) }
    and every later in 0..listed.size {
      every earlier in 0..later {
        @modes.numbers.get(listed[earlier].mode) is some(a)
          and @modes.numbers.get(listed[later].mode) is some(b)
          and a < b
      }
    }
}

proof fn choices_are_listed(sheet: Sheet, path: [Widget], mix: Mix) {
  require sheet.is_mix_of(path, mix) and sheet.has_modes_of(path)
  claim sheet.are_modes_of(path, sheet.modes_in_effect(mix.choices))

  listed = sheet.modes_in_effect(mix.choices)
  prove every each: ModeInEffect {
    if is_mode_of(path, each.mode, each.depth) { listed.has(each) }
  } by {
    if sheet.modes.numbers.get(each.mode) is some(number) {
      prove mix.choices.has(Choice { number, depth: each.depth })
    }
  }
}

// Going by a mix is the same as going by the path that it's for.
proof fn setter_is_last_in_effect(sheet: Sheet, path: [Widget], mix: Mix, token: Size) {
  require sheet.is_mix_of(path, mix)
  claim sheet.setter(mix, token) == sheet.modes.all.find_last_where(mode => {
    is_in_effect(path, mode.name) and mode.declarations.has(token)
  })

  prove every number, mode in sheet.modes.all {
    every depth in 0..path.size {
      if is_mode_of(path, mode.name, depth) { mix.choices.has(Choice { number, depth }) }
    }
  }

  prove every choice in mix.choices { is_in_effect(path, sheet.modes.all[choice.number].name) }
}

// A path has only one mix.
proof fn same_choices(sheet: Sheet, path: [Widget], other: [Widget], a: [Choice], b: [Choice]) {
  require path.size == other.size
    and every depth in 0..path.size { path[depth].modes == other[depth].modes }
  require sheet.are_choices_of(path, a) and sheet.are_choices_of(other, b)
  claim a == b

  same_members_sorted(a, b, (x, y) => x.number < y.number)
}
