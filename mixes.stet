// Finds the theme and the modes that are in effect for a widget.

part of style_resolver

// A mode's number, and the depth of the widget that names it. These sort in the sheet's order.
data Choice { number: Size, depth: Size }

Choice is Ordered

// A theme's number, and the modes that go with it, in the sheet's order.
data Mix { theme: Size, choices: List<Choice> }

fn Sheet.mix_for(self, path: [Widget]) -> Mix fails ResolveError {
  theme = @theme_for(path)
  Mix { theme, choices: @choices_for(path) }
}

spec fn Sheet.has_mix(self, mix: Mix) -> Bool {
  mix.theme < @tokens.themes.size
    and every choice in mix.choices { choice.number < @modes.all.size }
}

spec fn Sheet.is_mix_of(self, path: [Widget], mix: Mix) -> Bool {
  @has_mix(mix) and @are_choices_of(path, mix.choices)
}

spec fn Sheet.are_choices_of(self, path: [Widget], choices: [Choice]) -> Bool {
  choices.strictly_sorted((a, b) => a.number < b.number) and every choice: Choice {
    choices.has(choice)
      == (@modes.all.get(choice.number) is some(mode) and is_mode_of(path, mode.name, choice.depth))
  }
}

fn Sheet.choices_for(self, path: [Widget]) -> List<Choice> fails ResolveError {
  var choices = List<Choice>()
  for _, nearest in nearest_modes(path) {
    number = @modes.numbers.get(nearest.mode) else fail :unknown_mode(nearest.mode)
    choices.push(Choice { number, depth: nearest.depth })
  }

  choices.sorted()
}

// Returns the mode for each axis that the path names.
fn nearest_modes(path: [Widget]) -> Map<Text, ModeInEffect> {
  var nearest = Map<Text, ModeInEffect>()
  for depth, widget in path {
    for mode in widget.modes { nearest[mode.axis] = ModeInEffect { mode, depth } }
  }

  nearest
}

fn Sheet.modes_in_effect(self, choices: [Choice]) -> List<ModeInEffect> {
  choices.map(choice => ModeInEffect { mode: @modes.all[choice.number].name, depth: choice.depth })
}

spec fn Sheet.has_modes_of(self, path: [Widget]) -> Bool {
  every mode: ModeName {
    if is_in_effect(path, mode) { @modes.numbers.has(mode) }
  }
}

// Says that the list has just the modes that are in effect, once each and in the sheet's order.
spec fn Sheet.are_modes_of(self, path: [Widget], listed: [ModeInEffect]) -> Bool {
  every each: ModeInEffect { listed.has(each) == is_mode_of(path, each.mode, each.depth) }
    and every later in 0..listed.size {
      every earlier in 0..later {
        @modes.numbers.get(listed[earlier].mode) is some(a)
          and @modes.numbers.get(listed[later].mode) is some(b)
          and a < b
      }
    }
}
