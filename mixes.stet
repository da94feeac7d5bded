// Finds the modes that are in effect for a widget.

part of style_resolver

// A mode's number, and the depth of the widget that names it. These sort in the sheet's order.
data Choice { number: Size, depth: Size }

Choice is Ordered

fn Sheet.choices_for(self, path: [Widget]) -> List<Choice> fails ResolveError {
  var choices = List<Choice>()
  for _, nearest in nearest_modes(path) {
    number = @modes.numbers.get(nearest.mode) else fail :unknown_mode(nearest.mode)
    choices.push(Choice { number, depth: nearest.depth })
  }

  choices.sorted()
}

// Returns the mode for each axis that the path names.
fn nearest_modes(path: [Widget]) -> Map<Text, ModeInEffect> {
  var nearest = Map<Text, ModeInEffect>()
  for depth, widget in path {
    for mode in widget.modes { nearest[mode.axis] = ModeInEffect { mode, depth } }
  }

  nearest
}

fn Sheet.modes_in_effect(self, choices: [Choice]) -> List<ModeInEffect> {
  choices.map(choice => ModeInEffect { mode: @modes.all[choice.number].name, depth: choice.depth })
}

spec fn Sheet.has_modes_of(self, path: [Widget]) -> Bool {
  every mode: ModeName {
    if is_in_effect(path, mode) { @modes.numbers.has(mode) }
  }
}

// Says that the list has just the modes that are in effect, once each and in the sheet's order.
spec fn Sheet.are_modes_of(self, path: [Widget], listed: [ModeInEffect]) -> Bool {
  every each: ModeInEffect { listed.has(each) == is_mode_of(path, each.mode, each.depth) }
    and every later in 0..listed.size {
      every earlier in 0..later {
        @modes.numbers.get(listed[earlier].mode) is some(a)
          and @modes.numbers.get(listed[later].mode) is some(b)
          and a < b
      }
    }
}
