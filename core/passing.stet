// A state that passes down counts as on for a widget if it or any of its ancestors has it.

import ./widget { Widget, WidgetState }

// Returns the path as selectors see it, with each of the passed states copied to every widget
// inside one that has it.
pub fn pass_down(path: [Widget], passed: Set<Text>) -> List<Widget> {
  var seen = List<Widget>(), from_above = Set<Text>()
  for widget in path {
    seen.push(Widget { ..widget, states: widget.states + from_above.keys() })
    from_above.extend(widget.states.filter(state => passed.has(state)))
  }

  seen
}

// For each of these states that passes down, adds the same state of each of its widget's ancestors.
pub fn add_sources(edit states: Set<WidgetState>, passed: Set<Text>) {
  // Going up from just the deepest widget keeps a long path from taking quadratic time.
  var deepest = Map<Str, Size>()
  for each in states {
    if passed.has(each.state) {
      deepest[each.state] = max(each.depth, deepest.get(each.state) else 0)
    }
  }

  for state, below in deepest {
    for depth in 0..below { states.add(WidgetState { depth, state }) }
  }
}
