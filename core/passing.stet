// A state that passes down counts as on for a widget if it or any of its ancestors has it.

import ./stability { differ_only_in_states }
import ./widget { Widget, WidgetState }

// Says that `seen` is the path with just those states that count as on.
pub spec fn is_passed_down(path: [Widget], passed: Set<Text>, seen: [Widget]) -> Bool {
  differ_only_in_states(path, seen) and every depth in 0..path.size {
    every state: Text {
      seen[depth].states.has(state)
        == (path[depth].states.has(state)
          or (passed.has(state) and any above in 0..depth { path[above].states.has(state) }))
    }
  }
}

// A path as selectors see it, which is either the caller's own or a copy with more states.
pub type SeenPath = borrowed([Widget]) | copied(List<Widget>)

pub fn SeenPath.new(path: [Widget], passed: Set<Text>) -> SeenPath {
  from path

  // With nothing to pass down, `pass_down` would copy all of each widget's text and change nothing.
  if passed.is_empty() { :borrowed(path) } else { :copied(pass_down(path, passed)) }
}

pub fn SeenPath.widgets(self) -> [Widget] {
  match self {
    :borrowed(widgets) => widgets
    :copied(widgets) => widgets
  }
}

// Returns the path with each of the passed states copied to every widget inside one that has it.
pub fn pass_down(path: [Widget], passed: Set<Text>) -> List<Widget> {
  claim is_passed_down(path, passed, result)
  claim never panics
  claim terminates

  var seen = List<Widget>(), from_above = Set<Text>()
  for depth, widget in path {
    invariant is_passed_down(path[..depth], passed, seen)
    invariant every state: Text {
      from_above.has(state)
        == (passed.has(state) and any above in 0..depth { path[above].states.has(state) })
    }

    seen.push(Widget { ..widget, states: widget.states + from_above.keys() })
    from_above.extend(widget.states.filter(state => passed.has(state)))
  }

  seen
}

// For each of these states that passes down, adds the same state of each of its widget's ancestors.
pub fn add_sources(edit states: Set<WidgetState>, passed: Set<Text>) {
  claim every each: WidgetState {
    states.has(each)
      == ((old states).has(each)
        or (passed.has(each.state) and any tested in old states {
          tested.state == each.state and each.depth < tested.depth
        }))
  }

  // Going up from just the deepest widget keeps a long path from taking quadratic time.
  var deepest = Map<Str, Size>()
  for each in states {
    invariant every state, depth in deepest {
      passed.has(state) and states.has(WidgetState { depth, state })
    }

    invariant every done in states {
      if passed.has(done.state) and not _rest.has(done) {
        deepest.get(done.state) is some(depth) and done.depth <= depth
      }
    }

    if passed.has(each.state) {
      deepest[each.state] = max(each.depth, deepest.get(each.state) else 0)
    }
  }

  for state, below in deepest {
    invariant every each: WidgetState {
      states.has(each)
        == ((old states).has(each)
          or (not _rest.has(each.state)
            and deepest.get(each.state) is some(depth)
            and each.depth < depth))
    }

    spec before = states
    for depth in 0..below {
      invariant every each: WidgetState {
        states.has(each) == (before.has(each) or (each.state == state and each.depth < depth))
      }

      states.add(WidgetState { depth, state })
    }
  }
}
