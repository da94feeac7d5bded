// What it means for a selector to match, in the plainest terms. Only claims use this.

import ./selector { Combinator, Part, Selector }
import ./widget { Widget, WidgetState }

pub spec fn has_names(part: Part, widget: Widget) -> Bool {
  (part.type_name is none or part.type_name == widget.type_name)
    and (part.id is none or part.id == widget.id)
    and every class in part.classes { widget.classes.has(class) }
}

pub spec fn has_states(part: Part, widget: Widget) -> Bool {
  every test in part.states { widget.states.has(test.state) == test.is_on }
}

pub spec fn joins(combinator: Combinator, above: Int, below: Int) -> Bool {
  if combinator == :child { above == below - 1 } else { above < below }
}

// Says that a part can be placed at a depth, with the parts before it on that widget's ancestors.
pub spec fn can_place(
  parts: [Part],
  index: Int,
  path: [Widget],
  depth: Int,
  tests_states: Bool,
) -> Bool {
  decreases index

  if not (0 <= index < parts.size and 0 <= depth < path.size) { return false }
  has_names(parts[index], path[depth])
    and (not tests_states or has_states(parts[index], path[depth]))
    and (index == 0 or any above in 0..depth {
      joins(parts[index].combinator, above, depth)
        and can_place(parts, index - 1, path, above, tests_states)
    })
}

pub spec fn is_match(selector: Selector, path: [Widget], depth: Int) -> Bool {
  can_place(selector.parts, selector.parts.size - 1, path, depth, true)
}

// Says that a part is placed at `at` in some way of fitting the whole selector to the widget at
// `depth`.
pub spec fn is_used(parts: [Part], index: Int, path: [Widget], at: Int, depth: Int) -> Bool {
  decreases parts.size - index
  claim if result { can_place(parts, parts.size - 1, path, depth, false) }

  if not 0 <= index < parts.size { return false }
  if not can_place(parts, index, path, at, false) { return false }
  if index == parts.size - 1 { return at == depth }
  any below in 0..=depth {
    joins(parts[index + 1].combinator, at, below) and is_used(parts, index + 1, path, below, depth)
  }
}

// Says that fitting the selector to the widget at `depth` can put a test of this state in play.
pub spec fn is_tested(selector: Selector, path: [Widget], depth: Int, state: WidgetState) -> Bool {
  any index in 0..selector.parts.size {
    is_used(selector.parts, index, path, state.depth, depth)
      and any test in selector.parts[index].states { test.state == state.state }
  }
}
