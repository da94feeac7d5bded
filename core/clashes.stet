// Why a clash of states is just what keeps a selector from ever matching. Only proofs use this.

import ./matching { can_place, is_match, joins }
import ./passing { is_passed_down }
import ./selector { Part, Selector }
import ./stability { differ_only_in_states }
import ./widget { Widget }

pub spec fn needs(part: Part, state: Str, is_on: Bool) -> Bool {
  any test in part.states { test.state == state and test.is_on == is_on }
}

// Says that a part needs a state off, and either needs it on too or has it passed down.
pub spec fn clashes_at(parts: [Part], passed: Set<Text>, index: Int, state: Str) -> Bool {
  0 <= index < parts.size
    and needs(parts[index], state, false)
    and (needs(parts[index], state, true)
      or (passed.has(state) and any earlier in 0..index { needs(parts[earlier], state, true) }))
}

// Says that nothing clashes in the first `count` parts.
pub spec fn has_no_clash(parts: [Part], passed: Set<Text>, count: Int) -> Bool {
  every index in 0..min(count, parts.size) {
    every test in parts[index].states { not clashes_at(parts, passed, index, test.state) }
  }
}

// **A selector that's said never to match doesn't,** on any path and in any states.
pub proof fn a_clash_never_matches(
  selector: Selector,
  passed: Set<Text>,
  path: [Widget],
  seen: [Widget],
  depth: Int,
) {
  require is_passed_down(path, passed, seen)
  claim if selector.clashing_state(passed) is not none { not is_match(selector, seen, depth) }

  if is_match(selector, seen, depth) {
    placed_parts_agree(selector.parts, passed, path, seen, selector.parts.size - 1, depth)
  }
}

// Where a part is placed, its widget has each passed state that the parts so far need on.
proof fn placed_parts_agree(
  parts: [Part],
  passed: Set<Text>,
  path: [Widget],
  seen: [Widget],
  index: Int,
  at: Int,
) {
  decreases index
  require is_passed_down(path, passed, seen) and can_place(parts, index, seen, at, true)
  claim has_no_clash(parts, passed, index + 1)
  claim every earlier in 0..=index {
    every test in parts[earlier].states {
      if test.is_on and passed.has(test.state) { seen[at].states.has(test.state) }
    }
  }

  if index > 0 {
    prove every above in 0..at {
      if can_place(parts, index - 1, seen, above, true) {
        has_no_clash(parts, passed, index) and every earlier in 0..index {
          every test in parts[earlier].states {
            if test.is_on and passed.has(test.state) { seen[at].states.has(test.state) }
          }
        }
      }
    } by {
      if can_place(parts, index - 1, seen, above, true) {
        placed_parts_agree(parts, passed, path, seen, index - 1, above)
      }
    }
  }
}

// **Any other selector matches in some states,** wherever its types, ids and classes fit.
pub proof fn without_a_clash_some_states_match(
  selector: Selector,
  passed: Set<Text>,
  path: [Widget],
  seen: [Widget],
  depth: Int,
) {
  spec last = selector.parts.size - 1

  require can_place(selector.parts, last, path, depth, false)
  require is_passed_down(with_needed_states(selector.parts, path, depth), passed, seen)

  claim if selector.clashing_state(passed) is none { is_match(selector, seen, depth) }

  if has_no_clash(selector.parts, passed, selector.parts.size) {
    changed = with_needed_states(selector.parts, path, depth)
    needed_states_match(selector.parts, passed, path, changed, seen, last, depth)
  }
}

// Fits the parts to a path, and gives each widget just the states that its part needs on.
spec fn with_needed_states(parts: [Part], path: [Widget], depth: Int) -> [Widget] {
  claim differ_only_in_states(path, result)
  claim every at in 0..path.size {
    result[at].states == states_needed(parts, path, parts.size - 1, depth, at)
  }

  range_list(0, path.size).map(at => {
    Widget { ..path[at], states: states_needed(parts, path, parts.size - 1, depth, at) }
  })
}

// Returns the states for the widget at `depth`, if the part at `index` is placed at `at`.
spec fn states_needed(parts: [Part], path: [Widget], index: Int, at: Int, depth: Int) -> [Text] {
  decreases index

  // These go in a Widget, and a real List holds at most 2^48 items, where a spec's has no limit.
  claim result.size <= 1 << 48

  claim every state in result {
    any earlier in 0..parts.size {
      (if depth == at { earlier == index } else { earlier < index })
        and needs(parts[earlier], state, true)
    }
  }

  part = parts.get(index) else return []
  if depth == at {
    return part.states.filter(test => test.is_on).map(test => test.state)
  }

  above = place_above(parts, path, index, at) else return []
  if depth > above { [] } else { states_needed(parts, path, index - 1, above, depth) }
}

// Returns a place where the part before fits.
spec fn place_above(parts: [Part], path: [Widget], index: Int, at: Int) -> Int? {
  combinator = (try parts.get(index)).combinator
  range_list(0, at).find_where(above => {
    joins(combinator, above, at) and can_place(parts, index - 1, path, above, false)
  })
}

proof fn needed_states_match(
  parts: [Part],
  passed: Set<Text>,
  path: [Widget],
  changed: [Widget],
  seen: [Widget],
  index: Int,
  at: Int,
) {
  decreases index
  require has_no_clash(parts, passed, parts.size) and can_place(parts, index, path, at, false)
  require differ_only_in_states(path, changed) and is_passed_down(changed, passed, seen)
  require every depth in 0..=at {
    changed[depth].states == states_needed(parts, path, index, at, depth)
  }

  claim can_place(parts, index, seen, at, true)

  prove every test in parts[index].states {
    if test.is_on { changed[at].states.has(test.state) }
  }

  if place_above(parts, path, index, at) is some(above) {
    needed_states_match(parts, passed, path, changed, seen, index - 1, above)
  }
}
