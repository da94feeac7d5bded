// Why changing states that aren't relevant can't change a winner. Only proofs use this.

import ./cascade { Candidate, Cascade }
import ./matching { can_place, is_match, is_tested, is_used, joins }
import ./passing { is_passed_down }
import ./precedence { is_contender_state, is_reported, is_winner }
import ./selector { Part, Selector }
import ./widget { Widget, WidgetState }

pub spec fn have_same_names(a: [Widget], b: [Widget]) -> Bool {
  a.size == b.size and every depth in 0..a.size {
    a[depth].type_name == b[depth].type_name
      and a[depth].id == b[depth].id
      and a[depth].classes == b[depth].classes
  }
}

pub spec fn differ_only_in_states(a: [Widget], b: [Widget]) -> Bool {
  have_same_names(a, b) and every depth in 0..a.size {
    a[depth].theme == b[depth].theme and a[depth].modes == b[depth].modes
  }
}

pub spec fn differ_only_in_modes(a: [Widget], b: [Widget]) -> Bool {
  have_same_names(a, b) and every depth in 0..a.size {
    a[depth].theme == b[depth].theme and a[depth].states == b[depth].states
  }
}

pub spec fn agree_on(a: [Widget], b: [Widget], state: WidgetState) -> Bool {
  state.depth >= min(a.size, b.size)
    or a[state.depth].states.has(state.state) == b[state.depth].states.has(state.state)
}

pub proof fn same_winner_as_seen(
  cascade: Cascade,
  a: [Widget],
  b: [Widget],
  a_seen: [Widget],
  b_seen: [Widget],
  property: Int,
  winner: Candidate?,
  other_winner: Candidate?,
) {
  require have_same_names(a, b)
  require is_passed_down(a, cascade.passed_states, a_seen)
  require is_passed_down(b, cascade.passed_states, b_seen)
  require is_winner(cascade, a_seen, property, winner)
  require is_winner(cascade, b_seen, property, other_winner)
  require every state: WidgetState {
    if is_reported(cascade, a_seen, property, winner, state) { agree_on(a, b, state) }
  }

  claim winner == other_winner

  // Each state that can switch on one that a contender tests is reported, so the paths agree.
  prove every state: WidgetState {
    if is_contender_state(cascade, a_seen, property, winner, state) {
      agree_on(a_seen, b_seen, state)
    }
  } by {
    if state.depth < a.size and cascade.passed_states.has(state.state) {
      prove every depth in 0..state.depth {
        a[depth].states.has(state.state) == b[depth].states.has(state.state)
      } by {
        prove is_reported(cascade, a_seen, property, winner, WidgetState { ..state, depth })
      }
    }
  }

  same_winner(cascade, a_seen, b_seen, property, winner, other_winner)
}

pub proof fn same_winner(
  cascade: Cascade,
  a: [Widget],
  b: [Widget],
  property: Int,
  winner: Candidate?,
  other_winner: Candidate?,
) {
  require have_same_names(a, b)
  require is_winner(cascade, a, property, winner) and is_winner(cascade, b, property, other_winner)
  require every state: WidgetState {
    if is_contender_state(cascade, a, property, winner, state) { agree_on(a, b, state) }
  }

  claim winner == other_winner

  // The winner still matches, and anything that outranks it still doesn't.
  if winner is some(best) {
    same_match(cascade.rules.all[best.rule].selector, a, b, best.depth)
  }

  if other_winner is some(rival) {
    same_match(cascade.rules.all[rival.rule].selector, a, b, rival.depth)
  }
}

proof fn same_match(selector: Selector, a: [Widget], b: [Widget], depth: Int) {
  require have_same_names(a, b)
  require every state: WidgetState {
    if is_tested(selector, a, depth, state) { agree_on(a, b, state) }
  }

  claim is_match(selector, a, depth) == is_match(selector, b, depth)

  last = selector.parts.size - 1
  if can_place(selector.parts, last, a, depth, false) {
    same_placing(selector, a, b, depth, last, depth)
  } else {
    match_needs_fit(selector.parts, a, b, last, depth)
  }
}

// Where a part is used, its states are tested, so the paths agree there. Each place for the part
// before it either is used too or doesn't fit.
proof fn same_placing(
  selector: Selector,
  a: [Widget],
  b: [Widget],
  depth: Int,
  index: Int,
  at: Int,
) {
  decreases index
  require have_same_names(a, b) and is_used(selector.parts, index, a, at, depth) and at <= depth
  require every state: WidgetState {
    if is_tested(selector, a, depth, state) { agree_on(a, b, state) }
  }

  claim can_place(selector.parts, index, a, at, true)
    == can_place(selector.parts, index, b, at, true)

  parts = selector.parts
  prove every test in parts[index].states {
    a[at].states.has(test.state) == b[at].states.has(test.state)
  } by {
    prove is_tested(selector, a, depth, WidgetState { depth: at, state: test.state })
  }

  if index > 0 {
    prove every above in 0..at {
      if joins(parts[index].combinator, above, at) {
        can_place(parts, index - 1, a, above, true) == can_place(parts, index - 1, b, above, true)
      }
    } by {
      if can_place(parts, index - 1, a, above, false) {
        same_placing(selector, a, b, depth, index - 1, above)
      } else {
        match_needs_fit(parts, a, b, index - 1, above)
      }
    }
  }
}

proof fn match_needs_fit(parts: [Part], a: [Widget], b: [Widget], index: Int, at: Int) {
  decreases index
  require have_same_names(a, b)
  claim if can_place(parts, index, a, at, true) or can_place(parts, index, b, at, true) {
    can_place(parts, index, a, at, false)
  }

  if index > 0 {
    prove every above in 0..at {
      if can_place(parts, index - 1, a, above, true)
          or can_place(parts, index - 1, b, above, true) {
        can_place(parts, index - 1, a, above, false)
      }
    } by {
      match_needs_fit(parts, a, b, index - 1, above)
    }
  }
}

// Which states are on makes no difference to which are reported, so long as the winner is the same.
pub proof fn same_report(
  cascade: Cascade,
  a: [Widget],
  b: [Widget],
  property: Int,
  winner: Candidate?,
  state: WidgetState,
) {
  require have_same_names(a, b)
  claim is_reported(cascade, a, property, winner, state)
    == is_reported(cascade, b, property, winner, state)

  prove every each: WidgetState {
    is_contender_state(cascade, a, property, winner, each)
      == is_contender_state(cascade, b, property, winner, each)
  } by {
    same_contender_states(cascade, a, b, property, winner, each)
  }
}

pub proof fn same_contender_states(
  cascade: Cascade,
  a: [Widget],
  b: [Widget],
  property: Int,
  winner: Candidate?,
  state: WidgetState,
) {
  require have_same_names(a, b)
  claim is_contender_state(cascade, a, property, winner, state)
    == is_contender_state(cascade, b, property, winner, state)

  prove every depth in 0..a.size {
    every rule in cascade.rules.all {
      is_tested(rule.selector, a, depth, state) == is_tested(rule.selector, b, depth, state)
    }
  } by {
    parts = rule.selector.parts
    prove every index in 0..parts.size {
      is_used(parts, index, a, state.depth, depth) == is_used(parts, index, b, state.depth, depth)
    } by {
      same_use(parts, a, b, index, state.depth, depth)
    }
  }
}

proof fn same_use(parts: [Part], a: [Widget], b: [Widget], index: Int, at: Int, depth: Int) {
  decreases parts.size - index
  require have_same_names(a, b)
  claim is_used(parts, index, a, at, depth) == is_used(parts, index, b, at, depth)

  if 0 <= index < parts.size - 1 {
    prove every below in 0..=depth {
      is_used(parts, index + 1, a, below, depth) == is_used(parts, index + 1, b, below, depth)
    } by {
      same_use(parts, a, b, index + 1, below, depth)
    }
  }
}
