// Which rule has to win, in the plainest terms. Only claims use this.

import ./cascade { Candidate, Cascade }
import ./matching { is_match, is_tested }
import ./selector { Selector, Specificity }
import ./widget { Widget, WidgetState }

// Says that a rule would give the path's last widget a property, if it matched at this depth.
pub spec fn offers(cascade: Cascade, seen: [Widget], property: Int, depth: Int, rule: Int) -> Bool {
  0 <= property < cascade.properties.size
    and 0 <= depth < seen.size
    and 0 <= rule < cascade.rules.all.size
    and cascade.rules.all[rule].declarations.has(property)
    and (depth == seen.size - 1 or cascade.properties[property].is_inherited)
}

pub spec fn applies(
  cascade: Cascade,
  seen: [Widget],
  property: Int,
  depth: Int,
  rule: Int,
) -> Bool {
  offers(cascade, seen, property, depth, rule)
    and is_match(cascade.rules.all[rule].selector, seen, depth)
}

pub spec fn id_count(selector: Selector) -> Int {
  selector.parts.sum(part => if part.id is none { 0 } else { 1 })
}

pub spec fn class_and_state_count(selector: Selector) -> Int {
  selector.parts.sum(part => part.classes.size) + selector.parts.sum(part => part.states.size)
}

pub spec fn type_count(selector: Selector) -> Int {
  selector.parts.sum(part => if part.type_name is none { 0 } else { 1 })
}

pub spec fn is_specificity_of(selector: Selector, specificity: Specificity) -> Bool {
  specificity.ids == id_count(selector)
    and specificity.classes_and_states == class_and_state_count(selector)
    and specificity.types == type_count(selector)
}

pub spec fn is_more_specific(a: Selector, b: Selector) -> Bool {
  if id_count(a) != id_count(b) { return id_count(a) > id_count(b) }
  if class_and_state_count(a) != class_and_state_count(b) {
    return class_and_state_count(a) > class_and_state_count(b)
  }

  type_count(a) > type_count(b)
}

// Says that a rule, tried at some depth, ranks below the winner.
pub spec fn loses_to(cascade: Cascade, depth: Int, rule: Int, winner: Candidate?) -> Bool {
  best = winner else return false
  if depth != best.depth { return depth < best.depth }
  loser = cascade.rules.all.get(rule) else return false
  leader = cascade.rules.all.get(best.rule) else return false
  is_more_specific(leader.selector, loser.selector)
    or (not is_more_specific(loser.selector, leader.selector) and rule < best.rule)
}

// Says that a candidate is for a real widget and rule, and has that rule's specificity.
pub spec fn is_genuine(cascade: Cascade, seen: [Widget], candidate: Candidate) -> Bool {
  candidate.depth < seen.size
    and candidate.rule < cascade.rules.all.size
    and candidate.specificity == cascade.rules.all[candidate.rule].specificity
}

// Says that the winner applies, and that every other rule that applies loses to it. So the winner
// is none only if no rule applies.
pub spec fn is_winner(cascade: Cascade, seen: [Widget], property: Int, winner: Candidate?) -> Bool {
  (winner is none
      or (winner is some(best)
        and is_genuine(cascade, seen, best)
        and applies(cascade, seen, property, best.depth, best.rule)))
    and every depth in 0..seen.size {
      every rule in 0..cascade.rules.all.size {
        if applies(cascade, seen, property, depth, rule) {
          loses_to(cascade, depth, rule, winner)
            or (winner is some(best) and best.depth == depth and best.rule == rule)
        }
      }
    }
}

// Says that a state is tested by a contender, which is the winner or a rule that would beat it.
pub spec fn is_contender_state(
  cascade: Cascade,
  seen: [Widget],
  property: Int,
  winner: Candidate?,
  state: WidgetState,
) -> Bool {
  any depth in 0..seen.size {
    any rule in 0..cascade.rules.all.size {
      offers(cascade, seen, property, depth, rule)
        and not loses_to(cascade, depth, rule, winner)
        and is_tested(cascade.rules.all[rule].selector, seen, depth, state)
    }
  }
}

// Says that a contender tests a state, either on its own widget or on one that it passes down to.
pub spec fn is_reported(
  cascade: Cascade,
  seen: [Widget],
  property: Int,
  winner: Candidate?,
  state: WidgetState,
) -> Bool {
  is_contender_state(cascade, seen, property, winner, state)
    or (cascade.passed_states.has(state.state) and any tested: WidgetState {
      tested.state == state.state
        and state.depth < tested.depth
        and is_contender_state(cascade, seen, property, winner, tested)
    })
}
