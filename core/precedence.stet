// Which rule has to win, in the plainest terms. Only claims use this.

import ./cascade { Candidate, Cascade }
import ./matching { is_match, is_tested }
import ./selector { Specificity }
import ./widget { Widget, WidgetState }

// Says that a rule would give the path's last widget a property, if it matched at this depth.
pub spec fn offers(cascade: Cascade, path: [Widget], property: Int, depth: Int, rule: Int) -> Bool {
  0 <= property < cascade.properties.size
    and 0 <= depth < path.size
    and 0 <= rule < cascade.rules.all.size
    and cascade.rules.all[rule].declarations.has(property)
    and (depth == path.size - 1 or cascade.properties[property].is_inherited)
}

pub spec fn applies(
  cascade: Cascade,
  path: [Widget],
  property: Int,
  depth: Int,
  rule: Int,
) -> Bool {
  offers(cascade, path, property, depth, rule)
    and is_match(cascade.rules.all[rule].selector, path, depth)
}

pub spec fn is_more_specific(a: Specificity, b: Specificity) -> Bool {
  if a.ids != b.ids { return a.ids > b.ids }
  if a.classes_and_states != b.classes_and_states {
    return a.classes_and_states > b.classes_and_states
  }

  a.types > b.types
}

// Says that a rule, tried at some depth, ranks below the winner.
pub spec fn loses_to(cascade: Cascade, depth: Int, rule: Int, winner: Candidate?) -> Bool {
  best = winner else return false
  if depth != best.depth { return depth < best.depth }
  if not 0 <= rule < cascade.rules.all.size { return false }
  specificity = cascade.rules.all[rule].specificity
  if specificity != best.specificity { return is_more_specific(best.specificity, specificity) }
  rule < best.rule
}

// Says that a candidate is for a real widget and rule, and has that rule's specificity.
pub spec fn is_genuine(cascade: Cascade, path: [Widget], candidate: Candidate) -> Bool {
  candidate.depth < path.size
    and candidate.rule < cascade.rules.all.size
    and candidate.specificity == cascade.rules.all[candidate.rule].specificity
}

// Says that the winner applies, and that every other rule that applies loses to it. So the winner
// is none only if no rule applies.
pub spec fn is_winner(cascade: Cascade, path: [Widget], property: Int, winner: Candidate?) -> Bool {
  (winner is none
      or (winner is some(best)
        and is_genuine(cascade, path, best)
        and applies(cascade, path, property, best.depth, best.rule)))
    and every depth in 0..path.size {
      every rule in 0..cascade.rules.all.size {
        if applies(cascade, path, property, depth, rule) {
          loses_to(cascade, depth, rule, winner)
            or (winner is some(best) and best.depth == depth and best.rule == rule)
        }
      }
    }
}

// Says that a state is tested by the winner, or by a rule that would beat it.
pub spec fn is_relevant(
  cascade: Cascade,
  path: [Widget],
  property: Int,
  winner: Candidate?,
  state: WidgetState,
) -> Bool {
  any depth in 0..path.size {
    any rule in 0..cascade.rules.all.size {
      offers(cascade, path, property, depth, rule)
        and not loses_to(cascade, depth, rule, winner)
        and is_tested(cascade.rules.all[rule].selector, path, depth, state)
    }
  }
}
