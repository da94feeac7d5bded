// Decides which rule gives each property its value.

import ./kinds { Kinds }
import ./matching { is_tested }
import ./passing { add_sources }
import ./precedence {
  applies, is_genuine, is_contender_state, is_reported, is_winner, loses_to, offers,
}
import ./rules { Declaration, Rules }
import ./selector { Specificity }
import ./widget { Widget, WidgetState }

pub data Property { name: Text, is_inherited: Bool, initial: Declaration }

// A rule, tried on the widget at some depth. Of two that match, the greater wins. The fields'
// order is what decides that: the nearer widget, then the more specific rule, then the later one.
pub data Candidate { depth: Size, specificity: Specificity, rule: Size }

pub Candidate is Ordered

// A property's number is its index in `properties`. `passed_states` has the states that pass down,
// in the sheet's order.
pub data Cascade { properties: List<Property>, passed_states: Set<Text>, rules: Rules }

// Says that each declaration is for a property that exists, and is of that property's kind.
pub spec fn Cascade.has_right_kinds(self, kinds: Kinds) -> Bool {
  every property in @properties { kinds.lookup(property.initial.expression) is not none }
    and every rule in @rules.all { have_right_kinds(rule.declarations, @properties, kinds) }
}

pub spec fn have_right_kinds(
  declarations: Map<Size, Declaration>,
  properties: [Property],
  kinds: Kinds,
) -> Bool {
  every property, declaration in declarations {
    property < properties.size
      and kinds.can_replace(declaration.expression, properties[property].initial.expression)
  }
}

spec fn Cascade.has_all_candidates(self, seen: [Widget], candidates: [Candidate]) -> Bool {
  every candidate in candidates { is_genuine(self, seen, candidate) }
    and every depth in 0..seen.size { @covers(seen, candidates, depth) }
}

spec fn Cascade.covers(self, seen: [Widget], candidates: [Candidate], depth: Int) -> Bool {
  0 <= depth < seen.size and every rule in 0..@rules.all.size {
    if @rules.all[rule].selector.could_match(seen[depth]) {
      any candidate in candidates { candidate.depth == depth and candidate.rule == rule }
    }
  }
}

// Lists the rules that could match each widget. The nearest widget comes first, so that most of
// its ancestors' rules are beaten before they have to be matched.
pub fn Cascade.candidates(self, seen: [Widget]) -> List<Candidate> {
  claim @has_all_candidates(seen, result)

  var candidates = List<Candidate>()
  for depth in reverse 0..seen.size {
    for rule in @rules.shortlist(seen[depth]) {
      candidates.push(Candidate { depth, specificity: @rules.all[rule].specificity, rule })
    }
  }

  candidates
}

// Returns the winner for each property, or none where it keeps its initial value.
pub fn Cascade.winners(self, seen: [Widget], candidates: [Candidate]) -> List<Candidate?> {
  proved require @has_all_candidates(seen, candidates)
  claim result.size == @properties.size
  claim every property in 0..result.size { is_winner(self, seen, property, result[property]) }

  var winners = List<Candidate?>.filled(@properties.size, none)
  for done, candidate in candidates {
    invariant every property in 0..winners.size {
      @leads(seen, candidates, done, property, winners[property])
    }

    rule = @rules.all[candidate.rule]
    if not @is_contender(candidate, winners, seen) { continue }
    if not rule.selector.matches(seen, candidate.depth) { continue }

    spec before = winners
    for property, _ in rule.declarations {
      invariant every each in 0..winners.size {
        winners[each]
          == if rule.declarations.has(each)
              and not _rest.has(each)
              and @would_win(candidate, each, before[each], seen) {
                candidate
              } else {
                before[each]
              }
      }

      if @would_win(candidate, property, winners[property], seen) { winners[property] = candidate }
    }
  }

  winners
}

// Says that the leader is the best of those that apply among the first `count` candidates.
spec fn Cascade.leads(
  self,
  seen: [Widget],
  candidates: [Candidate],
  count: Int,
  property: Int,
  leader: Candidate?,
) -> Bool {
  (leader is none
      or (leader is some(best)
        and is_genuine(self, seen, best)
        and applies(self, seen, property, best.depth, best.rule)))
    and every at in 0..min(count, candidates.size) {
      if applies(self, seen, property, candidates[at].depth, candidates[at].rule) {
        leader is some(best) and candidates[at] <= best
      }
    }
}

// Returns the states that each property depends on, including those that can pass down to a test.
// Together, they're a Style's relevant states.
pub fn Cascade.reported_states(
  self,
  seen: [Widget],
  candidates: [Candidate],
  winners: [Candidate?],
) -> List<Set<WidgetState>> {
  from self
  proved require @has_all_candidates(seen, candidates) and winners.size == @properties.size
  proved require every winner in winners {
    if winner is some(best) { is_genuine(self, seen, best) }
  }

  claim result.size == @properties.size
  claim every property in 0..result.size {
    every state: WidgetState {
      result[property].has(state) == is_reported(self, seen, property, winners[property], state)
    }
  }

  claim every states in result {
    every state in states { state.depth < seen.size }
  }

  var states = @contender_states(seen, candidates, winners)
  if @passed_states.is_empty() { return states }

  spec tested = states
  for property in 0..states.size {
    invariant states.size == tested.size
    invariant every each in property..states.size { identical(states[each], tested[each]) }
    invariant every each in 0..property {
      every state: WidgetState {
        states[each].has(state) == is_reported(self, seen, each, winners[each], state)
      }
    }

    add_sources(edit states[property], @passed_states)
  }

  states
}

// Returns the states that each property's contenders test. Those are the winner and the rules that
// would beat it, since a weaker rule can't matter until the winner stops matching.
fn Cascade.contender_states(
  self,
  seen: [Widget],
  candidates: [Candidate],
  winners: [Candidate?],
) -> List<Set<WidgetState>> {
  from self
  proved require @has_all_candidates(seen, candidates) and winners.size == @properties.size
  proved require every winner in winners {
    if winner is some(best) { is_genuine(self, seen, best) }
  }

  claim result.size == @properties.size
  claim every property in 0..result.size {
    every state: WidgetState {
      if is_contender_state(self, seen, property, winners[property], state) {
        result[property].has(state)
      }
    }
  }

  claim @has_only_contender_states(seen, winners, result)

  var tested = List.filled(@properties.size, Set<WidgetState>())
  for done, candidate in candidates {
    invariant tested.size == @properties.size
    invariant @has_only_contender_states(seen, winners, tested)
    invariant every property in 0..tested.size {
      every at in 0..done {
        @is_counted(seen, candidates[at], property, winners[property], tested[property])
      }
    }

    if not @is_contender(candidate, winners, seen) { continue }

    rule = @rules.all[candidate.rule]
    states = rule.selector.tested_states(seen, candidate.depth)
    spec before = tested
    for property, _ in rule.declarations {
      invariant tested.size == before.size
      invariant @has_only_contender_states(seen, winners, tested)
      invariant every each in 0..tested.size {
        every state in before[each] { tested[each].has(state) }
      }

      invariant every each in 0..tested.size {
        if rule.declarations.has(each)
            and not _rest.has(each)
            and @would_win(candidate, each, winners[each], seen) {
          every state in states { tested[each].has(state) }
        }
      }

      if @would_win(candidate, property, winners[property], seen) {
        tested[property].extend(states)
      }
    }
  }

  tested
}

spec fn Cascade.has_only_contender_states(
  self,
  seen: [Widget],
  winners: [Candidate?],
  sets: [Set<WidgetState>],
) -> Bool {
  sets.size == winners.size and every property in 0..sets.size {
    every state in sets[property] {
      state.depth < seen.size and is_contender_state(self, seen, property, winners[property], state)
    }
  }
}

// Says that a set has a candidate's states, if that candidate could decide the property.
spec fn Cascade.is_counted(
  self,
  seen: [Widget],
  candidate: Candidate,
  property: Int,
  winner: Candidate?,
  states: Set<WidgetState>,
) -> Bool {
  not offers(self, seen, property, candidate.depth, candidate.rule)
    or loses_to(self, candidate.depth, candidate.rule, winner)
    or every state: WidgetState {
      if is_tested(@rules.all[candidate.rule].selector, seen, candidate.depth, state) {
        states.has(state)
      }
    }
}

fn Cascade.is_contender(self, candidate: Candidate, leaders: [Candidate?], seen: [Widget]) -> Bool {
  declarations = @rules.all[candidate.rule].declarations
  declarations.any((property, _) => @would_win(candidate, property, leaders[property], seen))
}

// Returns whether a candidate that sets a property would decide it, if it matched.
fn Cascade.would_win(
  self,
  candidate: Candidate,
  property: Size,
  leader: Candidate?,
  seen: [Widget],
) -> Bool {
  if not @reaches(candidate, property, seen) { return false }
  if leader is some(other) { candidate >= other } else { true }
}

// Returns whether a candidate's value for a property can get to the path's last widget.
pub fn Cascade.reaches(self, candidate: Candidate, property: Size, seen: [Widget]) -> Bool {
  candidate.depth == seen.size - 1 or @properties[property].is_inherited
}

// Returns the declaration that a property gets its value from.
pub fn Cascade.declaration(self, property: Size, winner: Candidate?) -> Declaration {
  claim if winner is some(best) {
    @rules.all[best.rule].declarations.get(property) == result
  } else {
    @properties[property].initial == result
  }

  candidate = winner else return @properties[property].initial
  @rules.all[candidate.rule].declarations.get(property) else panic("a winner sets its property")
}
