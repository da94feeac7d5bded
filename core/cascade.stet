// Decides which rule gives each property its value.

import ./kinds { Kinds }
import ./matching { is_tested }
import ./passing { add_sources }
import ./precedence { applies, is_genuine, is_relevant, is_reported, is_winner, loses_to, offers }
import ./rules { Declaration, Rules }
import ./selector { Specificity }
import ./widget { Widget, WidgetState }

pub data Property { name: Text, is_inherited: Bool, initial: Declaration }

// A rule, tried on the widget at some depth. Of two that match, the greater wins. The fields'
// order is what decides that: the nearer widget, then the more specific rule, then the later one.
pub data Candidate { depth: Size, specificity: Specificity, rule: Size }

pub Candidate is Ordered

// A property's number is its index in `properties`. `passed_states` has the states that pass down,
// in the sheet's order. The methods take a path on which those have already been passed down.
pub data Cascade { properties: List<Property>, passed_states: Set<Text>, rules: Rules }

// Says that each declaration is for a property that exists, and is of that property's kind.
pub spec fn Cascade.has_right_kinds(self, kinds: Kinds) -> Bool {
  every property in @properties { kinds.lookup(property.initial.expression) is not none }
    and every rule in @rules.all { have_right_kinds(rule.declarations, @properties, kinds) }
}

pub spec fn have_right_kinds(
  declarations: Map<Size, Declaration>,
  properties: [Property],
  kinds: Kinds,
) -> Bool {
  every property, declaration in declarations {
    property < properties.size
      and kinds.can_replace(declaration.expression, properties[property].initial.expression)
  }
}

spec fn Cascade.has_all_candidates(self, path: [Widget], candidates: [Candidate]) -> Bool {
  every candidate in candidates { is_genuine(self, path, candidate) }
    and every depth in 0..path.size { @covers(path, candidates, depth) }
}

spec fn Cascade.covers(self, path: [Widget], candidates: [Candidate], depth: Int) -> Bool {
  0 <= depth < path.size and every rule in 0..@rules.all.size {
    if @rules.all[rule].selector.could_match(path[depth]) {
      any candidate in candidates { candidate.depth == depth and candidate.rule == rule }
    }
  }
}

// Lists the rules that could match each widget. The nearest widget comes first, so that most of
// its ancestors' rules are beaten before they have to be matched.
pub fn Cascade.candidates(self, path: [Widget]) -> List<Candidate> {
  claim @has_all_candidates(path, result)

  var candidates = List<Candidate>()
  for depth in reverse 0..path.size {
    for rule in @rules.shortlist(path[depth]) {
      candidates.push(Candidate { depth, specificity: @rules.all[rule].specificity, rule })
    }
  }

  candidates
}

// Returns the winner for each property, or none where it keeps its initial value.
pub fn Cascade.winners(self, path: [Widget], candidates: [Candidate]) -> List<Candidate?> {
  proved require @has_all_candidates(path, candidates)
  claim result.size == @properties.size
  claim every property in 0..result.size { is_winner(self, path, property, result[property]) }

  var winners = List<Candidate?>.filled(@properties.size, none)
  for done, candidate in candidates {
    invariant every property in 0..winners.size {
      @leads(path, candidates, done, property, winners[property])
    }

    rule = @rules.all[candidate.rule]
    if not @is_contender(candidate, winners, path) { continue }
    if not rule.selector.matches(path, candidate.depth) { continue }

    spec before = winners
    for property, _ in rule.declarations {
      invariant every each in 0..winners.size {
        winners[each]
          == if rule.declarations.has(each)
              and not _rest.has(each)
              and @would_win(candidate, each, before[each], path) {
                candidate
              } else {
                before[each]
              }
      }

      if @would_win(candidate, property, winners[property], path) { winners[property] = candidate }
    }
  }

  winners
}

// Says that the leader is the best of those that apply among the first `count` candidates.
spec fn Cascade.leads(
  self,
  path: [Widget],
  candidates: [Candidate],
  count: Int,
  property: Int,
  leader: Candidate?,
) -> Bool {
  (leader is none
      or (leader is some(best)
        and is_genuine(self, path, best)
        and applies(self, path, property, best.depth, best.rule)))
    and every at in 0..min(count, candidates.size) {
      if applies(self, path, property, candidates[at].depth, candidates[at].rule) {
        leader is some(best) and candidates[at] <= best
      }
    }
}

// Returns the states that each property depends on, including those that can pass down to a test.
pub fn Cascade.reported_states(
  self,
  path: [Widget],
  candidates: [Candidate],
  winners: [Candidate?],
) -> List<Set<WidgetState>> {
  from self
  proved require @has_all_candidates(path, candidates) and winners.size == @properties.size
  proved require every winner in winners {
    if winner is some(best) { is_genuine(self, path, best) }
  }

  claim result.size == @properties.size
  claim every property in 0..result.size {
    every state: WidgetState {
      result[property].has(state) == is_reported(self, path, property, winners[property], state)
    }
  }

  claim every states in result {
    every state in states { state.depth < path.size }
  }

  var states = @relevant_states(path, candidates, winners)
  if @passed_states.is_empty() { return states }

  spec relevant = states
  for property in 0..states.size {
    invariant states.size == relevant.size
    invariant every each in property..states.size { identical(states[each], relevant[each]) }
    invariant every each in 0..property {
      every state: WidgetState {
        states[each].has(state) == is_reported(self, path, each, winners[each], state)
      }
    }

    add_sources(edit states[property], @passed_states)
  }

  states
}

// Returns the states that each property's rules test. A rule that ranks below the winner can't
// matter until the winner stops matching, so its states are left out.
fn Cascade.relevant_states(
  self,
  path: [Widget],
  candidates: [Candidate],
  winners: [Candidate?],
) -> List<Set<WidgetState>> {
  from self
  proved require @has_all_candidates(path, candidates) and winners.size == @properties.size
  proved require every winner in winners {
    if winner is some(best) { is_genuine(self, path, best) }
  }

  claim result.size == @properties.size
  claim every property in 0..result.size {
    every state: WidgetState {
      if is_relevant(self, path, property, winners[property], state) { result[property].has(state) }
    }
  }

  claim @has_only_relevant(path, winners, result)

  var relevant = List.filled(@properties.size, Set<WidgetState>())
  for done, candidate in candidates {
    invariant relevant.size == @properties.size
    invariant @has_only_relevant(path, winners, relevant)
    invariant every property in 0..relevant.size {
      every at in 0..done {
        @is_counted(path, candidates[at], property, winners[property], relevant[property])
      }
    }

    if not @is_contender(candidate, winners, path) { continue }

    rule = @rules.all[candidate.rule]
    states = rule.selector.relevant_states(path, candidate.depth)
    spec before = relevant
    for property, _ in rule.declarations {
      invariant relevant.size == before.size
      invariant @has_only_relevant(path, winners, relevant)
      invariant every each in 0..relevant.size {
        every state in before[each] { relevant[each].has(state) }
      }

      invariant every each in 0..relevant.size {
        if rule.declarations.has(each)
            and not _rest.has(each)
            and @would_win(candidate, each, winners[each], path) {
          every state in states { relevant[each].has(state) }
        }
      }

      if @would_win(candidate, property, winners[property], path) {
        relevant[property].extend(states)
      }
    }
  }

  relevant
}

spec fn Cascade.has_only_relevant(
  self,
  path: [Widget],
  winners: [Candidate?],
  sets: [Set<WidgetState>],
) -> Bool {
  sets.size == winners.size and every property in 0..sets.size {
    every state in sets[property] {
      state.depth < path.size and is_relevant(self, path, property, winners[property], state)
    }
  }
}

// Says that a set has a candidate's states, if that candidate could decide the property.
spec fn Cascade.is_counted(
  self,
  path: [Widget],
  candidate: Candidate,
  property: Int,
  winner: Candidate?,
  states: Set<WidgetState>,
) -> Bool {
  not offers(self, path, property, candidate.depth, candidate.rule)
    or loses_to(self, candidate.depth, candidate.rule, winner)
    or every state: WidgetState {
      if is_tested(@rules.all[candidate.rule].selector, path, candidate.depth, state) {
        states.has(state)
      }
    }
}

fn Cascade.is_contender(self, candidate: Candidate, leaders: [Candidate?], path: [Widget]) -> Bool {
  declarations = @rules.all[candidate.rule].declarations
  declarations.any((property, _) => @would_win(candidate, property, leaders[property], path))
}

// Returns whether a candidate that sets a property would decide it, if it matched.
fn Cascade.would_win(
  self,
  candidate: Candidate,
  property: Size,
  leader: Candidate?,
  path: [Widget],
) -> Bool {
  if not @reaches(candidate, property, path) { return false }
  if leader is some(other) { candidate >= other } else { true }
}

// Returns whether a candidate's value for a property can get to the path's last widget.
pub fn Cascade.reaches(self, candidate: Candidate, property: Size, path: [Widget]) -> Bool {
  candidate.depth == path.size - 1 or @properties[property].is_inherited
}

// Returns the declaration that a property gets its value from.
pub fn Cascade.declaration(self, property: Size, winner: Candidate?) -> Declaration {
  claim if winner is some(best) {
    @rules.all[best.rule].declarations.get(property) == result
  } else {
    @properties[property].initial == result
  }

  candidate = winner else return @properties[property].initial
  @rules.all[candidate.rule].declarations.get(property) else panic("a winner sets its property")
}
