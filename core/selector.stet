// Selectors, such as `Dialog > Button.primary:hover`, and the widgets that they match.

import ./clashes { clashes_at, has_no_clash, needs }
import ./matching { can_place, has_names, has_states, is_match, is_tested, is_used, joins }
import ./precedence { is_specificity_of }
import ./widget { Widget, WidgetState }

// Where a part's widget has to be, in relation to that of the part before it.
pub type Combinator = descendant | child

// `:hover` needs its state to be on, and `:!hover` needs it to be off.
pub data StateTest { state: Text, is_on: Bool }

// The tests on one widget. The combinator of a selector's first part isn't used.
pub data Part {
  combinator: Combinator = :descendant,
  type_name: Text? = none,
  id: Text? = none,
  classes: List<Text> = [],
  states: List<StateTest> = [],
}

// The last part is about the widget that gets styled, and the others are about its ancestors.
pub data Selector { parts: List<Part> } where parts.size > 0

// These compare field by field, so one id counts for more than any number of classes.
pub data Specificity { ids: Int, classes_and_states: Int, types: Int }

pub Specificity is Ordered

pub fn Selector.specificity(self) -> Specificity {
  claim is_specificity_of(self, result)

  Specificity {
    ids: @parts.count(part => part.id is not none),
    classes_and_states: @parts.sum(part => part.classes.size + part.states.size),
    types: @parts.count(part => part.type_name is not none),
  }
}

// A selector *fits* a widget if it matches once its tests of states are left out.
type Strictness = matching | fitting

// Returns false if the selector can't match a widget, whatever its states and ancestors are.
pub fn Selector.could_match(self, widget: Widget) -> Bool {
  claim result == has_names(@parts[@parts.size - 1], widget)

  @parts[@parts.size - 1].accepts(widget, :fitting)
}

// Returns whether the selector matches the widget at `depth`.
pub fn Selector.matches(self, path: [Widget], depth: Size) -> Bool {
  require depth < path.size
  claim result == is_match(self, path, depth)

  @accepts(path, depth, :matching)
}

// Returns whether the selector's types, ids and classes fit the widget at `depth`.
pub fn Selector.fits(self, path: [Widget], depth: Size) -> Bool {
  require depth < path.size
  claim result == can_place(@parts, @parts.size - 1, path, depth, false)

  @accepts(path, depth, :fitting)
}

// This takes a step for each part and ancestor, where backtracking could take exponential time.
fn Selector.accepts(self, path: [Widget], depth: Size, strictness: Strictness) -> Bool {
  spec tests_states = strictness == :matching

  require depth < path.size
  claim result == can_place(@parts, @parts.size - 1, path, depth, tests_states)

  if not @parts[@parts.size - 1].accepts(path[depth], strictness) { return false }
  if @parts.size == 1 { return true }

  var row = List.filled_by(depth + 1, at => @parts[0].accepts(path[at], strictness))
  for index in 1..@parts.size {
    invariant every at in 0..=depth {
      row[at] == can_place(@parts, index - 1, path, at, tests_states)
    }

    row = next_row(row, @parts[index], path, strictness)
  }

  row[depth]
}

pub fn Selector.tests_any_state(self) -> Bool { @parts.any(part => not part.states.is_empty()) }

// Returns the states that decide whether the selector matches the widget at `depth`. Those are the
// ones that each part tests, on each widget where it's placed in some way of fitting the whole
// selector. Which states are on makes no difference to this.
pub fn Selector.tested_states(self, path: [Widget], depth: Size) -> List<WidgetState> {
  from self
  require depth < path.size
  claim every state: WidgetState {
    if is_tested(self, path, depth, state) { result.has(state) }
  }

  claim every state in result { state.depth <= depth and is_tested(self, path, depth, state) }

  var states = List<WidgetState>()
  if not @tests_any_state() { return states }

  var rows = List<List<Bool>>()
  rows.push(List.filled_by(depth + 1, at => @parts[0].accepts(path[at], :fitting)))
  for index in 1..@parts.size {
    invariant rows.size == index
    invariant every each in 0..index { is_row(rows[each], @parts, each, path, depth) }

    rows.push(next_row(rows[index - 1], @parts[index], path, :fitting))
  }

  // Going back from the last part leaves out the places that the later parts can't follow.
  var places = List.filled(depth + 1, false)
  places[depth] = rows[@parts.size - 1][depth]
  for index in reverse 0..@parts.size {
    invariant places.size == depth + 1
    invariant index == 0
      or every at in 0..=depth { places[at] == is_used(@parts, index - 1, path, at, depth) }
    invariant every done in index..@parts.size {
      every state: WidgetState {
        if is_used(@parts, done, path, state.depth, depth) and @parts[done].tests(state.state) {
          states.has(state)
        }
      }
    }

    states.append(@parts[index].states_at(places))
    if index > 0 {
      places = places_before(places, @parts[index].combinator, rows[index - 1])
    }
  }

  states
}

// Returns a state that the selector needs both on and off for one widget, so that it can never
// match. Of several, it's that of the leftmost `:!` test that clashes.
pub fn Selector.clashing_state(self, passed: Set<Text>) -> Str? {
  from self
  claim (result is none) == has_no_clash(@parts, passed, @parts.size)
  claim if result is some(state) {
    any index in 0..@parts.size { clashes_at(@parts, passed, index, state) }
  }

  var last_part_with = Map<Str, Size>()
  for index, part in @parts {
    invariant every state, at in last_part_with { at < index and needs(@parts[at], state, true) }
    invariant every earlier in 0..index {
      every test in @parts[earlier].states { not test.is_on or last_part_with.has(test.state) }
    }

    for test in part.states {
      if test.is_on { last_part_with[test.state] = index }
    }

    prove every test in part.states { not test.is_on or last_part_with.get(test.state) == index }
    for done, test in part.states {
      invariant every each in 0..done {
        part.states[each].is_on or not clashes_at(@parts, passed, index, part.states[each].state)
      }

      at = last_part_with.get(test.state) else continue
      if not test.is_on and (at == index or passed.has(test.state)) { return test.state }
    }
  }

  none
}

spec fn is_row(row: [Bool], parts: [Part], index: Int, path: [Widget], depth: Int) -> Bool {
  row.size == depth + 1
    and every at in 0..=depth { row[at] == can_place(parts, index, path, at, false) }
}

spec fn Part.tests(self, state: Str) -> Bool {
  any test in @states { test.state == state }
}

// Returns the states that a part tests, at each of its places.
fn Part.states_at(self, places: [Bool]) -> List<WidgetState> {
  from self
  claim every state: WidgetState {
    if state.depth < places.size and places[state.depth] and @tests(state.state) {
      result.has(state)
    }
  }

  claim every state in result {
    state.depth < places.size and places[state.depth] and @tests(state.state)
  }

  var states = List<WidgetState>()
  for test in @states {
    for depth, is_placed in places {
      if is_placed { states.push(WidgetState { depth, state: test.state }) }
    }
  }

  states
}

// A row says, for each depth, whether the parts so far can be placed with the last of them there.
// This returns the row for one more part.
fn next_row(previous: [Bool], part: Part, path: [Widget], strictness: Strictness) -> List<Bool> {
  require previous.size <= path.size
  claim result.size == previous.size
  claim every at in 0..previous.size {
    result[at] == (part.accepts(path[at], strictness) and follows(previous, part.combinator, at))
  }

  var row = List.filled(previous.size, false), is_joined = false
  for depth, is_placed in previous {
    invariant is_joined == follows(previous, part.combinator, depth)

    row[depth] = is_joined and part.accepts(path[depth], strictness)
    is_joined = is_placed or (is_joined and part.combinator == :descendant)
  }

  row
}

spec fn follows(row: [Bool], combinator: Combinator, depth: Int) -> Bool {
  any above in 0..row.size { row[above] and joins(combinator, above, depth) }
}

// Returns the places in a part's row that a combinator joins to one of the next part's places.
fn places_before(next_places: [Bool], combinator: Combinator, row: [Bool]) -> List<Bool> {
  require next_places.size == row.size
  claim result.size == row.size
  claim every at in 0..row.size {
    result[at] == (row[at] and precedes(next_places, combinator, at))
  }

  var places = List.filled(row.size, false), is_joined = false
  for depth in reverse 0..row.size {
    invariant is_joined == precedes(next_places, combinator, depth - 1)

    places[depth] = is_joined and row[depth]
    is_joined = next_places[depth] or (is_joined and combinator == :descendant)
  }

  places
}

spec fn precedes(row: [Bool], combinator: Combinator, depth: Int) -> Bool {
  any below in 0..row.size { row[below] and joins(combinator, depth, below) }
}

fn Part.accepts(self, widget: Widget, strictness: Strictness) -> Bool {
  claim result == (has_names(self, widget) and (strictness == :fitting or has_states(self, widget)))

  (@type_name is none or @type_name == widget.type_name)
    and (@id is none or @id == widget.id)
    and @classes.all(class => widget.classes.has(class))
    and (strictness == :fitting or @states.all(test => widget.states.has(test.state) == test.is_on))
}
