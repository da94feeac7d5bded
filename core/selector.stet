// Selectors, such as `Dialog > Button.primary:hover`, and the widgets that they match.

import ./widget { Widget }

// Where a part's widget has to be, in relation to that of the part before it.
pub type Link = descendant | child

// `:hover` needs its state to be on, and `:!hover` needs it to be off.
pub data StateTest { state: Text, is_on: Bool }

// The tests on one widget. The link of a selector's first part isn't used.
pub data Part {
  link: Link = :descendant,
  type_name: Text? = none,
  id: Text? = none,
  classes: List<Text> = [],
  states: List<StateTest> = [],
}

// The last part is about the widget that gets styled, and the others are about its ancestors.
pub data Selector { parts: List<Part> } where parts.size > 0

// These compare field by field, so one id counts for more than any number of classes.
pub data Specificity { ids: Int, classes_and_states: Int, types: Int }

pub Specificity is Ordered

pub fn Selector.specificity(self) -> Specificity {
  Specificity {
    ids: @parts.count(part => part.id is not none),
    classes_and_states: @parts.sum(part => part.classes.size + part.states.size),
    types: @parts.count(part => part.type_name is not none),
  }
}

// Returns whether the selector matches the widget at `depth`. It takes a step for each part and
// ancestor, where backtracking could take exponential time.
pub fn Selector.matches(self, path: [Widget], depth: Size) -> Bool {
  require depth < path.size

  if not @parts[@parts.size - 1].accepts(path[depth]) { return false }
  if @parts.size == 1 { return true }

  var row = List.filled_by(depth + 1, at => @parts[0].accepts(path[at]))
  for index in 1..@parts.size { row = next_row(row, @parts[index], path) }
  row[depth]
}

// A row says, for each depth, whether the parts so far can be placed with the last of them there.
// This returns the row for one more part.
fn next_row(previous: [Bool], part: Part, path: [Widget]) -> List<Bool> {
  require previous.size <= path.size

  var row = List.filled(previous.size, false), is_linked = false
  for depth, is_placed in previous {
    row[depth] = is_linked and part.accepts(path[depth])
    is_linked = is_placed or (is_linked and part.link == :descendant)
  }

  row
}

fn Part.accepts(self, widget: Widget) -> Bool {
  (@type_name is none or @type_name == widget.type_name)
    and (@id is none or @id == widget.id)
    and @classes.all(class => widget.classes.has(class))
    and @states.all(test => widget.states.has(test.state) == test.is_on)
}
