// Tries out what an explanation says about the other rules, by changing states and resolving again.
// The plain model can't do that job, since it words its lines as the library does.

import random
import /core/widget { Widget }
import /style_resolver { Origin, Sheet }
import ./drafts { Draft, random_draft, state_names }
import ./helpers { selector_of }

// A rule as an explanation names it, with the depth of the widget that it's tried on.
data Rival { selector: Text, line: Int, depth: Size }

// Reads a line such as "`A:hover` on line 2 would win if states made it match A[0]".
fn rival_in(line: Str) -> Rival? {
  (selector, rest) = (try line.strip_prefix("  `")).cut_text("` on line ")
  Rival {
    selector,
    line: try (try rest).cut(' ').0.to_int(),
    depth: Size(try (try line.cut('[').1).cut(']').0.to_int()),
  }
}

fn Rival.matches(self, draft: Draft, path: [Widget]) -> Bool {
  selector_of(@selector).matches(draft.copy_states(path), @depth)
}

fn Rival.is_origin(self, origin: Origin) -> Bool {
  origin.line == @line
    and origin.rule is some(rule)
    and rule.selector == @selector
    and rule.depth == @depth
}

// Returns the path with each combination of its widgets' states.
fn with_any_states(path: [Widget]) -> List<List<Widget>> {
  var paths: List<List<Widget>> = [copy path]
  for depth in 0..path.size {
    for state in state_names { paths += paths.map(each => with_toggled(each, depth, state)) }
  }

  paths
}

fn with_toggled(take path: List<Widget>, depth: Size, state: Str) -> List<Widget> {
  edit states = path[depth].states
  if states.has(state) { states.retain(each => each != state) } else { states.push(state) }
  path
}

test "a rule that's said to win if it matched does so, in whatever states it matches" (seed: u64) {
  var rng = random.new(seed), draft = random_draft(edit rng)
  sheet = Sheet.compile(draft.write(edit rng))
  path = draft.random_path(edit rng, 3)
  others = with_any_states(path)
  for number, property in draft.properties {
    var stronger = List<Rival>()
    for line in sheet.explain(path, property.initial.name).lines() {
      rival = rival_in(line) else continue
      would_win = line.contains("would win")
      expect rival.matches(draft, path) == not would_win
      if not would_win { continue }

      for other in others.filter(each => rival.matches(draft, each)) {
        origin = sheet.resolve(other).properties[number].origin
        is_excused = line.ends_with("unless a stronger rule matched too")
          and stronger.any(each => each.is_origin(origin))
        expect rival.is_origin(origin) or is_excused
      }

      stronger.push(rival)
    }
  }
}
