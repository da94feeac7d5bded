// Tries out what an explanation says about the other rules, by changing states and resolving again.
// The plain model can't do that job, since it words its lines as the library does.

import random
import /core/widget { Widget }
import /style_resolver { Origin, Sheet }
import ./drafts { Draft, one_of, random_draft, state_names, with_any_states }
import ./helpers { selector_of }
import ./model

// A rule as an explanation names it, with the depth of the widget that it's tried on.
data Rival { selector: Text, line: Int, depth: Size }

// Reads a line such as "`A:hover` on line 2 would win if states made it match A[0]".
fn rival_in(line: Str) -> Rival? {
  (selector, rest) = (try line.strip_prefix("  `")).cut_text("` on line ")
  Rival {
    selector,
    line: try (try rest).cut(' ').0.to_int(),
    depth: Size(try (try line.cut('[').1).cut(']').0.to_int()),
  }
}

fn Rival.matches(self, draft: Draft, path: [Widget]) -> Bool {
  selector_of(@selector).matches(draft.copy_states(path), @depth)
}

fn Rival.is_origin(self, origin: Origin) -> Bool {
  origin.line == @line
    and origin.rule is some(rule)
    and rule.selector == @selector
    and rule.depth == @depth
}

test "a rule that's said to win if it matched does so, in whatever states it matches" (seed: u64) {
  var rng = random.new(seed), draft = random_draft(edit rng)
  sheet = Sheet.compile(draft.write(edit rng))
  path = draft.random_path(edit rng, 3)
  others = with_any_states(path)
  for number, property in draft.properties {
    var stronger = List<Rival>()
    for line in sheet.explain(path, property.initial.name).lines() {
      rival = rival_in(line) else continue
      would_win = line.contains("would win")
      expect rival.matches(draft, path) == not (would_win or line.contains("can never match"))
      if not would_win { continue }

      for other in others.filter(each => rival.matches(draft, each)) {
        origin = sheet.resolve(other).properties[number].origin
        is_excused = line.ends_with("unless a stronger rule matched too")
          and stronger.any(each => each.is_origin(origin))
        expect rival.is_origin(origin) or is_excused
      }

      stronger.push(rival)
    }
  }
}

// Gives each part of each selector more tests of states, so that they often contradict each other.
fn add_state_tests(edit draft: Draft, edit rng: random.Rng) {
  for edit block in draft.blocks {
    for edit steps in block.selectors {
      for edit step in steps {
        for _ in 0..rng.below(3) {
          step.tests.push((one_of(edit rng, [":", ":!"]), one_of(edit rng, state_names)))
        }
      }
    }
  }
}

test "a rule is offered a win if some states make it match, and otherwise can never match" (
  seed: u64,
) {
  var rng = random.new(seed), draft = random_draft(edit rng)
  add_state_tests(edit draft, edit rng)
  sheet = Sheet.compile(draft.write(edit rng))
  path = draft.random_path(edit rng, 4)
  others = with_any_states(path).map(each => draft.copy_states(each))
  for property in draft.properties {
    text = sheet.explain(path, property.initial.name)
    expect text == model.explanation(draft, path, property)

    var has_stronger = false
    for line in text.lines() {
      rival = rival_in(line) else continue
      if rival.matches(draft, path) { continue }

      selector = selector_of(rival.selector)
      can_match = others.any(other => selector.matches(other, rival.depth))
      expect line.contains("would win") == can_match
      expect line.contains("can never match") == not can_match
      expect line.contains("unless a stronger rule") == (can_match and has_stronger)
      if can_match { has_stronger = true }
    }
  }
}
