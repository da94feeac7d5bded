// Looks for token cycles that some mix of a theme and modes could have. There are too many mixes to
// try each, so the references of all the modes count at once.

import ./mode { Mode }
import ./theme { Definition, Theme, order_tokens }

// Each token refers to the next, and the last to the first, either in the theme or in a mode.
pub data Loop { theme: Size, tokens: List<Size> }

// Returns a loop in the first theme that has one.
pub fn first_loop(themes: [Theme], modes: [Mode]) -> Loop? {
  claim if result is none {
    every theme in themes { has_no_loop(theme.definitions, modes) }
  }

  // A theme has no cycle of its own.
  references = references_in(modes)
  if references.is_empty() { return none }

  for number, theme in themes {
    _ = order_tokens(theme.definitions, references) catch cycle {
      return Loop { theme: number, tokens: cycle.tokens }
    }
  }

  none
}

// Lists each reference once, however many modes have it.
fn references_in(modes: [Mode]) -> List<(Int, Int)> {
  var references = Set<(Int, Int)>()
  for mode in modes {
    for token, declaration in mode.declarations {
      if declaration.expression is :token(target) { references.add((token, target)) }
    }
  }

  references.keys()
}

pub spec fn has_no_loop(definitions: [Definition], modes: [Mode]) -> Bool {
  every token in 0..definitions.size { always_ends(definitions, modes, token, definitions.size) }
}

// Says that following references from a token gets to a value through at most `limit` tokens,
// whether each step takes the theme's setting or any mode's.
pub spec fn always_ends(definitions: [Definition], modes: [Mode], token: Int, limit: Int) -> Bool {
  decreases limit

  if limit <= 0 or not 0 <= token < definitions.size { return false }
  every next in 0..definitions.size {
    if may_refer(definitions, modes, token, next) {
      always_ends(definitions, modes, next, limit - 1)
    }
  }
}

pub spec fn may_refer(definitions: [Definition], modes: [Mode], token: Size, next: Size) -> Bool {
  definitions.get(token)?.expression == :token(next)
    or any mode in modes { mode.declarations.get(token)?.expression == :token(next) }
}
