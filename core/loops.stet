// Looks for token cycles that some mix of a theme and modes could have. There are too many mixes to
// try each, so the references of all the modes count at once.

import ./mode { Mode }
import ./theme { Definition, Theme, is_token_order, order_tokens }

// Each token refers to the next, and the last to the first, either in the theme or in a mode.
pub data Loop { theme: Size, tokens: List<Size> }

// Returns a loop in the first theme that has one.
pub fn first_loop(themes: [Theme], modes: [Mode]) -> Loop? {
  proved require every theme in themes { has_no_loop(theme.definitions, []) }
  claim if result is none {
    every theme in themes { has_no_loop(theme.definitions, modes) }
  }

  // A theme has no cycle of its own.
  references = references_in(modes)
  if references.is_empty() {
    prove every theme in themes { has_no_loop(theme.definitions, modes) } by {
      prove every token in 0..theme.definitions.size {
        always_ends(theme.definitions, modes, token, theme.definitions.size)
      } by {
        ends_without_references(theme.definitions, modes, token, theme.definitions.size)
      }
    }

    return none
  }

  for number, theme in themes {
    order = order_tokens(theme.definitions, references) catch cycle {
      return Loop { theme: number, tokens: cycle.tokens }
    }

    proof order_rules_out_loops(theme.definitions, modes, references, order)
  }

  none
}

// Lists each reference once, however many modes have it.
fn references_in(modes: [Mode]) -> List<(Int, Int)> {
  claim has_references(result, modes)

  var references = Set<(Int, Int)>()
  for done, mode in modes {
    invariant has_references(references.keys(), modes[..done])

    for token, declaration in mode.declarations {
      invariant has_references(references.keys(), modes[..done])
      invariant every each, earlier in mode.declarations {
        if not _rest.has(each) and earlier.expression is :token(target) {
          references.has((each, target))
        }
      }

      if declaration.expression is :token(target) { references.add((token, target)) }
    }
  }

  references.keys()
}

spec fn has_references(references: [(Int, Int)], modes: [Mode]) -> Bool {
  every mode in modes {
    every token, declaration in mode.declarations {
      if declaration.expression is :token(target) { references.has((token, target)) }
    }
  }
}

pub spec fn has_no_loop(definitions: [Definition], modes: [Mode]) -> Bool {
  every token in 0..definitions.size { always_ends(definitions, modes, token, definitions.size) }
}

// Says that following references from a token gets to a value through at most `limit` tokens,
// whether each step takes the theme's setting or any mode's.
pub spec fn always_ends(definitions: [Definition], modes: [Mode], token: Int, limit: Int) -> Bool {
  decreases limit

  if limit <= 0 or not 0 <= token < definitions.size { return false }
  every next in 0..definitions.size {
    if may_refer(definitions, modes, token, next) {
      always_ends(definitions, modes, next, limit - 1)
    }
  }
}

pub spec fn may_refer(definitions: [Definition], modes: [Mode], token: Size, next: Size) -> Bool {
  definitions.get(token)?.expression == :token(next)
    or any mode in modes { mode.declarations.get(token)?.expression == :token(next) }
}

proof fn ends_without_references(definitions: [Definition], modes: [Mode], token: Int, limit: Int) {
  decreases limit
  require has_references([], modes) and always_ends(definitions, [], token, limit)
  claim always_ends(definitions, modes, token, limit)

  if definitions[token].expression is :token(next) and next < definitions.size {
    ends_without_references(definitions, modes, next, limit - 1)
  }
}

pub proof fn order_rules_out_loops(
  definitions: [Definition],
  modes: [Mode],
  references: [(Int, Int)],
  order: [u32],
) {
  require has_references(references, modes) and is_token_order(order, definitions, references)
  claim has_no_loop(definitions, modes)

  prove every at, token in order { always_ends(definitions, modes, token, order.size) } by {
    ends_in_order(definitions, modes, references, order, at, order.size)
  }
}

// Every reference goes to a token that's earlier in the order.
proof fn ends_in_order(
  definitions: [Definition],
  modes: [Mode],
  references: [(Int, Int)],
  order: [u32],
  at: Size,
  limit: Int,
) {
  decreases at
  require has_references(references, modes) and is_token_order(order, definitions, references)
  require at < order.size and at < limit
  claim always_ends(definitions, modes, order[at], limit)

  prove every earlier in 0..at { always_ends(definitions, modes, order[earlier], limit - 1) } by {
    ends_in_order(definitions, modes, references, order, earlier, limit - 1)
  }
}
