// A theme defines every token. Tokens and themes are known here by their numbers.

import graph { Graph }
import ./value { Value }

pub type Expression = literal(Value) | token(Size)

// What a token is in some theme. `theme` and `line` say where that was written.
pub data Definition { expression: Expression, theme: Size, line: Int }

// Each token refers to the next, and the last to the first.
pub data TokenCycle { tokens: List<Size> }

// There's a definition for each token. A token's value depends on a widget's modes too, so it isn't
// stored, and `Sheet.follow` finds it.
pub data Theme { definitions: List<Definition> }

// Lists the tokens with each after those that it refers to, by its definition or by one of the
// further references, which go from a token to its target.
pub fn order_tokens(definitions: [Definition], further: [(Int, Int)]) -> List<u32>
    fails TokenCycle {
  claim if succeeds { is_token_order(result, definitions, further) }

  var references = copy further
  for token, definition in definitions {
    invariant every each in 0..token {
      if definitions[each].expression is :token(target) { references.has((each, target)) }
    }

    if definition.expression is :token(target) { references.push((token, target)) }
  }

  needs = Graph.from_edges(definitions.size, references) else panic("a token is out of range")
  needs.reverse_toposort() catch cycle {
    fail TokenCycle { tokens: cycle.nodes.map(node => Size(node)) }
  }
}

pub spec fn is_token_order(order: [u32], definitions: [Definition], further: [(Int, Int)]) -> Bool {
  order.size == definitions.size
    and every token in 0..order.size { comes_before(order, token, order.size) }
    and every at, token in order {
      token < definitions.size
        and (if definitions[token].expression is :token(target) { comes_before(order, target, at) })
        and every reference in further {
          if reference.0 == token { comes_before(order, reference.1, at) }
        }
    }
}

pub spec fn comes_before(order: [u32], token: Int, end: Int) -> Bool {
  any at in 0..min(end, order.size) { order[at] == token }
}
