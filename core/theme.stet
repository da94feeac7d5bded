// A theme gives every token a value. Tokens and themes are known here by their numbers.

import graph { Graph }
import ./value { Value }

pub type Expression = literal(Value) | token(Size)

// What a token is in some theme. `theme` and `line` say where that was written.
pub data Definition { expression: Expression, theme: Size, line: Int }

// Each token refers to the next, and the last to the first.
pub data TokenCycle { tokens: List<Size> }

// Both lists have an item for each token.
pub type Theme { pub readonly definitions: List<Definition>, values: List<Value> }

pub fn Theme.new(take definitions: List<Definition>) -> Theme fails TokenCycle {
  var references = List<(Int, Int)>()
  for token, definition in definitions {
    if definition.expression is :token(target) { references.push((token, target)) }
  }

  needs = Graph.from_edges(definitions.size, references) else panic("a token is out of range")
  order = needs.reverse_toposort() catch cycle {
    fail TokenCycle { tokens: cycle.nodes.map(node => Size(node)) }
  }

  // The order puts each token after the one that it refers to, so no placeholder is ever read.
  var values = List.filled(definitions.size, Value.size(0))
  for token in order {
    values[token] = evaluate(definitions[token].expression, values)
  }

  Theme { definitions, values }
}

pub fn Theme.value_of(self, expression: Expression) -> Value { evaluate(expression, @values) }

fn evaluate(expression: Expression, values: [Value]) -> Value {
  match expression {
    :literal(value) => value
    :token(token) => values[token]
  }
}
