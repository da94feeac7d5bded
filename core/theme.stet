// A theme gives every token a value. Tokens and themes are known here by their numbers.

import graph { Graph }
import ./value { Value }

pub type Expression = literal(Value) | token(Size)

// What a token is in some theme. `theme` and `line` say where that was written.
pub data Definition { expression: Expression, theme: Size, line: Int }

// Each token refers to the next, and the last to the first.
pub data TokenCycle { tokens: List<Size> }

// Both lists have an item for each token.
pub type Theme { pub readonly definitions: List<Definition>, values: List<Value> }
  claim @values.size == @definitions.size
  // **No theme has a cycle.** Each token's references come to an end, and that's its value.
  claim every token in 0..@values.size {
    leads_to(@definitions, token, @values[token], @values.size)
  }

// Says that following references from a token gets to a value, through at most `limit` tokens.
spec fn leads_to(definitions: [Definition], token: Int, value: Value, limit: Int) -> Bool {
  decreases limit

  if limit <= 0 or not 0 <= token < definitions.size { return false }
  match definitions[token].expression {
    :literal(literal) => literal == value
    :token(next) => leads_to(definitions, next, value, limit - 1)
  }
}

proof fn higher_limit(
  definitions: [Definition],
  token: Int,
  value: Value,
  limit: Int,
  higher: Int,
) {
  decreases limit
  require limit <= higher
  claim if leads_to(definitions, token, value, limit) {
    leads_to(definitions, token, value, higher)
  }

  if limit > 0 and 0 <= token < definitions.size and definitions[token].expression is :token(next) {
    higher_limit(definitions, next, value, limit - 1, higher - 1)
  }
}

pub fn Theme.new(take definitions: List<Definition>) -> Theme fails TokenCycle {
  claim if succeeds { result.definitions == old definitions }

  var references = List<(Int, Int)>()
  for token, definition in definitions {
    invariant every each in 0..token {
      if definitions[each].expression is :token(target) { references.has((each, target)) }
    }

    if definition.expression is :token(target) { references.push((token, target)) }
  }

  needs = Graph.from_edges(definitions.size, references) else panic("a token is out of range")
  order = needs.reverse_toposort() catch cycle {
    fail TokenCycle { tokens: cycle.nodes.map(node => Size(node)) }
  }

  // The order puts each token after the one that it refers to, so no placeholder is ever read.
  var values = List.filled(definitions.size, Value.size(0))
  for done, token in order {
    invariant every at in 0..done { leads_to(definitions, order[at], values[order[at]], done) }

    prove every at in 0..done {
      leads_to(definitions, order[at], values[order[at]], done + 1)
    } by {
      higher_limit(definitions, order[at], values[order[at]], done, done + 1)
    }

    values[token] = evaluate(definitions[token].expression, values)
  }

  Theme { definitions, values }
}

pub fn Theme.value_of(self, expression: Expression) -> Value {
  claim match expression {
    :literal(literal) => result == literal
    :token(token) => leads_to(@definitions, token, result, @definitions.size)
  }

  evaluate(expression, @values)
}

fn evaluate(expression: Expression, values: [Value]) -> Value {
  match expression {
    :literal(value) => value
    :token(token) => values[token]
  }
}
