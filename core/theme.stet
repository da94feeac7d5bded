// A theme gives every token a value. Tokens and themes are known here by their numbers.

import graph { Graph }
import ./value { Value, is_same_kind }

pub type Expression = literal(Value) | token(Size)

// What a token is in some theme. `theme` and `line` say where that was written.
pub data Definition { expression: Expression, theme: Size, line: Int }

// Each token refers to the next, and the last to the first.
pub data TokenCycle { tokens: List<Size> }

// Both lists have an item for each token. The values are those that hold with no mode in effect.
pub type Theme { pub readonly definitions: List<Definition>, values: List<Value> }
  claim @values.size == @definitions.size
  // **No theme has a cycle.** Each token's references come to an end, and that's its value.
  claim every token in 0..@values.size {
    leads_to(@definitions, token, @values[token], @values.size)
  }

// Says that following references from a token gets to a value, through at most `limit` tokens.
pub spec fn leads_to(definitions: [Definition], token: Int, value: Value, limit: Int) -> Bool {
  decreases limit

  if limit <= 0 or not 0 <= token < definitions.size { return false }
  match definitions[token].expression {
    :literal(literal) => literal == value
    :token(next) => leads_to(definitions, next, value, limit - 1)
  }
}

proof fn higher_limit(
  definitions: [Definition],
  token: Int,
  value: Value,
  limit: Int,
  higher: Int,
) {
  decreases limit
  require limit <= higher
  claim if leads_to(definitions, token, value, limit) {
    leads_to(definitions, token, value, higher)
  }

  if limit > 0 and 0 <= token < definitions.size and definitions[token].expression is :token(next) {
    higher_limit(definitions, next, value, limit - 1, higher - 1)
  }
}

pub fn Theme.new(take definitions: List<Definition>) -> Theme fails TokenCycle {
  claim if succeeds { result.definitions == old definitions }

  order = order_tokens(definitions, [])

  // The order puts each token after the one that it refers to, so no placeholder is ever read.
  var values = List.filled(definitions.size, Value.size(0))
  for done, token in order {
    invariant every at in 0..done { leads_to(definitions, order[at], values[order[at]], done) }

    prove every at in 0..done {
      leads_to(definitions, order[at], values[order[at]], done + 1)
    } by {
      higher_limit(definitions, order[at], values[order[at]], done, done + 1)
    }

    values[token] = evaluate(definitions[token].expression, values)
  }

  Theme { definitions, values }
}

// Lists the tokens with each after those that it refers to, by its definition or by one of the
// further references, which go from a token to its target.
pub fn order_tokens(definitions: [Definition], further: [(Int, Int)]) -> List<u32>
    fails TokenCycle {
  claim if succeeds { is_token_order(result, definitions, further) }

  var references = copy further
  for token, definition in definitions {
    invariant every each in 0..token {
      if definitions[each].expression is :token(target) { references.has((each, target)) }
    }

    if definition.expression is :token(target) { references.push((token, target)) }
  }

  needs = Graph.from_edges(definitions.size, references) else panic("a token is out of range")
  needs.reverse_toposort() catch cycle {
    fail TokenCycle { tokens: cycle.nodes.map(node => Size(node)) }
  }
}

pub spec fn is_token_order(order: [u32], definitions: [Definition], further: [(Int, Int)]) -> Bool {
  order.size == definitions.size
    and every token in 0..order.size { comes_before(order, token, order.size) }
    and every at, token in order {
      token < definitions.size
        and (if definitions[token].expression is :token(target) { comes_before(order, target, at) })
        and every reference in further {
          if reference.0 == token { comes_before(order, reference.1, at) }
        }
    }
}

pub spec fn comes_before(order: [u32], token: Int, end: Int) -> Bool {
  any at in 0..min(end, order.size) { order[at] == token }
}

// This is none if the expression names a token that doesn't exist.
pub spec fn Theme.lookup(self, expression: Expression) -> Value? {
  match expression {
    :literal(value) => value
    :token(token) => @values.get(token)
  }
}

// Says that both expressions are colors, or that both are sizes.
pub spec fn Theme.can_replace(self, expression: Expression, replaced: Expression) -> Bool {
  @lookup(expression) is some(value)
    and @lookup(replaced) is some(other)
    and is_same_kind(value, other)
}

// Says that each definition is of its token's kind, going by this theme's values.
pub spec fn Theme.allows(self, definitions: [Definition]) -> Bool {
  definitions.size == @definitions.size and every token, definition in definitions {
    @can_replace(definition.expression, :token(token))
  }
}

pub proof fn allows_its_own(theme: Theme) {
  claim theme.allows(theme.definitions)

  prove every token, definition in theme.definitions {
    theme.lookup(definition.expression) == theme.lookup(:token(token))
  } by {
    same_value(theme, token)
  }
}

// A token has the value of what it's defined as.
pub proof fn same_value(theme: Theme, token: Size) {
  require token < theme.definitions.size
  claim theme.lookup(theme.definitions[token].expression) == theme.lookup(:token(token))

  count = theme.values.size
  if theme.definitions[token].expression is :token(next) and next < count {
    one_end(theme.definitions, next, theme.values[token], count - 1, theme.values[next], count)
  }
}

proof fn one_end(
  definitions: [Definition],
  token: Int,
  a: Value,
  a_limit: Int,
  b: Value,
  b_limit: Int,
) {
  decreases a_limit
  require leads_to(definitions, token, a, a_limit) and leads_to(definitions, token, b, b_limit)
  claim a == b

  if definitions[token].expression is :token(next) {
    one_end(definitions, next, a, a_limit - 1, b, b_limit - 1)
  }
}

pub fn Theme.value_of(self, expression: Expression) -> Value {
  proved require @lookup(expression) is not none
  claim result == @lookup(expression)
  claim match expression {
    :literal(literal) => result == literal
    :token(token) => leads_to(@definitions, token, result, @definitions.size)
  }

  evaluate(expression, @values)
}

fn evaluate(expression: Expression, values: [Value]) -> Value {
  proved require if expression is :token(token) { token < values.size }

  match expression {
    :literal(value) => value
    :token(token) => values[token]
  }
}
