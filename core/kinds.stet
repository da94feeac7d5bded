// A token is a color or a size, and is the same kind in every theme and mode. Tokens are known here
// by their numbers.

import ./theme { Definition, Expression, is_token_order }
import ./value { ValueKind }

pub data Kinds { of_tokens: List<ValueKind> = [] }

// Gives each token the kind of the value that its references end at.
pub fn Kinds.new(definitions: [Definition], order: [u32]) -> Kinds {
  proved require is_token_order(order, definitions, [])
  claim result.allows(definitions)

  // The order puts each token after the one that it refers to, so no placeholder is ever read.
  var kinds = Kinds { of_tokens: List.filled(definitions.size, ValueKind.size) }
  for done, token in order {
    invariant every at in 0..done {
      kinds.can_replace(definitions[order[at]].expression, :token(order[at]))
    }

    kinds.of_tokens[token] = kinds.kind_of(definitions[token].expression)
  }

  kinds
}

pub fn Kinds.kind_of(self, expression: Expression) -> ValueKind {
  proved require @lookup(expression) is not none
  claim result == @lookup(expression)

  match expression {
    :literal(value) => value.kind()
    :token(token) => @of_tokens[token]
  }
}

// This is none if the expression names a token that doesn't exist.
pub spec fn Kinds.lookup(self, expression: Expression) -> ValueKind? {
  match expression {
    :literal(:color(_)) => :color
    :literal(:size(_)) => :size
    :token(token) => @of_tokens.get(token)
  }
}

// Says that both expressions are colors, or that both are sizes.
pub spec fn Kinds.can_replace(self, expression: Expression, replaced: Expression) -> Bool {
  @lookup(expression) is some(kind) and @lookup(replaced) == kind
}

// Says that there's a definition for each token, and that it's of that token's kind.
pub spec fn Kinds.allows(self, definitions: [Definition]) -> Bool {
  definitions.size == @of_tokens.size and every token, definition in definitions {
    @can_replace(definition.expression, :token(token))
  }
}
