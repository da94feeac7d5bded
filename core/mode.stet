// A mode changes some tokens, whatever the theme is. Tokens are known here by their numbers.

import ./kinds { Kinds }
import ./rules { Declaration }
import ./widget { ModeName }

// `declarations` is keyed by the token's number.
pub data Mode { name: ModeName, declarations: Map<Size, Declaration> }

// A mode's number is its index in `all`, which is in the sheet's order.
pub type Modes {
  pub readonly all: List<Mode> = [],
  pub readonly numbers: Map<ModeName, Size> = Map(),
}
  claim every number, mode in @all { @numbers.get(mode.name) == number }
  claim every name, number in @numbers { number < @all.size and @all[number].name == name }

pub fn Modes.new() -> Modes { Modes {} }

pub fn Modes.add(edit self, take mode: Mode) {
  proved require not @numbers.has(mode.name)
  claim identical(@all, old @all + [old mode])

  @numbers[mode.name] = @all.size
  @all.push(mode)
}

// Says that each declaration is for a token that exists, and is of that token's kind.
pub spec fn keeps_kinds(declarations: Map<Size, Declaration>, kinds: Kinds) -> Bool {
  every token, declaration in declarations {
    kinds.can_replace(declaration.expression, :token(token))
  }
}
