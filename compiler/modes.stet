// Compiles a sheet's modes.

import scan { LineIndex }
import /core/mode { Mode, Modes, keeps_kinds }
import /core/rules { Declaration }
import /syntax/meaning { setting_named }
import /syntax/sheets { ModeBlock, Setting }
import ./errors { error_at }
import ./styles { declaration_of }
import ./tokens { Tokens, number_names }
import ./translation { are_modes, are_token_declarations, declares }

pub fn compile_modes(blocks: [ModeBlock], tokens: Tokens, lines: LineIndex) -> Modes {
  proved require tokens.themes.size > 0
  claim if succeeds { are_modes(result.all, blocks, tokens.names, lines) }
  claim if succeeds {
    every mode in result.all { keeps_kinds(mode.declarations, tokens.themes[0]) }
  }

  var modes = Modes.new()
  for done, block in blocks {
    invariant are_modes(modes.all, blocks[..done], tokens.names, lines)

    if modes.numbers.has(block.name) {
      fail error_at(lines, block.offset, :duplicate_name, "there's already a mode {block.name}")
    }

    modes.add(Mode { name: block.name, declarations: compile_mode(block.settings, tokens, lines) })
  }

  modes
}

// Returns a mode's declarations, by the numbers of their tokens.
fn compile_mode(settings: [Setting], tokens: Tokens, lines: LineIndex) -> Map<Size, Declaration> {
  proved require tokens.themes.size > 0
  claim if succeeds { keeps_kinds(result, tokens.themes[0]) }
  claim if succeeds {
    are_token_declarations(result, settings, tokens.names, lines)
  }

  _ = number_names(settings, lines)
  var declarations = Map<Size, Declaration>()
  for setting in settings {
    token = tokens.number_of(setting.name, setting.offset, lines)
    tokens.check_kind(setting, :token(token), lines)
    declarations[token] = declaration_of(setting, tokens, lines)
  }

  declarations
}
