// Compiles a sheet's modes.

import scan { LineIndex }
import /core/loops { Loop, first_loop, has_no_loop }
import /core/mode { Mode, Modes, keeps_kinds }
import /core/rules { Declaration }
import /syntax/sheets { ModeBlock, Setting }
import ./errors { CompileError, error_at }
import ./tokens { Tokens, cycle_text, refuse_repeated_names }
import ./translation { are_modes, are_token_declarations }

pub fn compile_modes(blocks: [ModeBlock], tokens: Tokens, lines: LineIndex) -> Modes {
  proved require tokens.themes.size > 0
  claim if succeeds { are_modes(result.all, blocks, tokens.names, lines) }
  claim if succeeds {
    every mode in result.all { keeps_kinds(mode.declarations, tokens.kinds) }
  }

  claim if succeeds {
    every theme in tokens.themes { has_no_loop(theme.definitions, result.all) }
  }

  var modes = Modes.new()
  for block in blocks {
    if modes.numbers.has(block.name) {
      fail error_at(lines, block.offset, :duplicate_name, "there's already a mode {block.name}")
    }

    modes.add(Mode { name: block.name, declarations: compile_mode(block.settings, tokens, lines) })
  }

  if first_loop(tokens.themes, modes.all) is some(found) {
    fail loop_error(found, blocks, tokens, lines)
  }

  modes
}

// Returns a mode's declarations, by the numbers of their tokens.
fn compile_mode(settings: [Setting], tokens: Tokens, lines: LineIndex) -> Map<Size, Declaration> {
  proved require tokens.themes.size > 0
  claim if succeeds { keeps_kinds(result, tokens.kinds) }
  claim if succeeds {
    are_token_declarations(result, settings, tokens.names, lines)
  }

  refuse_repeated_names(settings, lines)
  var declarations = Map<Size, Declaration>()
  for setting in settings {
    token = tokens.number_of(setting.name, setting.offset, lines)
    tokens.check_kind(setting, :token(token), lines)
    declarations[token] = tokens.declaration(setting, lines)
  }

  declarations
}

// Names each mode that has one of a loop's links, and blames the last of those settings.
fn loop_error(found: Loop, blocks: [ModeBlock], tokens: Tokens, lines: LineIndex) -> CompileError {
  names = found.tokens.map(token => tokens.names[token])
  var targets = Map<Text, Text>()
  for at, name in names { targets[name] = names[(at + 1) % names.size] }

  var suppliers = List<Text>(), culprit: Size? = none
  for block in blocks {
    link = block.settings.last_where(setting => {
      setting.term is :token(target) and targets.get(setting.name) == target
    }) else continue

    suppliers.push("{block.name}")
    culprit = link.offset
  }

  theme = tokens.theme_names[found.theme]
  message = "theme {theme} has a token cycle with {suppliers.join(", ")}: {cycle_text(names)}"
  error_at(lines, culprit else panic("a theme has no cycle of its own"), :token_cycle, message)
}
