// Random sheets and paths. They have few names, so that rules and themes often compete.

import random { Rng }
import /core/widget { ModeName, Widget }

pub const state_names: List<Text> = ["hover", "focus"]
const type_names: List<Text> = ["A", "B"]
const class_names: List<Text> = ["x", "y", "A"]  // A class may be spelled like a type or an id.
const id_names: List<Text> = ["x", "z"]
pub const axis_names: List<Text> = ["a", "b", "m0"]
pub const mode_names: List<Text> = ["a", "m0"]  // A mode may be spelled like an axis or a theme.

// A name that starts with c is for a color, and any other is for a size.
pub const token_names: List<Text> = ["s0", "s1", "s2", "c0", "c1"]
pub const property_names: List<Text> = ["size", "s0", "color"]

// Each test is a sigil and a name, as in (".", "x"). A type has no sigil.
pub data Step { is_child: Bool, tests: List<(Text, Text)> }

// A term is spelled as a value is printed, or else as in `$s0`. Lines are filled in by `write`.
pub data Setting { name: Text, term: Text, line: Int = 0 }
pub data Theme { name: Text, parent: Text?, settings: List<Setting>, line: Int = 0 }
pub data Mode { axis: Text, name: Text, settings: List<Setting>, line: Int = 0 }
pub data Property { initial: Setting, is_inherited: Bool }
pub data PassDown { state: Text, line: Int = 0 }
pub data Block { selectors: List<List<Step>>, settings: List<Setting> }

// A sheet, before it's written out as text.
pub data Draft {
  tokens: List<Setting>,
  themes: List<Theme>,
  modes: List<Mode>,
  properties: List<Property>,
  pass_downs: List<PassDown>,
  blocks: List<Block>,
}

pub type ItemKind = token | theme | mode | property | pass_down | block

// Writes the items with their six kinds mixed together, and each setting on a line of its own.
pub fn Draft.write(edit self, edit rng: Rng) -> Text {
  var kinds = @tokens.map(_ => ItemKind.token)
    + @themes.map(_ => ItemKind.theme)
    + @modes.map(_ => ItemKind.mode)
    + @properties.map(_ => ItemKind.property)
    + @pass_downs.map(_ => ItemKind.pass_down)
    + @blocks.map(_ => ItemKind.block)
  rng.shuffle(edit kinds)

  var lines = List<Text>()
  for at, kind in kinds {
    number = kinds[..at].count(earlier => earlier == kind)
    match kind {
      :token => write_setting(edit lines, "@token", edit @tokens[number])
      :property => {
        keyword = if @properties[number].is_inherited { "@inherited" } else { "@property" }
        write_setting(edit lines, keyword, edit @properties[number].initial)
      }
      :theme => {
        edit theme = @themes[number]
        theme.line = lines.size + 1
        parent = theme.parent.map(name => " extends {name}") else ""
        write_block(edit lines, "@theme {theme.name}{parent}", edit theme.settings)
      }
      :mode => {
        edit mode = @modes[number]
        mode.line = lines.size + 1
        write_block(edit lines, "@mode {mode.axis}={mode.name}", edit mode.settings)
      }
      :pass_down => {
        lines.push("@pass-down {@pass_downs[number].state};")
        @pass_downs[number].line = lines.size
      }
      :block => {
        heading = @blocks[number].selectors.map(steps => spelled(steps)).join(", ")
        write_block(edit lines, heading, edit @blocks[number].settings)
      }
    }
  }

  lines.join("\n")
}

fn write_setting(edit lines: List<Text>, keyword: Str, edit setting: Setting) {
  lines.push("{keyword} {setting.name}: {setting.term};")
  setting.line = lines.size
}

fn write_block(edit lines: List<Text>, heading: Str, edit settings: List<Setting>) {
  lines.push("{heading} \{")
  for edit setting in settings { write_setting(edit lines, "", edit setting) }
  lines.push("}")
}

fn spelled(steps: [Step]) -> Text {
  var text = ""
  for index, step in steps {
    if index > 0 and step.is_child { text.add("> ") }
    if not step.tests.any(test => test.0 == "") { text.add("*") }
    text.add(step.tests.map(test => test.0 + test.1).join("") + " ")
  }

  text
}

pub fn one_of(edit rng: Rng, names: [Text]) -> Text { names[rng.below(names.size)] }

fn some_of(edit rng: Rng, names: [Text]) -> List<Text> {
  rng.sample(names, rng.below(names.size + 1))
}

fn random_step(edit rng: Rng) -> Step {
  var tests = List<(Text, Text)>()
  if rng.below(2) == 0 { tests.push(("", one_of(edit rng, type_names))) }
  if rng.below(8) == 0 { tests.push(("#", one_of(edit rng, id_names))) }
  for _ in 0..2 {
    if rng.below(6) == 0 { tests.push((".", one_of(edit rng, class_names))) }
    if rng.below(4) == 0 {
      tests.push((one_of(edit rng, [":", ":!"]), one_of(edit rng, state_names)))
    }
  }

  Step { is_child: rng.below(2) == 0, tests }
}

// Gives a name a value of its kind, or else one of the tokens that are of its kind.
pub fn random_setting(edit rng: Rng, name: Str, tokens: [Text]) -> Setting {
  is_color = name.starts_with("c")
  fitting = tokens.filter(token => token.starts_with("c") == is_color)
  if rng.below(3) > 0 and rng.choice(fitting) is some(token) {
    return Setting { name, term: "${token}" }
  }

  number = rng.below(100_000)
  Setting { name, term: if is_color { "#{number.zero_pad(6)}" } else { "{number}px" } }
}

// A token only refers to those that sort after it, so there's no cycle.
fn random_definitions(edit rng: Rng, names: [Text]) -> List<Setting> {
  names.map(name => random_setting(edit rng, name, token_names.filter(token => token > name)))
}

fn random_theme(edit rng: Rng, number: Int) -> Theme {
  parents = List<Text>.filled_by(number + 1, at => if at == 0 { "base" } else { "m{at - 1}" })
  Theme {
    name: "m{number}",
    parent: if rng.below(4) > 0 { one_of(edit rng, parents) } else { none },
    settings: random_definitions(edit rng, some_of(edit rng, token_names)),
  }
}

fn random_modes(edit rng: Rng) -> List<Mode> {
  var modes = List<Mode>()
  for axis in axis_names {
    for name in some_of(edit rng, mode_names) {
      settings = random_definitions(edit rng, some_of(edit rng, token_names))
      modes.push(Mode { axis, name, settings })
    }
  }

  rng.shuffle(edit modes)
  modes
}

fn random_block(edit rng: Rng) -> Block {
  selector_count = if rng.below(4) == 0 { rng.between(2, 8) } else { 1 }
  Block {
    selectors: List.filled_by(selector_count, _ => {
      List.filled_by(1 + rng.below(4), _ => random_step(edit rng))
    }),
    settings: some_of(edit rng, property_names)
      .map(name => { random_setting(edit rng, name, token_names) }),
  }
}

// Returns a sheet that has no mistakes.
pub fn random_draft(edit rng: Rng) -> Draft {
  Draft {
    tokens: random_definitions(edit rng, rng.sample(token_names, token_names.size)),
    themes: List.filled_by(rng.below(6), number => random_theme(edit rng, number)),
    modes: random_modes(edit rng),
    properties: rng.sample(property_names, property_names.size).map(name => Property {
      initial: random_setting(edit rng, name, token_names),
      is_inherited: rng.below(3) > 0,
    }),
    pass_downs: some_of(edit rng, state_names).map(state => PassDown { state }),
    blocks: List.filled_by(rng.below(12), _ => random_block(edit rng)),
  }
}

// Returns a path on which any widget may name one of the draft's themes, and some of its modes.
pub fn Draft.random_path(self, edit rng: Rng, max_size: Int) -> List<Widget> {
  themes = @themes.map(theme => theme.name) + ["base"]
  modes = @modes.map(mode => ModeName { axis: mode.axis, name: mode.name })
  List.filled_by(1 + rng.below(max_size), _ => Widget {
    type_name: one_of(edit rng, type_names),
    id: if rng.below(2) == 0 { one_of(edit rng, id_names) } else { none },
    classes: some_of(edit rng, class_names),
    states: some_of(edit rng, state_names),
    theme: if rng.below(3) == 0 { one_of(edit rng, themes) } else { none },
    modes: rng.sample(modes, min(modes.size, max(0, rng.between(-3, 3)))),
  })
}

// Does what a toolkit would have to without the `@pass-down` lines.
pub fn Draft.copy_states(self, take path: List<Widget>) -> List<Widget> {
  for line in @pass_downs {
    for depth in 1..path.size {
      if path[depth - 1].states.has(line.state) { path[depth].states.push_unique(line.state) }
    }
  }

  path
}

// Returns the path with each combination of its widgets' states.
pub fn with_any_states(path: [Widget]) -> List<List<Widget>> {
  var paths: List<List<Widget>> = [copy path]
  for depth in 0..path.size {
    for state in state_names { paths += paths.map(each => with_toggled(each, depth, state)) }
  }

  paths
}

fn with_toggled(take path: List<Widget>, depth: Size, state: Str) -> List<Widget> {
  edit states = path[depth].states
  if states.has(state) { states.retain(each => each != state) } else { states.push(state) }
  path
}
