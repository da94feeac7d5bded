// A slow, plain resolver that's written from the spec, and calls nothing of the library's. It goes
// by names, and looks everything up in the draft each time.

import /core/widget { Widget }
import ./drafts { Draft, Mode, Property, Setting, Step }

fn has_name(test: (Text, Text), widget: Widget) -> Bool {
  (sigil, name) = test
  match sigil {
    "" => widget.type_name == name
    "#" => widget.id == name
    else => widget.classes.has(name)
  }
}

// Lists the depths of the widgets that can switch a state on for the one at `depth`.
fn switches(draft: Draft, state: Str, depth: Int) -> List<Int> {
  if not draft.pass_downs.any(line => line.state == state) { return [depth] }
  List.filled_by(depth + 1, at => at)
}

fn passes(draft: Draft, test: (Text, Text), path: [Widget], depth: Int) -> Bool {
  if not is_state(test) { return has_name(test, path[depth]) }
  (sigil, state) = test
  switches(draft, state, depth).any(at => path[at].states.has(state)) == (sigil == ":")
}

fn is_state(test: (Text, Text)) -> Bool { test.0.starts_with(":") }

// Lists every way to give each step a depth, whatever the states are.
fn placements(steps: [Step], path: [Widget], depth: Int) -> List<List<Int>> {
  last = steps[steps.size - 1]
  if not last.tests.all(test => is_state(test) or has_name(test, path[depth])) { return [] }
  if steps.size == 1 { return [[depth]] }

  var found = List<List<Int>>()
  for above in 0..depth {
    if last.is_child and above != depth - 1 { continue }
    for start in placements(steps[..steps.size - 1], path, above) { found.push(start + [depth]) }
  }

  found
}

fn is_match(draft: Draft, steps: [Step], path: [Widget], depth: Int) -> Bool {
  placements(steps, path, depth).any(depths => {
    every at in 0..depths.size {
      steps[at].tests.all(test => passes(draft, test, path, depths[at]))
    }
  })
}

fn weight(steps: [Step]) -> Int {
  steps.sum(step => step.tests.sum(test => match test.0 {
    "#" => 10_000
    "" => 1
    else => 100
  }))
}

// Prints each step's type, id, classes and states, in that order.
fn printed(steps: [Step]) -> Text {
  var text = ""
  for index, step in steps {
    if index > 0 {
      text.add(if step.is_child { " > " } else { " " })
    }

    if step.tests.is_empty() { text.add("*") }
    for sigil in ["", "#", ".", ":"] {
      for test in step.tests {
        if test.0.trim_suffix("!") == sigil { text.add(test.0 + test.1) }
      }
    }
  }

  text
}

// One selector of a block that sets a property, tried on the widget at some depth.
data Attempt { depth: Int, number: Int, steps: List<Step>, setting: Setting }

// Lists the attempts from the strongest down, on the widget and then perhaps on each ancestor.
fn attempts(draft: Draft, path: [Widget], property: Property) -> List<Attempt> {
  var found = List<Attempt>(), number = 0
  for block in draft.blocks {
    for steps in block.selectors {
      if block.settings.first_where(each => each.name == property.initial.name) is some(setting) {
        for depth in 0..path.size {
          if property.is_inherited or depth == path.size - 1 {
            found.push(Attempt { depth, number, steps, setting })
          }
        }
      }

      number += 1
    }
  }

  found.sorted_by(each => (-each.depth, -weight(each.steps), -each.number))
}

fn Attempt.states(self, draft: Draft, path: [Widget]) -> List<(Int, Text)> {
  var states = List<(Int, Text)>()
  for depths in placements(@steps, path, @depth) {
    for at, step in @steps {
      for test in step.tests.filter(is_state) {
        for depth in switches(draft, test.1, depths[at]) { states.push((depth, test.1)) }
      }
    }
  }

  states
}

pub fn theme_of(path: [Widget]) -> Text {
  var theme = "base"
  for widget in path {
    if widget.theme is some(name) { theme = name }
  }

  theme
}

// Lists the modes in effect in the draft's order, each with the depth of the widget that names it.
pub fn modes_of(draft: Draft, path: [Widget]) -> List<(Mode, Int)> {
  var found = List<(Mode, Int)>()
  for mode in draft.modes {
    var depth: Int? = none
    for at, widget in path {
      for named in widget.modes {
        if named.axis == mode.axis {
          depth = if named.name == mode.name { at } else { none }
        }
      }
    }

    if depth is some(at) { found.push((mode, at)) }
  }

  found
}

// Returns what a token is in a theme, and the name of the theme that says so.
pub fn definition(draft: Draft, theme: Str, token: Str) -> (Setting, Text)? {
  if theme == "base" {
    return (try draft.tokens.first_where(each => each.name == token), "base")
  }

  block = try draft.themes.first_where(each => each.name == theme)
  if block.settings.first_where(each => each.name == token) is some(own) { return (own, theme) }
  definition(draft, block.parent else "base", token)
}

// Lists the settings that hold in a theme, and those of every mode.
pub fn links_in(draft: Draft, theme: Str) -> List<Setting> {
  draft.tokens.filter_map(token => definition(draft, theme, token.name)?.0)
    + draft.modes.flat_map(mode => mode.settings)
}

// Returns whether some of the links lead from a setting back to its own token.
pub fn is_on_loop(links: [Setting], setting: Setting) -> Bool {
  var reached: List<Text> = [setting.term]
  for _ in links {
    for link in links {
      if reached.has("${link.name}") { reached.push_unique(link.term) }
    }
  }

  reached.has("${setting.name}")
}

pub fn first_looping_theme(draft: Draft) -> Text? {
  for theme in ["base"] + draft.themes.map(each => each.name) {
    links = links_in(draft, theme)
    if links.any(link => is_on_loop(links, link)) { return theme }
  }

  none
}

// Returns what a token is for a widget, and words such as "theme dark" for what says so.
fn definition_for(draft: Draft, path: [Widget], token: Str) -> (Setting, Text)? {
  (setting, theme) = try definition(draft, theme_of(path), token)
  var found = (setting, "theme {theme}")
  for (mode, _) in modes_of(draft, path) {
    for own in mode.settings {
      if own.name == token { found = (own, "mode {mode.axis}={mode.name}") }
    }
  }

  found
}

// Each step is a token's name, its theme or mode, and a line.
pub data Trail { steps: List<(Text, Text, Int)>, value: Text }

// Follows a term to its value. It returns none if a token is unknown or comes round again.
pub fn follow(draft: Draft, path: [Widget], term: Str) -> Trail? {
  var trail = Trail { steps: [], value: term }
  while trail.value.starts_with("$") {
    (setting, owner) = try definition_for(draft, path, trail.value[1..])
    if trail.steps.any(step => step.0 == setting.name) { return none }
    trail.steps.push((setting.name, owner, setting.line))
    trail.value = setting.term
  }

  trail
}

// `rule` has the winner's selector, the depth where it matched and its number.
pub data Answer {
  name: Text,
  rule: (Text, Int, Int)?,
  line: Int,
  trail: Trail,
  states: List<(Int, Text)>,
}

pub fn answer(draft: Draft, path: [Widget], property: Property) -> Answer {
  var states = Set<(Int, Text)>(), setting = property.initial, rule: (Text, Int, Int)? = none
  for attempt in attempts(draft, path, property) {
    states.extend(attempt.states(draft, path))
    if is_match(draft, attempt.steps, path, attempt.depth) {
      setting = attempt.setting
      rule = (printed(attempt.steps), attempt.depth, attempt.number)
      break
    }
  }

  trail = follow(draft, path, setting.term) else panic("the draft has no mistakes")
  Answer { name: setting.name, rule, line: setting.line, trail, states: states.keys().sorted() }
}

// Lists from left to right each `:!s` whose step has `:s` too, or comes after one that passes it
// down.
fn clashes(draft: Draft, steps: [Step]) -> List<Text> {
  var states = List<Text>()
  for at, step in steps {
    for (sigil, state) in step.tests {
      if sigil == ":!"
          and switches(draft, state, at).any(other => steps[other].tests.has((":", state))) {
        states.push(state)
      }
    }
  }

  states
}

// Says what became of each attempt but the winner, leaving out those that don't fit the path, and
// weaker ones that don't match.
fn rival_lines(draft: Draft, path: [Widget], property: Property) -> List<Text> {
  var lines = List<Text>(), winner: Attempt? = none
  for attempt in attempts(draft, path, property) {
    rival = "`{printed(attempt.steps)}` on line {attempt.setting.line}"
    widget = label(path, attempt.depth)
    if not is_match(draft, attempt.steps, path, attempt.depth) {
      if winner is none and not placements(attempt.steps, path, attempt.depth).is_empty() {
        if clashes(draft, attempt.steps).first() is some(state) {
          lines.push("{rival} can never match {widget}, since it needs {state} both on and off")
          continue
        }

        is_first = not lines.any(line => line.contains("would win"))
        ending = if is_first { "" } else { ", unless a stronger rule matched too" }
        lines.push("{rival} would win if states made it match {widget}{ending}")
      }
    } else if winner is some(best) {
      reason = if attempt.depth != best.depth {
        "is farther away"
      } else if weight(attempt.steps) == weight(best.steps) {
        "comes earlier"
      } else {
        "is less specific"
      }

      lines.push("{rival} matches {widget}, but {reason}")
    } else {
      winner = attempt
    }
  }

  lines
}

fn label(path: [Widget], depth: Int) -> Text { "{path[depth].type_name}[{depth}]" }

pub fn explanation(draft: Draft, path: [Widget], property: Property) -> Text {
  found = answer(draft, path, property)
  var lines: List<Text> = ["{found.name} is {found.trail.value} in theme {theme_of(path)}"]
  for at, (mode, depth) in modes_of(draft, path) {
    lines[0].add(
      "{if at == 0 { " with" } else { "," }} {mode.axis}={mode.name} from {label(path, depth)}"
    )
  }

  if found.rule is some((selector, depth, _)) {
    is_own = depth == path.size - 1
    start = if is_own { "" } else { "inherited from {label(path, depth)}, where it's " }
    lines.push("{start}set by `{selector}` on line {found.line}")
  } else {
    lines.push("no rule applies, so it has its initial value from line {found.line}")
  }

  for (token, owner, line) in found.trail.steps {
    lines.push("through ${token}, from {owner} on line {line}")
  }

  for each in draft.pass_downs {
    holders =
      switches(draft, each.state, path.size - 1).filter(depth => path[depth].states.has(each.state))
    if not holders.has(path.size - 1) and holders.max() is some(nearest) {
      lines.push("{each.state} passes down from {label(path, nearest)}")
    }
  }

  lines.append(rival_lines(draft, path, property))
  states = found.states.map(((depth, state)) => "{state} of {label(path, depth)}")
  lines.push(
    if states.is_empty() { "depends on no state" } else { "depends on " + states.join(", ") }
  )
  lines.join("\n  ") + "\n"
}
