// Says in words why a property has its value.

part of style_resolver

// Explains one property of a path's last widget, in a few lines that are meant for people.
export fn Sheet.explain(self, path: [Widget], property_name: Str) -> Text fails ResolveError {
  claim never panics
  claim terminates

  style = @resolve(path)
  number = style.properties.find_where(each => each.name == property_name)
    else fail :unknown_property(property_name)
  property = style.properties[number]

  var text = "{property.name} is {property.value} in theme {style.theme}"
  modes = style.modes.map(each => "{each.mode} from {widget_text(path, each.depth)}")
  if not modes.is_empty() { text.add(" with {modes.join(", ")}") }
  text.add("\n  {origin_text(property.origin, path)}\n")
  for step in property.origin.tokens {
    source = if step.mode is some(mode) { "mode {mode}" } else { "theme {step.theme}" }
    text.add("  through ${step.name}, from {source} on line {step.line}\n")
  }

  passed = @cascade.passed_states
  for line in passing_lines(path, passed) { text.add("  {line}\n") }
  seen: [Widget] = if passed.is_empty() { path } else { pass_down(path, passed) }
  for line in @rival_lines(seen, number) { text.add("  {line}\n") }
  states = property.depends_on.map(each => "{each.state} of {widget_text(path, each.depth)}")
  text + "  depends on {if states.is_empty() { "no state" } else { states.join(", ") }}\n"
}

fn origin_text(origin: Origin, path: [Widget]) -> Text {
  rule =
    origin.rule else return "no rule applies, so it has its initial value from line {origin.line}"
  source = "set by `{rule.selector}` on line {origin.line}"
  if rule.depth == path.size - 1 { return source }
  "inherited from {widget_text(path, rule.depth)}, where it's {source}"
}

fn widget_text(path: [Widget], depth: Size) -> Text { "{path[depth].type_name}[{depth}]" }

// Names the nearest widget that has each passed state, unless that's the path's last one.
fn passing_lines(path: [Widget], passed: Set<Text>) -> List<Text> {
  if passed.is_empty() { return [] }

  var nearest = Map<Str, Size>()
  for depth, widget in path {
    invariant every _, at in nearest { at < path.size }

    for state in widget.states { nearest[state] = depth }
  }

  passed.filter_map(state => {
    depth = try nearest.get(state)
    if depth == path.size - 1 { return none }
    "{state} passes down from {widget_text(path, depth)}"
  })
}

// Describes, from the strongest down, the rules that outrank the winner but lack the right states
// or need impossible ones, and those that match but lose.
fn Sheet.rival_lines(self, seen: [Widget], property: Size) -> List<Text> {
  var candidates = @cascade.candidates(seen)
  winner = @cascade.winners(seen, candidates)[property]
  candidates.sort()
  candidates.dedup()

  var lines = List<Text>(), could_stronger_match = false
  for candidate in reverse candidates {
    rule = @cascade.rules.all[candidate.rule]
    declaration = rule.declarations.get(property) else continue
    if candidate == winner or not @cascade.reaches(candidate, property, seen) { continue }

    rival = "`{rule.selector_text}` on line {declaration.line}"
    widget = widget_text(seen, candidate.depth)
    if winner is some(best) and candidate < best {
      if rule.selector.matches(seen, candidate.depth) {
        lines.push("{rival} matches {widget}, but {why_beaten(candidate, best)}")
      }
    } else if not rule.selector.tested_states(seen, candidate.depth).is_empty() {
      if rule.selector.clashing_state(@cascade.passed_states) is some(state) {
        lines.push("{rival} can never match {widget}, since it needs {state} both on and off")
      } else {
        // The states that make this one match may do the same for a stronger one.
        caveat = if could_stronger_match { ", unless a stronger rule matched too" } else { "" }
        lines.push("{rival} would win if states made it match {widget}{caveat}")
        could_stronger_match = true
      }
    }
  }

  lines
}

fn why_beaten(loser: Candidate, winner: Candidate) -> Str {
  if loser.depth < winner.depth { return "is farther away" }
  if loser.specificity < winner.specificity { "is less specific" } else { "comes earlier" }
}
