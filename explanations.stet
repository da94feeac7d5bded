// Says in words why a property has its value.

part of style_resolver

// Explains one property of a path's last widget, in a few lines that are meant for people.
export fn Sheet.explain(self, path: [Widget], property_name: Str) -> Text fails ResolveError {
  claim never panics
  claim terminates

  style = @resolve(path)
  number = style.properties.find_where(each => each.name == property_name)
    else fail :unknown_property(property_name)
  property = style.properties[number]

  var text = "{property.name} is {property.value} in theme {style.theme}"
  modes = style.modes.map(each => "{each.mode} from {widget_text(path, each.depth)}")
  if not modes.is_empty() { text.add(" with {modes.join(", ")}") }
  text.add("\n  {origin_text(property.origin, path)}\n")
  for step in property.origin.tokens {
    source = if step.mode is some(mode) { "mode {mode}" } else { "theme {step.theme}" }
    text.add("  through ${step.name}, from {source} on line {step.line}\n")
  }

  passed = @cascade.passed_states
  for line in passing_lines(path, passed) { text.add("  {line}\n") }
  seen = SeenPath(path, passed).widgets()
  for line in @rival_lines(@rivals(seen, number), path) { text.add("  {line}\n") }
  states = property.depends_on.map(each => "{each.state} of {widget_text(path, each.depth)}")
  text + "  depends on {if states.is_empty() { "no state" } else { states.join(", ") }}\n"
}

fn origin_text(origin: Origin, path: [Widget]) -> Text {
  rule =
    origin.rule else return "no rule applies, so it has its initial value from line {origin.line}"
  source = "set by `{rule.selector}` on line {origin.line}"
  if rule.depth == path.size - 1 { return source }
  "inherited from {widget_text(path, rule.depth)}, where it's {source}"
}

fn widget_text(path: [Widget], depth: Size) -> Text { "{path[depth].type_name}[{depth}]" }

// Names the nearest widget that has each passed state, unless that's the path's last one.
fn passing_lines(path: [Widget], passed: Set<Text>) -> List<Text> {
  if passed.is_empty() { return [] }

  var nearest = Map<Str, Size>()
  for depth, widget in path {
    invariant every _, at in nearest { at < path.size }

    for state in widget.states { nearest[state] = depth }
  }

  passed.filter_map(state => {
    depth = try nearest.get(state)
    if depth == path.size - 1 { return none }
    "{state} passes down from {widget_text(path, depth)}"
  })
}

// A rule that's worth mentioning beside the winner. `line` is where it sets the property.
data Rival { candidate: Candidate, line: Int, standing: Standing }

type Standing =
  // It matches, but loses to this winner.
  | beaten_by(Candidate)
  // It outranks the winner, and would match in other states.
  | lacks_states
  // It outranks the winner, but needs this state both on and off.
  | clashes(Str)

// Lists a property's rivals from the strongest down.
fn Sheet.rivals(self, seen: [Widget], property: Size) -> List<Rival> {
  from self
  proved require property < @cascade.properties.size
  claim every rival in result { is_genuine(@cascade, seen, rival.candidate) }
  claim never panics

  var candidates = @cascade.candidates(seen)
  winner = @cascade.winners(seen, candidates)[property]
  candidates.sort()
  candidates.dedup()

  var rivals = List<Rival>()
  for candidate in reverse candidates {
    declaration = @cascade.rules.all[candidate.rule].declarations.get(property) else continue
    if candidate == winner or not @cascade.reaches(candidate, property, seen) { continue }
    standing = @standing(candidate, winner, seen) else continue
    rivals.push(Rival { candidate, line: declaration.line, standing })
  }

  rivals
}

// Says why a candidate isn't the winner, or returns none if it isn't worth mentioning.
fn Sheet.standing(self, candidate: Candidate, winner: Candidate?, seen: [Widget]) -> Standing? {
  from self

  selector = @cascade.rules.all[candidate.rule].selector
  if winner is some(best) and candidate < best {
    return if selector.matches(seen, candidate.depth) { :beaten_by(best) } else { none }
  }

  // This one would have won if it matched. So it can only fit if it tests a state, which is much
  // quicker to find out.
  if not (selector.tests_any_state() and selector.fits(seen, candidate.depth)) { return none }
  state = selector.clashing_state(@cascade.passed_states) else return :lacks_states
  :clashes(state)
}

// Words a line for each rival. They have to come from the strongest down.
fn Sheet.rival_lines(self, rivals: [Rival], path: [Widget]) -> List<Text> {
  first_possible = rivals.find_where(rival => rival.standing is :lacks_states)
  List.filled_by(rivals.size, rank => {
    Rival { candidate, line, standing } = rivals[rank]
    rule = "`{@cascade.rules.all[candidate.rule].selector_text}` on line {line}"
    widget = widget_text(path, candidate.depth)
    match standing {
      :beaten_by(winner) => "{rule} matches {widget}, but {why_beaten(candidate, winner)}"
      :clashes(state) => "{rule} can never match {widget}, since it needs {state} both on and off"
      :lacks_states => {
        // The states that make this one match may do the same for a stronger one.
        caveat = if rank == first_possible { "" } else { ", unless a stronger rule matched too" }
        "{rule} would win if states made it match {widget}{caveat}"
      }
    }
  })
}

fn why_beaten(loser: Candidate, winner: Candidate) -> Str {
  if loser.depth < winner.depth { return "is farther away" }
  if loser.specificity < winner.specificity { "is less specific" } else { "comes earlier" }
}
