// A slow, plain resolver that's written from the spec, and calls nothing of the library's. It has
// few names, so that random rules often compete.

import random { Rng }
import /core/widget { Widget }

pub const state_names: List<Text> = ["hover", "focus"]
const type_names: List<Text> = ["A", "B"]
const class_names: List<Text> = ["x", "y", "A"]  // A class may be spelled like a type or an id.
const id_names: List<Text> = ["x", "z"]

// Properties p0 and p1 are inherited, and p2 isn't.
pub const property_count = 3
const declarations = "@inherited p0: 0; @inherited p1: 0; @property p2: 0;"

// Each test is a sigil and a name, as in (".", "x"). A type has no sigil.
data Step { is_child: Bool, tests: List<(Text, Text)> }

// Rule number n sets its properties to n + 1 pixels, on line n + 2.
pub data ModelRule { steps: List<Step>, properties: List<Int> }

pub fn source_of(rules: [ModelRule]) -> Text {
  var source: Text = declarations
  for number, rule in rules {
    source.add("\n")
    for index, step in rule.steps {
      if index > 0 and step.is_child { source.add("> ") }
      if not step.tests.any(test => test.0 == "") { source.add("*") }
      source.add(step.tests.map(test => test.0 + test.1).join("") + " ")
    }

    source.add("\{ {rule.properties.map(property => "p{property}: {number + 1}px;").join(" ")} }")
  }

  source
}

fn passes(test: (Text, Text), widget: Widget) -> Bool {
  (sigil, name) = test
  match sigil {
    "" => widget.type_name == name
    "#" => widget.id == name
    "." => widget.classes.has(name)
    ":" => widget.states.has(name)
    else => not widget.states.has(name)
  }
}

fn is_state(test: (Text, Text)) -> Bool { test.0.starts_with(":") }

// Lists every way to give each step a depth, whatever the states are.
fn placements(steps: [Step], path: [Widget], depth: Int) -> List<List<Int>> {
  last = steps[steps.size - 1]
  if not last.tests.all(test => is_state(test) or passes(test, path[depth])) { return [] }
  if steps.size == 1 { return [[depth]] }

  var found = List<List<Int>>()
  for above in 0..depth {
    if last.is_child and above != depth - 1 { continue }
    for start in placements(steps[..steps.size - 1], path, above) { found.push(start + [depth]) }
  }

  found
}

fn is_match(rule: ModelRule, path: [Widget], depth: Int) -> Bool {
  placements(rule.steps, path, depth).any(depths => {
    every at in 0..depths.size {
      rule.steps[at].tests.all(test => passes(test, path[depths[at]]))
    }
  })
}

fn weight(rule: ModelRule) -> Int {
  rule.steps.sum(step => step.tests.sum(test => match test.0 {
    "#" => 10_000
    "" => 1
    else => 100
  }))
}

// `source` is the winning rule's number and the depth where it matched.
pub data Answer { source: (Int, Int)?, states: List<(Int, Text)> }

// Tries the rules from the strongest down, on the widget and then perhaps on each ancestor.
pub fn answer(rules: [ModelRule], path: [Widget], property: Int) -> Answer {
  order = List.filled_by(rules.size, number => number).sorted_by(number => weight(rules[number]))
  var states = Set<(Int, Text)>()
  for depth in reverse 0..path.size {
    for number in reverse order {
      rule = rules[number]
      if not rule.properties.has(property) { continue }
      for depths in placements(rule.steps, path, depth) {
        for at, step in rule.steps {
          for test in step.tests.filter(is_state) { states.add((depths[at], test.1)) }
        }
      }

      if is_match(rule, path, depth) {
        return Answer { source: (number, depth), states: states.keys().sorted() }
      }
    }

    if property == 2 { break }
  }

  Answer { source: none, states: states.keys().sorted() }
}

fn one_of(edit rng: Rng, names: [Text]) -> Text { names[rng.below(names.size)] }

fn some_of(edit rng: Rng, names: [Text]) -> List<Text> { names.filter(_ => rng.below(2) == 0) }

fn random_step(edit rng: Rng) -> Step {
  var tests = List<(Text, Text)>()
  if rng.below(2) == 0 { tests.push(("", one_of(edit rng, type_names))) }
  if rng.below(8) == 0 { tests.push(("#", one_of(edit rng, id_names))) }
  for _ in 0..2 {
    if rng.below(6) == 0 { tests.push((".", one_of(edit rng, class_names))) }
    if rng.below(4) == 0 {
      tests.push((one_of(edit rng, [":", ":!"]), one_of(edit rng, state_names)))
    }
  }

  Step { is_child: rng.below(2) == 0, tests }
}

pub fn random_rules(edit rng: Rng) -> List<ModelRule> {
  List.filled_by(rng.below(12), _ => ModelRule {
    steps: List.filled_by(1 + rng.below(4), _ => random_step(edit rng)),
    properties: [0, 1, 2].filter(_ => rng.below(2) == 0),
  })
}

pub fn random_path(edit rng: Rng, max_size: Int) -> List<Widget> {
  List.filled_by(1 + rng.below(max_size), _ => Widget {
    type_name: one_of(edit rng, type_names),
    id: if rng.below(2) == 0 { one_of(edit rng, id_names) } else { none },
    classes: some_of(edit rng, class_names),
    states: some_of(edit rng, state_names),
  })
}
