import random
import /core/widget { WidgetState }
import /style_resolver { Sheet }
import ./model

test "values, origins and relevant states agree with the plain model" (seed: u64) {
  var rng = random.new(seed)
  rules = model.random_rules(edit rng)
  sheet = Sheet.compile(model.source_of(rules))
  for _ in 0..10 {
    path = model.random_path(edit rng, 7)
    style = sheet.resolve(path)
    expect style.properties.size == model.property_count
    for number, property in style.properties {
      expected = model.answer(rules, path, number)
      rule_count = expected.source.map(source => source.0 + 1) else 0
      expect "{property.value}" == "{rule_count}px" and property.origin.line == rule_count + 1
      expect property.origin.rule.map(rule => Int(rule.depth))
        == expected.source.map(source => source.1)
      expect property.depends_on.map(each => (Int(each.depth), "{each.state}")) == expected.states
    }
  }
}

test "no change to states that weren't reported makes any difference" (seed: u64) {
  var rng = random.new(seed)
  sheet = Sheet.compile(model.source_of(model.random_rules(edit rng)))
  path = model.random_path(edit rng, 4)
  style = sheet.resolve(path)

  // Each bit says whether one state of one widget is on, so this tries every combination.
  for bits in 0..1 << (2 * path.size) {
    var other = copy path, changed = List<WidgetState>()
    for depth in 0..path.size {
      other[depth].states.clear()
      for index, state in model.state_names {
        is_on = ((bits >> (2 * depth + index)) & 1) == 1
        if is_on { other[depth].states.push(state) }
        if is_on != path[depth].states.has(state) { changed.push(WidgetState { depth, state }) }
      }
    }

    restyled = sheet.resolve(other)
    if not changed.any(each => style.relevant_states.has(each)) { expect restyled == style }
    for number, property in style.properties {
      if not changed.any(each => property.depends_on.has(each)) {
        expect restyled.properties[number] == property
      }
    }
  }
}
