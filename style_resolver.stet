// Compiles a style sheet, and resolves a widget's appearance from it.

part as_written, explanations, guarantees, mixes, trails

import graph
import scan { LineIndex }
import ./compiler/errors { CompileError, error_at }
import ./compiler/modes { compile_modes }
import ./compiler/styles { compile_styles }
import ./compiler/tokens { Tokens, compile_tokens }
import ./compiler/translation { are_modes, has_styles, has_themes, stands_for }
import ./core/cascade { Candidate, Cascade }
import ./core/loops { always_ends, has_no_loop, may_refer }
import ./core/mode { Modes, keeps_kinds }
import ./core/passing { SeenPath, is_passed_down, pass_down }
import ./core/precedence { applies, is_genuine, is_more_specific, is_reported, is_winner }
import ./core/rules { Declaration }
import ./core/stability {
  agree_on, differ_only_in_modes, differ_only_in_states, same_report, same_winner,
  same_winner_as_seen,
}
import ./core/theme { Expression }
import ./core/value { Value }
import ./core/widget {
  ModeName, Widget, WidgetState, is_in_effect, is_mode_of, is_theme_of, mode_on,
}
import ./syntax/meaning {
  WrittenRule, has_only_ends, mode_owner, owner, setting_named, theme_name, token_setting,
  written_rules,
}
import ./syntax/selectors { selector_text }
import ./syntax/sheets { PropertyLine, Setting, SheetSyntax, Term, read_sheet }
import ./syntax/words { plain_text }

// A compiled style sheet. It never changes, so several threads can resolve with it at once.
pub type Sheet { tokens: Tokens, modes: Modes, cascade: Cascade }
  claim @tokens.theme_names.first() == "base"
  claim @cascade.has_right_kinds(@tokens.kinds)
  claim every mode in @modes.all { keeps_kinds(mode.declarations, @tokens.kinds) }
  claim every theme in @tokens.themes { has_no_loop(theme.definitions, @modes.all) }

// A widget's appearance. Its names, apart from those of modes, are borrowed from the Sheet.
pub data Style {
  theme: Str,
  // Every property of the sheet, in the order that they're declared.
  properties: List<ResolvedProperty>,
  // All the states that some property depends on, sorted by depth and then by name. The style
  // stays the same for as long as these do, however many others change.
  relevant_states: List<WidgetState>,
  // In the order that the sheet declares them.
  modes: List<ModeInEffect>,
}

// `depth` is the index in the path of the widget whose choice applies.
pub data ModeInEffect { mode: ModeName, depth: Size }

pub data ResolvedProperty {
  name: Str,
  value: Value,
  origin: Origin,
  // The states that could change this property, sorted by depth and then by name.
  depends_on: List<WidgetState>,
}

// Where a property's value came from.
pub data Origin {
  // This is none if no rule applied, so that the property has its initial value.
  rule: MatchedRule?,
  // The line that sets the property.
  line: Int,
  // The tokens that lead from that line to the value. Each refers to the next.
  tokens: List<TokenStep>,
}

// `depth` is the index in the path of the widget that the rule matched. If that isn't the last
// one, the value was inherited. `number` counts the sheet's selectors from 0.
pub data MatchedRule { selector: Str, depth: Size, number: Size }

// A token, with the theme or the mode whose setting of it was used, and that setting's line. If
// there's a mode, `theme` is empty.
pub data TokenStep { name: Str, theme: Str, line: Int, mode: ModeName? = none }

pub type ResolveError =
  | empty_path
  | unknown_theme(Text)
  | unknown_property(Text)
  | unknown_mode(ModeName)

// Takes bytes and not text, so that it can say where a sheet stops being UTF-8.
export fn Sheet.compile(source: [u8]) -> Sheet fails CompileError {
  // The graph package doesn't claim that the cycle it reports is a real one, and takes at most 2^30
  // tokens. The sum is of a selector's classes and states.
  claim never panics except [
    Tokens.add_theme,
    modes.loop_error,
    tokens.cycle_text,
    theme.order_tokens,
    graph.Graph.checked,
    prelude.Slice.sum,
  ]
  claim terminates
  claim if succeeds { source.utf8() is not none }
  claim if succeeds and read_sheet(plain_text(source)) returns syntax {
    result.is_compiled_from(syntax, LineIndex.new(plain_text(source)))
  }

  if source.find_invalid_utf8() is some(offset) {
    before = plain_text(source[..offset])
    fail error_at(
      LineIndex.new(before),
      before.size,
      :syntax,
      "a sheet must be UTF-8, and this isn't",
    )
  }

  text = plain_text(source)
  lines = LineIndex.new(text)
  syntax = read_sheet(text) catch e { fail error_at(lines, e.offset, :syntax, e.message) }
  tokens = compile_tokens(syntax, lines)
  modes = compile_modes(syntax.modes, tokens, lines)
  cascade = compile_styles(syntax, tokens, lines)
  Sheet { tokens, modes, cascade }
}

spec fn Sheet.is_compiled_from(self, syntax: SheetSyntax, lines: LineIndex) -> Bool {
  has_themes(@tokens, syntax, 1 + syntax.themes.size, lines)
    and are_modes(@modes.all, syntax.modes, @tokens.names, lines)
    and has_styles(@cascade, syntax, @tokens.names, lines)
}

// Resolves the last widget of a path. The widgets before it are its ancestors, from the root down.
export fn Sheet.resolve(self, path: [Widget]) -> Style fails ResolveError {
  from self

  // **No path makes this panic or loop forever.**
  claim never panics
  claim terminates

  // **A path is refused just if it's empty, or the sheet lacks its theme or one of its modes.**
  claim succeeds == @can_resolve(path)

  // **The nearest theme on the path applies.**
  claim if succeeds { is_theme_of(path, result.theme) }

  // **So does the nearest mode on each axis.**
  claim if succeeds { @are_modes_of(path, result.modes) }

  // **Every property gets a value.**
  claim if succeeds { result.properties.size == @cascade.properties.size }

  // **The most specific matching rule wins.**
  claim if succeeds {
    every property, resolved in result.properties {
      @is_decided(@as_seen(path), property, resolved)
    }
  }

  // **An origin is true.** It leads from the winner's setting, token by token, to the value.
  claim if succeeds {
    every property, resolved in result.properties { @is_traced(@mix_for(path), property, resolved) }
  }

  // **A property keeps the kind that it's declared with,** whatever the rule, theme and modes.
  claim if succeeds {
    every property, resolved in result.properties {
      @tokens.kinds.can_replace(
        :literal(resolved.value),
        @cascade.properties[property].initial.expression,
      )
    }
  }

  // **A property depends on just the states that its winner tests, or a rule that would beat it,**
  // on the state's own widget or on one that it passes down to.
  claim if succeeds {
    every property, resolved in result.properties {
      every state: WidgetState {
        if is_reported(@cascade, @as_seen(path), property, @winner_of(resolved.origin), state) {
          resolved.depends_on.has(state)
        }
      }
    }
  }

  claim if succeeds {
    every property, resolved in result.properties {
      every state in resolved.depends_on {
        state.depth < path.size
          and is_reported(@cascade, @as_seen(path), property, @winner_of(resolved.origin), state)
      }
    }
  }

  // **The relevant states are just those that some property depends on.**
  claim if succeeds {
    every property in result.properties {
      every state in property.depends_on { result.relevant_states.has(state) }
    }
  }

  claim if succeeds {
    every state in result.relevant_states {
      any property in result.properties { property.depends_on.has(state) }
    }
  }

  if path.is_empty() { fail :empty_path }
  mix = @mix_for(path)
  proof choices_are_listed(self, path, mix)
  seen = SeenPath(path, @cascade.passed_states).widgets()
  prove identical(seen, @as_seen(path))
  candidates = @cascade.candidates(seen)
  winners = @cascade.winners(seen, candidates)
  states = @cascade.reported_states(seen, candidates, winners)
  properties = List.filled_by(winners.size, property => {
    declaration = @cascade.declaration(property, winners[property])
    Trail { steps, value } = @follow(declaration.expression, mix)
    ResolvedProperty {
      name: @cascade.properties[property].name,
      value,
      origin: @origin(declaration, winners[property], steps),
      depends_on: in_order(states[property]),
    }
  })

  prove every property, resolved in properties {
    every state in states[property] { resolved.depends_on.has(state) }
  }

  prove every property, resolved in properties { @winner_of(resolved.origin) == winners[property] }

  Style {
    theme: @tokens.theme_names[mix.theme],
    properties,
    relevant_states: in_order(union_of(states)),
    modes: @modes_in_effect(mix.choices),
  }
}

fn in_order(states: Set<WidgetState>) -> List<WidgetState> {
  claim every state: WidgetState { result.has(state) == states.has(state) }

  states.keys().sorted()
}

fn union_of(sets: [Set<WidgetState>]) -> Set<WidgetState> {
  claim every set in sets {
    every state in set { result.has(state) }
  }

  claim every state in result {
    any set in sets { set.has(state) }
  }

  var union = Set<WidgetState>()
  for set in sets { union.add_all(set) }
  union
}

// Returns the path that the sheet's selectors are matched against.
spec fn Sheet.as_seen(self, path: [Widget]) -> [Widget] {
  claim is_passed_down(path, @cascade.passed_states, result)

  if @cascade.passed_states.is_empty() { path } else { pass_down(path, @cascade.passed_states) }
}

spec fn Sheet.can_resolve(self, path: [Widget]) -> Bool {
  path.size > 0
    and @has_modes_of(path)
    and any name in @tokens.theme_names { is_theme_of(path, name) }
}

// Says that the origin names the rule that has to win.
spec fn Sheet.is_decided(self, seen: [Widget], property: Int, resolved: ResolvedProperty) -> Bool {
  is_winner(@cascade, seen, property, @winner_of(resolved.origin))
}

// Says that the origin describes a declaration, and the way from there to the value.
spec fn Sheet.is_traced(self, mix: Mix, property: Int, resolved: ResolvedProperty) -> Bool {
  origin = resolved.origin
  @cascade.properties.get(property)?.name == resolved.name
    and (origin.rule is none
      or (origin.rule is some(rule)
        and @cascade.rules.all.get(rule.number)?.selector_text == rule.selector))
    and @declaration_of(property, origin) is some(declaration)
    and origin.line == declaration.line
    and @is_trail(mix, declaration.expression, origin.tokens, :literal(resolved.value))
}

spec fn Sheet.declaration_of(self, property: Int, origin: Origin) -> Declaration? {
  initial = (try @cascade.properties.get(property)).initial
  rule = origin.rule else return initial
  (try @cascade.rules.all.get(rule.number)).declarations.get(property)
}

spec fn Sheet.winner_of(self, origin: Origin) -> Candidate? {
  matched = try origin.rule
  rule = try @cascade.rules.all.get(matched.number)
  Candidate { depth: matched.depth, specificity: rule.specificity, rule: matched.number }
}

fn Sheet.origin(
  self,
  declaration: Declaration,
  winner: Candidate?,
  take tokens: List<TokenStep>,
) -> Origin {
  claim result.line == declaration.line and (result.rule is none) == (winner is none)
  claim if winner is some(best) and result.rule is some(rule) {
    rule.depth == best.depth
      and rule.number == best.rule
      and rule.selector == @cascade.rules.all[best.rule].selector_text
  }

  claim result.tokens == old tokens

  Origin {
    rule: if winner is some(candidate) { @matched_rule(candidate) } else { none },
    line: declaration.line,
    tokens,
  }
}

fn Sheet.matched_rule(self, candidate: Candidate) -> MatchedRule {
  MatchedRule {
    selector: @cascade.rules.all[candidate.rule].selector_text,
    depth: candidate.depth,
    number: candidate.rule,
  }
}

// Returns the number of the widget's theme, which is the base theme if the path names none.
fn Sheet.theme_for(self, path: [Widget]) -> Size fails ResolveError {
  claim succeeds == any name in @tokens.theme_names { is_theme_of(path, name) }
  claim if succeeds {
    result < @tokens.themes.size and is_theme_of(path, @tokens.theme_names[result])
  }

  name = nearest_theme(path) else return 0
  @tokens.theme_numbers.get(name) else fail :unknown_theme(name)
}

fn nearest_theme(path: [Widget]) -> Str? {
  (try path.last_where(widget => widget.theme is not none)).theme
}
