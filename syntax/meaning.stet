// What a sheet says, by the names that are written in it. Only claims use this.

import /core/matching { is_match }
import /core/selector { Selector }
import /core/widget { Widget, is_in_effect }
import ./sheets { PropertyLine, RuleBlock, Setting, SheetSyntax }

pub spec fn setting_named(settings: [Setting], name: Str) -> Setting? {
  settings.first_where(setting => setting.name == name)
}

// Theme 0 is the base, and the others follow in the order that they're written.
pub spec fn theme_name(syntax: SheetSyntax, theme: Int) -> Str {
  if 1 <= theme <= syntax.themes.size { syntax.themes[theme - 1].name } else { "base" }
}

pub spec fn theme_settings(syntax: SheetSyntax, theme: Int) -> [Setting] {
  if 1 <= theme <= syntax.themes.size { syntax.themes[theme - 1].settings } else { syntax.tokens }
}

// Returns the theme whose setting gives a token its meaning in `theme`. That's the theme itself if
// it sets the token, and otherwise whichever one does so for its parent.
pub spec fn owner(syntax: SheetSyntax, theme: Int, token: Str) -> Int {
  decreases theme

  if not 1 <= theme <= syntax.themes.size { return 0 }
  block = syntax.themes[theme - 1]
  if setting_named(block.settings, token) is not none { return theme }
  parent =
    syntax.themes[..theme - 1].find_where(earlier => earlier.name == block.parent) else return 0
  owner(syntax, parent + 1, token)
}

pub spec fn token_setting(syntax: SheetSyntax, theme: Int, token: Str) -> Setting? {
  setting_named(theme_settings(syntax, owner(syntax, theme, token)), token)
}

// Returns the mode whose setting gives a token its meaning for a widget. That's the last one in the
// sheet that's in effect and sets it. If there's none, the theme decides.
pub spec fn mode_owner(syntax: SheetSyntax, path: [Widget], token: Str) -> Int? {
  syntax.modes.find_last_where(block => {
    is_in_effect(path, block.name) and setting_named(block.settings, token) is not none
  })
}

// One selector of a block, with all of that block's settings.
pub spec data WrittenRule { selector: Selector, settings: List<Setting> }

// Lists a rule for each selector of each block, in the order that they're written.
pub spec fn written_rules(blocks: [RuleBlock]) -> [WrittenRule] {
  blocks.flat_map(block => block.selectors.map(selector => WrittenRule {
    selector,
    settings: block.settings,
  }))
}

// Says that a rule matches the widget at `depth`, and from there gives the path's last widget a
// property.
pub spec fn WrittenRule.applies(self, seen: [Widget], depth: Int, property: PropertyLine) -> Bool {
  setting_named(@settings, property.initial.name) is not none
    and is_match(@selector, seen, depth)
    and (depth == seen.size - 1 or property.is_inherited)
}

// Says that following a token's references gets to a value through at most `limit` tokens, whether
// each step takes the theme's setting or any mode's. Whatever the limit, that's false of a token on
// a loop, including a cycle of the theme's own.
pub spec fn has_only_ends(syntax: SheetSyntax, theme: Int, token: Str, limit: Int) -> Bool {
  decreases limit

  if limit <= 0 { return false }
  setting = token_setting(syntax, theme, token) else return false
  (if setting.term is :token(next) { has_only_ends(syntax, theme, next, limit - 1) })
    and every block in syntax.modes {
      if setting_named(block.settings, token) is some(own) and own.term is :token(next) {
        has_only_ends(syntax, theme, next, limit - 1)
      }
    }
}
