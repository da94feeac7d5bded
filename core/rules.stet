// A sheet's rules, with an index that finds the few that could match a widget.

import ./precedence { is_specificity_of }
import ./selector { Selector, Specificity }
import ./theme { Expression }
import ./widget { Widget }

pub data Declaration { expression: Expression, line: Int }

// A block that lists several selectors becomes a Rule for each. `declarations` is keyed by the
// property's number.
pub data Rule {
  selector: Selector,
  selector_text: Text,
  specificity: Specificity,
  declarations: Map<Size, Declaration>,
}

// A rule's number is its index in `all`, which is in the sheet's order. `by_name` files each
// number under one name that the rule's widget has to have.
pub type Rules { pub readonly all: List<Rule> = [], by_name: Map<Text, List<Size>> = Map() }
  claim every number in 0..@all.size {
    is_filed(@by_name, filing_name(@all[number].selector), number)
  }
  claim every rule in @all { is_specificity_of(rule.selector, rule.specificity) }
  claim every _, filed in @by_name {
    every number in filed { number < @all.size }
  }

spec fn is_filed(by_name: Map<Text, List<Size>>, name: Str, number: Int) -> Bool {
  by_name.get(name) is some(filed) and any each in filed { each == number }
}

pub fn Rules.new() -> Rules { Rules {} }

pub fn Rules.add(edit self, take rule: Rule) {
  proved require is_specificity_of(rule.selector, rule.specificity)
  claim identical(@all, old @all + [old rule])

  @by_name.get_or_insert(filing_name(rule.selector), []).push(@all.size)
  @all.push(rule)
}

// Returns the numbers of the rules that could match a widget, in no order and perhaps repeated.
pub fn Rules.shortlist(self, widget: Widget) -> List<Size> {
  claim every number in result { number < @all.size }
  claim every number in 0..@all.size {
    if @all[number].selector.could_match(widget) { result.has(number) }
  }

  var numbers = List<Size>()
  @add_filed(any_widget, widget, edit numbers)
  @add_filed(widget.type_name, widget, edit numbers)
  if widget.id is some(id) { @add_filed(id, widget, edit numbers) }
  for class in widget.classes { @add_filed(class, widget, edit numbers) }
  numbers
}

fn Rules.add_filed(self, name: Str, widget: Widget, edit numbers: List<Size>) {
  claim every number in numbers { number < @all.size or (old numbers).has(number) }
  claim every number in old numbers { numbers.has(number) }
  claim every number in 0..@all.size {
    if is_filed(@by_name, name, number) and @all[number].selector.could_match(widget) {
      numbers.has(number)
    }
  }

  filed = @by_name.get(name) else return
  for done, number in filed {
    invariant every at in 0..done {
      if @all[filed[at]].selector.could_match(widget) { numbers.has(filed[at]) }
    }

    if @all[number].selector.could_match(widget) { numbers.push(number) }
  }
}

const any_widget = "*"

// Picks the name that the fewest widgets are likely to have. An id, a class and a type that are
// spelled alike share a list, which only leaves more to be sifted.
fn filing_name(selector: Selector) -> Str {
  subject = selector.parts[selector.parts.size - 1]
  if subject.id is some(id) { return id }
  if subject.classes.first() is some(class) { return class }
  if subject.type_name is some(type_name) { type_name } else { any_widget }
}
