import scan { ParseError }
import /core/selector { Specificity }
import /syntax/selectors { selector_text }
import ./helpers { path_of, selector_of }

fn is_match(selector: Str, widgets: Str) -> Bool {
  path = path_of(widgets)
  selector_of(selector).matches(path, path.size - 1)
}

test "a part needs its type, id, classes and states" {
  expect is_match("*", "Button")
  expect is_match("Button#ok.a.b:hover:!disabled", "Button#ok.b.c.a:focus:hover")
  expect not is_match(
    "Button#ok.a.b:hover:!disabled",
    each(
      "Label#ok.a.b:hover",
      "Button#no.a.b:hover",
      "Button.a.b:hover",
      "Button#ok.a:hover",
      "Button#ok.a.b",
      "Button#ok.a.b:hover:disabled",
    ),
  )
}

test "a space means any ancestor, and > means the parent" {
  expect is_match("Dialog Button", "Window Dialog Row Button")
  expect is_match("Row > Button", "Window Dialog Row Button")
  expect not is_match("Dialog > Button", "Window Dialog Row Button")
  expect not is_match("Row Dialog Button", "Window Dialog Row Button")
  expect not is_match("Dialog", "Dialog Button")
  expect not is_match("Button Button", "Button")
}

test "a farther ancestor is tried if the nearest doesn't work out" {
  expect is_match("Dialog > Row Button", "Dialog Row Row Button")
  expect is_match("Row:hover Button", "Row:hover Row Button")
}

test "a selector that would make backtracking explode is quick" {
  expect not is_match("Dialog {"Row ".repeat(40)}", "Row ".repeat(80))
}

test "ids count for most, then classes and states, and then types" {
  expect selector_of("Dialog#a > *.b Button.c:!d").specificity()
    == Specificity { ids: 1, classes_and_states: 3, types: 2 }
  expect selector_of("#a").specificity() > selector_of(".a".repeat(300)).specificity()
  expect selector_of(":a").specificity() > selector_of("A ".repeat(300)).specificity()
  expect selector_of("A").specificity() > selector_of("* *").specificity()
}

expect selector_text(selector_of("A:!x.b#c>* /* why */ *.d \{")) == "A#c.b:!x > * .d"

test "a malformed selector is refused" {
  text = each("", "> A", "A >", "A > > B", "A.", "A:", "A:!", "A#a#b", "A*", "*A", "A + B", "A. b")
  expect selector_of(text) fails ParseError { .. }
}
