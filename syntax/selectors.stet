// Reads and prints selectors.

import scan { Scanner }
import /core/selector { Combinator, Part, Selector, StateTest }
import ./words { name_bytes, read_name, skip_block_comments, skip_gap }

// Reads a selector, and stops before the `,` or `{` that follows it.
pub fn read_selector(edit scanner: Scanner) -> Selector {
  claim scanner.remaining() <= old scanner.remaining()

  var parts: List<Part> = [read_part(edit scanner, :descendant)]
  loop {
    end_of_part = scanner.offset()
    next = skip_gap(edit scanner)
    if next is none or next == ',' or next == '{' { return Selector { parts } }

    if scanner.eat(">") {
      parts.push(read_part(edit scanner, :child))
    } else if scanner.offset() > end_of_part {
      parts.push(read_part(edit scanner, :descendant))
    } else {
      fail scanner.error("unexpected character in a selector")
    }
  }
}

// Reads the pieces for one widget, with any `/* */` comments between and after them. So whatever
// is skipped next has white space in it, if only the end of a `//` comment's line.
fn read_part(edit scanner: Scanner, combinator: Combinator) -> Part {
  claim scanner.remaining() <= old scanner.remaining()

  _ = skip_gap(edit scanner)
  start = scanner.offset()
  var part = Part { combinator }
  if not scanner.eat("*") {
    type_name = scanner.eat_while(name_bytes)
    if not type_name.is_empty() { part.type_name = type_name }
  }

  loop {
    if skip_block_comments(edit scanner) and is_at_type(scanner) {
      fail scanner.error("a comment isn't a space, so expected a space or > here")
    }

    if scanner.eat(".") {
      part.classes.push(read_name(edit scanner, "a class"))
    } else if scanner.eat(":") {
      is_on = not scanner.eat("!")
      part.states.push(StateTest { state: read_name(edit scanner, "a state"), is_on })
    } else if scanner.eat("#") {
      if part.id is not none { fail scanner.error("a widget has only one id") }
      part.id = read_name(edit scanner, "an id")
    } else {
      break
    }
  }

  if scanner.offset() == start { fail scanner.error("expected a selector") }
  part
}

fn is_at_type(scanner: Scanner) -> Bool {
  scanner.peek_byte() is some(next) and (next == '*' or name_bytes.has(next))
}

// Returns the selector as a sheet would have it, with no comments or extra spaces.
pub fn selector_text(selector: Selector) -> Text {
  var text = ""
  for index, part in selector.parts {
    if index > 0 {
      text.add(if part.combinator == :child { " > " } else { " " })
    }

    start = text.size
    if part.type_name is some(type_name) { text.add(type_name) }
    if part.id is some(id) { text.add("#{id}") }
    for class in part.classes { text.add(".{class}") }
    for test in part.states {
      text.add(if test.is_on { ":{test.state}" } else { ":!{test.state}" })
    }

    if text.size == start { text.add("*") }
  }

  text
}
