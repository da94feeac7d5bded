import /core/selector { Selector }
import /core/widget { ModeName, Widget, WidgetState }
import /style_resolver { Sheet }
import /syntax/selectors { read_selector }
import /syntax/words { new_scanner }

pub fn selector_of(text: Str) -> Selector {
  var scanner = new_scanner(text)
  read_selector(edit scanner)
}

// Builds a path from words such as `Dialog#save.modal:active@dark+density=compact`, where `@`
// gives a theme, and each `+` a mode.
pub fn path_of(text: Str) -> List<Widget> {
  var path = List<Widget>()
  for word in text.words() {
    pieces = word.split('+').list()
    (tests, theme) = pieces[0].cut('@')
    part = selector_of(tests).parts[0]
    path.push(Widget {
      type_name: part.type_name else "Widget",
      id: part.id,
      classes: part.classes,
      states: part.states.map(test => test.state),
      theme,
      modes: pieces[1..].map(piece => mode_of(piece)),
    })
  }

  path
}

fn mode_of(text: Str) -> ModeName {
  (axis, name) = text.cut('=')
  ModeName { axis, name: name else panic("a mode needs an =") }
}

// Prints each state with its widget's depth, as in "0:hover 2:focus".
pub fn states_text(states: [WidgetState]) -> Text {
  states.map(each => "{each.depth}:{each.state}").join(" ")
}

// Says why and where a sheet is refused, or returns "none" if it compiles.
pub fn mistake_in(source: Str) -> Text {
  _ = Sheet.compile(source) catch e {
    return "{e.problem.name} at {e.line}:{e.column}: {e.message}"
  }

  "none"
}
