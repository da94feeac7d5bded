import /core/selector { Selector }
import /core/widget { ModeName, Widget }
import /syntax/selectors { read_selector }
import /syntax/words { new_scanner }

pub fn selector_of(text: Str) -> Selector {
  var scanner = new_scanner(text)
  read_selector(edit scanner)
}

// Builds a path from words such as `Dialog#save.modal:active@dark+density=compact`, where `@`
// gives a theme, and each `+` a mode.
pub fn path_of(text: Str) -> List<Widget> {
  var path = List<Widget>()
  for word in text.words() {
    pieces = word.split('+').list()
    (tests, theme) = pieces[0].cut('@')
    part = selector_of(tests).parts[0]
    path.push(Widget {
      type_name: part.type_name else "Widget",
      id: part.id,
      classes: part.classes,
      states: part.states.map(test => test.state),
      theme,
      modes: pieces[1..].map(piece => mode_of(piece)),
    })
  }

  path
}

fn mode_of(text: Str) -> ModeName {
  (axis, name) = text.cut('=')
  ModeName { axis, name: name else panic("a mode needs an =") }
}
