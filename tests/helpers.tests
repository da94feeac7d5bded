import /core/selector { Selector }
import /core/widget { Widget }
import /syntax/selectors { read_selector }
import /syntax/words { new_scanner }

pub fn selector_of(text: Str) -> Selector {
  var scanner = new_scanner(text)
  read_selector(edit scanner)
}

// Builds a path from words such as `Dialog#save.modal:active@dark`, where `@` gives a theme.
pub fn path_of(text: Str) -> List<Widget> {
  var path = List<Widget>()
  for word in text.words() {
    (tests, theme) = word.cut('@')
    part = selector_of(tests).parts[0]
    path.push(Widget {
      type_name: part.type_name else "Widget",
      id: part.id,
      classes: part.classes,
      states: part.states.map(test => test.state),
      theme,
    })
  }

  path
}
