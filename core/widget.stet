// What the toolkit says about a widget. A *path* is a list of widgets that starts at the root and
// ends with the one to be styled, and a widget's *depth* is its index in the path.
//
// A path is called `seen` wherever its states must already have been passed down. A selector works
// on either sort, since it just tests the states that it's given.

// A mode and the axis that it's on, as in `density=compact`.
pub data ModeName { axis: Text, name: Text }

pub ModeName is Shown {
  fn text(self) -> Text { "{@axis}={@name}" }
}

pub data Widget {
  type_name: Text,
  id: Text? = none,
  classes: List<Text> = [],
  // The states that are on. All others are off.
  states: List<Text> = [],
  // The theme for this widget and those inside it. Without one, it has its parent's.
  theme: Text? = none,
  // The modes for this widget and those inside it. On any other axis, it has its parent's. If an
  // axis comes twice, the later mode counts.
  modes: List<ModeName> = [],
}

// Says that this is the last theme that the path names, or that it names none and this is the base.
pub spec fn is_theme_of(path: [Widget], name: Str) -> Bool {
  (name == "base" and every widget in path { widget.theme is none }) or any depth in 0..path.size {
    path[depth].theme == name
      and every nearer in depth + 1..path.size { path[nearer].theme is none }
  }
}

// Says that this is the last mode that the path names on its axis, and that the widget at `depth`
// names it.
pub spec fn is_mode_of(path: [Widget], mode: ModeName, depth: Int) -> Bool {
  0 <= depth < path.size
    and mode_on(path[depth].modes, mode.axis) == mode
    and every nearer in depth + 1..path.size { mode_on(path[nearer].modes, mode.axis) is none }
}

pub spec fn mode_on(modes: [ModeName], axis: Str) -> ModeName? {
  modes.last_where(mode => mode.axis == axis)
}

pub spec fn is_in_effect(path: [Widget], mode: ModeName) -> Bool {
  any depth in 0..path.size { is_mode_of(path, mode, depth) }
}

// A state of the widget at some depth, whether it's on or off.
pub data WidgetState { depth: Size, state: Str }

pub WidgetState is Ordered
