// Finds out why a disabled button in a dark dialog came out blue, and restyles it as states change.
#include <iostream>

#include "style_resolver.hpp"

static const char source[] = R"(@token blue: #1a73e8;
@token gray: #dadce0;
@token ink: #202124;
@token accent: $blue;
@theme dark { blue: #8ab4f8; gray: #3c4043; ink: #e8eaed; }

@inherited color: $ink;
@property background: #0000;
@property padding: 0;

Button { padding: 8px; }
Button:disabled { background: $gray; }
Dialog Button.primary { background: $accent; }
Dialog:!active { color: $gray; }
)";

int main() try {
  style::Sheet sheet(source);

  // Each widget has a type, and then may have an id, classes, states and a theme.
  style::Path path = {
      {"Window"},
      {"Dialog", "", {}, {"active"}, "dark"},
      {"Button", "save", {"primary"}, {"disabled"}},
  };
  const std::size_t dialog = 1, button = 2;

  style::Style look = sheet.resolve(path);
  std::cout << "The button's padding is " << look.at("padding").pixels() << " pixels.\n\n"
            << sheet.explain(path, "background") << '\n';

  // A toolkit keeps each widget's Style, and only resolves again after a relevant change.
  auto set_states = [&](std::size_t depth, std::vector<std::string> states, const char *changed) {
    path[depth].states = std::move(states);
    bool is_stale = look.needs_restyle(depth, changed);
    if (is_stale) look = sheet.resolve(path);
    std::cout << "The " << path[depth].type << "'s " << changed << " state changed: "
              << (is_stale ? "restyled" : "nothing to do") << ".\n";
  };
  set_states(button, {"disabled", "hover"}, "hover");
  set_states(dialog, {}, "active");
  std::cout << '\n' << sheet.explain(path, "color");
} catch (const style::Error &error) {
  std::cerr << error.what() << '\n';
  return 1;
}
