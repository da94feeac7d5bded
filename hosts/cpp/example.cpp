#include <iostream>

#include "style_resolver.hpp"

int main() {
  // This throws style::CompileError, with a line and a column, if the sheet has a mistake.
  style::Sheet sheet(R"(@token blue: #1a73e8;
    @theme dark { blue: #8ab4f8; }
    @property background: #0000;
    @property padding: 4px;
    Button:hover { padding: 6px; }
    Button:disabled { background: #dadce0; }
    Dialog Button.primary { background: $blue; })");

  // A path goes from the root down to the widget. Each item is {type, id, classes, states, theme, modes}.
  style::Path path = {{"Dialog", "", {}, {}, "dark"}, {"Button", "ok", {"primary"}, {"disabled"}}};
  style::Style look = sheet.resolve(path);

  std::cout << std::boolalpha;
  std::cout << "padding: " << look.at("padding").pixels() << '\n';
  std::cout << "background's rule: " << look.at("background").origin.rule->selector << '\n';
  std::cout << "restyle on the dialog's hover: " << look.needs_restyle(0, "hover") << '\n';
  std::cout << "restyle on the button's hover: " << look.needs_restyle(1, "hover") << '\n';
  std::cout << sheet.explain(path, "background");
}
