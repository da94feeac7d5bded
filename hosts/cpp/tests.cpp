// Tests what only a C++ caller can see: conversions, exceptions, lifetimes and threads.
#include <thread>

#include "expect.hpp"
#include "style_resolver.hpp"

static const char source[] = R"(@token ink: #010203; @token text: $ink;
@theme dark { ink: #fafbfc80; }
@inherited color: #000; @property padding: -1.125px;
Dialog#save.modal.wide:active { color: $text; }
Button:hover { padding: 2px; }
@mode density=compact {}
@mode contrast=high { ink: #000; }
)";

static const style::Path path = {
    {"Window"},
    {"Dialog", "save", {"wide", "modal"}, {"focus", "active"}, "dark"},
    {"Button"},
};

static void every_field_crosses_and_outlives_the_sheet() {
  style::Style style = style::Sheet(source).resolve(path);
  EXPECT(style.theme == "dark" && style.properties.size() == 2);

  const style::Property &color = style.at("color");
  EXPECT(color.color() == style::Color{0xfa, 0xfb, 0xfc, 0x80});
  EXPECT(color.origin.rule && color.origin.rule->selector == "Dialog#save.modal.wide:active");
  EXPECT(color.origin.rule->depth == 1 && color.origin.line == 4 && color.origin.tokens.size() == 2);
  const style::TokenStep &ink = color.origin.tokens[1];
  EXPECT(ink.name == "ink" && ink.theme == "dark" && ink.line == 2);
  EXPECT(color.depends_on.size() == 1 && color.depends_on[0].depth == 1 && color.depends_on[0].state == "active");

  EXPECT(style.at("padding").pixels() == -1.125 && !style.at("padding").origin.rule);
  EXPECT(style.needs_restyle(1, "active") && style.needs_restyle(2, "hover"));
  EXPECT(!style.needs_restyle(1, "hover") && !style.needs_restyle(1, "focus"));
  EXPECT(thrown<std::out_of_range>([&] { style.at("margin"); }));
}

static void modes_cross_and_outlive_the_sheet() {
  style::Path own = path;
  own[0].modes = {{"contrast", "high"}, {"density", "tiny"}};
  own[2].modes = {{"contrast", ""}, {"density", "compact"}};
  style::Style style = style::Sheet(source).resolve(own);
  EXPECT(style.theme == "dark" && style.modes.size() == 2);
  EXPECT(style.modes[0].axis == "density" && style.modes[0].name == "compact" && style.modes[0].depth == 2);
  EXPECT(style.modes[1].axis == "contrast" && style.modes[1].name == "high" && style.modes[1].depth == 0);

  EXPECT(style.at("color").color() == style::Color{0, 0, 0});
  const style::TokenStep &text = style.at("color").origin.tokens.at(0), &ink = style.at("color").origin.tokens.at(1);
  EXPECT(text.name == "text" && text.theme == "base" && text.line == 1 && !text.mode);
  EXPECT(ink.name == "ink" && ink.theme.empty() && ink.line == 7);
  EXPECT(ink.mode && ink.mode->axis == "contrast" && ink.mode->name == "high");

  own.pop_back();
  auto error = thrown<style::ResolveError>([&] { style::Sheet(source).resolve(own); });
  EXPECT(error && error->what() == std::string("there's no mode density=tiny"));
}

static void disabling_a_panel_restyles_what_is_in_it() {
  style::Sheet sheet("@pass-down disabled; @property border: 0; Button:disabled { border: 1px }");
  style::Path own = {{"Window"}, {"Panel"}, {"Button", "", {}, {"hover"}}};
  style::Style live = sheet.resolve(own);
  EXPECT(live.at("border").pixels() == 0);
  EXPECT(live.needs_restyle(0, "disabled") && live.needs_restyle(1, "disabled"));

  own[1].states = {"disabled"};
  style::Style disabled = sheet.resolve(own);
  EXPECT(disabled.at("border").pixels() == 1 && disabled.at("border").origin.rule->depth == 2);
  EXPECT(disabled.needs_restyle(1, "disabled") && !disabled.needs_restyle(2, "hover"));
}

static void a_refused_sheet_throws() {
  auto error = thrown<style::CompileError>([] { style::Sheet("@token a: 0;\n@theme t { a: $a }"); });
  EXPECT(error && error->problem == style::Problem::token_cycle && error->line == 2 && error->column == 12);
  EXPECT(error->what() == std::string("2:12: theme t has a token cycle: $a -> $a"));
  EXPECT(thrown<style::Error>([] { style::Sheet("// \xff"); }));
  EXPECT(style::Sheet(std::string_view()).resolve({{"Button"}}).properties.empty());
}

static void a_refused_path_throws_and_leaves_the_sheet_usable() {
  style::Sheet sheet(source);
  auto error = thrown<style::ResolveError>([&] { sheet.resolve({{"Button", "", {}, {}, "drak"}}); });
  EXPECT(error && error->what() == std::string("there's no theme drak"));
  EXPECT(thrown<style::ResolveError>([&] { sheet.resolve({}); }));
  EXPECT(thrown<style::Error>([&] { sheet.resolve({{"Button", "", {"\xc3"}}}); }));
  auto unknown = thrown<style::ResolveError>([&] { sheet.explain(path, "margin"); });
  EXPECT(unknown && unknown->what() == std::string("there's no property margin"));
  EXPECT(sheet.explain(path, "padding").rfind("padding is -1.125px in theme dark\n", 0) == 0);
  EXPECT(sheet.resolve(path).theme == "dark");
}

static void a_refused_path_names_its_first_unknown_theme_or_mode_in_effect() {
  style::Sheet sheet("@token gap: 1px; @theme dark { gap: 2px; } @property padding: $gap;");
  auto refusal = [&](const style::Path &refused) -> std::string {
    auto error = thrown<style::ResolveError>([&] { sheet.resolve(refused); });
    return error ? error->what() : "none";
  };

  style::Path themed = {{"Window", "", {}, {}, "drak"}, {"Dialog", "", {}, {}, "dark"}, {"Button"}};
  style::Style style = sheet.resolve(themed);
  EXPECT(style.at("padding").pixels() == 2 && style.theme == "dark");
  std::swap(themed[0].theme, themed[1].theme);
  EXPECT(refusal(themed) == "there's no theme drak");

  // One widget's axes count in the order of their std::map, and an ancestor's come before them.
  style::Path with_modes = {{"Window"}, {"Dialog"}, {"Button"}};
  with_modes[2].modes = {{"zoom", "big"}, {"motion", "off"}};
  EXPECT(refusal(with_modes) == "there's no mode motion=off");
  with_modes[2].modes = {{"motion", "off"}};
  with_modes[0].modes = {{"zoom", "big"}};
  EXPECT(refusal(with_modes) == "there's no mode zoom=big");
}

static void threads_share_a_sheet() {
  style::Sheet sheet(source);
  std::vector<std::thread> threads;
  for (int number = 0; number < 4; number++) {
    threads.emplace_back([sheet, is_hovered = number % 2 == 0, is_high = number < 2] {
      style::Path own = path;
      if (is_hovered) own.back().states = {"hover"};
      if (is_high) own.front().modes["contrast"] = "high";
      for (int i = 0; i < 5000; i++) {
        style::Style style = sheet.resolve(own);
        EXPECT(style.at("padding").pixels() == (is_hovered ? 2 : -1.125));
        EXPECT(style.at("color").color().red == (is_high ? 0 : 0xfa));
      }
    });
  }
  for (std::thread &thread : threads) thread.join();
}

int main() {
  every_field_crosses_and_outlives_the_sheet();
  modes_cross_and_outlive_the_sheet();
  disabling_a_panel_restyles_what_is_in_it();
  a_refused_sheet_throws();
  a_refused_path_throws_and_leaves_the_sheet_usable();
  a_refused_path_names_its_first_unknown_theme_or_mode_in_effect();
  threads_share_a_sheet();
}
