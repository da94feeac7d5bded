// Times a large design system, and checks that extreme sheets and paths get the right answers.
#include <chrono>
#include <cstdio>
#include <random>

#include "style_resolver.hpp"

using std::to_string;

template <class Work> static bool timed(const char *what, Work work) {
  auto start = std::chrono::steady_clock::now();
  bool is_right = work();
  std::chrono::duration<double, std::milli> took = std::chrono::steady_clock::now() - start;
  std::printf("%s: %.0f ms%s\n", what, took.count(), is_right ? "" : ", WRONG");
  return is_right;
}

static std::string pick(const char *prefix, unsigned count) {
  static std::mt19937 random(1);
  return prefix + to_string(random() % count);
}

// 2,000 tokens, 20 themes, 40 properties of which 8 are inherited, and 10,000 rules.
static std::string design_system() {
  std::string source;
  for (int i = 0; i < 2000; i++) {
    source += "@token t" + to_string(i) + ": " + (i < 200 ? pick("", 99) + "px" : pick("$t", i / 2)) + ";\n";
  }
  for (int i = 0; i < 20; i++) source += "@theme m" + to_string(i) + " { " + pick("t", 200) + ": 1px; }\n";
  for (int i = 0; i < 40; i++) source += (i < 8 ? "@inherited p" : "@property p") + to_string(i) + ": 0;\n";
  for (int i = 0; i < 10000; i++) {
    if (i % 2) source += pick("T", 100) + (i % 8 == 1 ? pick(":s", 6) : "") + (i % 3 ? " " : " > ");
    source += pick("T", 100) + (i % 5 ? pick(".c", 500) : "") + (i % 7 < 3 ? pick(":s", 6) : "") + " {";
    for (int k = 0; k < 3; k++) source += " p" + to_string((i + 13 * k) % 40) + ": " + pick("$t", 2000) + ";";
    source += " }\n";
  }
  return source;
}

static bool resolves_a_design_system() {
  std::string source = design_system();
  std::optional<style::Sheet> sheet;
  timed("Compile 10,000 rules", [&] { return sheet.emplace(source), true; });

  std::vector<style::Path> paths(10000);
  for (style::Path &path : paths) {
    for (int depth = 0; depth < 12; depth++) {
      path.push_back({pick("T", 100), "", {pick("c", 500), pick("c", 500)}, {pick("s", 6)}});
    }
    path[0].theme = pick("m", 20);
  }
  auto resolve_all = [&] {
    return std::all_of(paths.begin(), paths.end(), [&](const style::Path &path) {
      return sheet->resolve(path).properties.size() == 40;
    });
  };
  bool is_right = timed("Resolve 10,000 widgets, each 12 deep", resolve_all);
  sheet.emplace(source + "@pass-down s0; @pass-down s1;");
  return timed("The same, with two states that pass down", resolve_all) && is_right;
}

static std::string token_chain(const char *last) {
  std::string source = "@property p: $t0;\n";
  for (int i = 0; i < 200000; i++) source += "@token t" + to_string(i) + ": $t" + to_string(i + 1) + ";";
  return source + "@token t200000: " + last + ";";
}

static bool follows_a_long_chain() {
  style::Property property = style::Sheet(token_chain("7px")).resolve({{"A"}}).at("p");
  return property.pixels() == 7 && property.origin.tokens.size() == 200001;
}

static bool refuses_a_long_cycle() try {
  style::Sheet sheet(token_chain("$t0"));
  return false;
} catch (const style::CompileError &error) {
  return error.problem == style::Problem::token_cycle;
}

static bool inherits_down_a_deep_path() {
  style::Sheet sheet("@inherited p: 0; Root { p: 7px } Root Row:hover Row { p: 1px }");
  style::Path path(2000, {"Row"});
  path[0].type = "Root";
  style::Style style = sheet.resolve(path);
  return style.at("p").pixels() == 7 && style.relevant_states.size() == 1998;
}

static bool reads_a_long_selector_list() {
  std::string source = "@property p: 0;\n";
  for (int i = 0; i < 100000; i++) source += ".c" + to_string(i) + ",\n";
  style::Sheet sheet(source + "#last { p: 7px } .c0 { p: 1px }");
  style::Property property = sheet.resolve({{"A", "last", {"c0"}}}).at("p");
  return property.pixels() == 7 && property.origin.line == 100002 && property.origin.rule->selector == "#last";
}

// Each theme extends the one before it, and only the middle one changes the token.
static bool follows_a_long_line_of_themes() {
  std::string source = "@token t: 0; @property p: $t; @theme m0 {}\n";
  for (int i = 1; i < 100000; i++) {
    source += "@theme m" + to_string(i) + " extends m" + to_string(i - 1) + (i == 50000 ? " { t: 7px }\n" : " {}\n");
  }
  style::Property property = style::Sheet(source).resolve({{"A", "", {}, {}, "m99999"}}).at("p");
  const style::TokenStep &step = property.origin.tokens.at(0);
  return property.pixels() == 7 && step.theme == "m50000" && step.line == 50001;
}

// 2,000 tokens that refer to t0, which 20 themes and the three modes of each of 30 axes set.
static bool mixes_many_axes() {
  std::string source = "@token t0: 1px; @property padding: $t1999;\n";
  for (int i = 1; i < 2000; i++) source += "@token t" + to_string(i) + ": $t0;\n";
  for (int i = 0; i < 20; i++) source += "@theme m" + to_string(i) + " { t0: 2px; }\n";
  style::Widget on_all = {"A"}, on_one = {"A", "", {}, {}, "", {{"a7", "z"}}};
  for (int i = 1; i <= 30; i++) {
    for (const char *mode : {"=x", "=y", "=z"}) source += "@mode a" + to_string(i) + mode + " { t0: " + to_string(i) + "px; }\n";
    on_all.modes["a" + to_string(i)] = "y";
  }

  auto start = std::chrono::steady_clock::now();
  style::Sheet sheet(source);
  bool is_right = std::chrono::steady_clock::now() - start < std::chrono::seconds(1);
  for (int i = 0; i <= 20; i++) {
    on_all.theme = on_one.theme = i < 20 ? "m" + to_string(i) : "base";
    is_right &= sheet.resolve({on_all}).at("padding").pixels() == 30;
    is_right &= sheet.resolve({on_one}).at("padding").pixels() == 7;
  }
  return is_right;
}

// Each token refers to the next in a mode of its own, and the last mode has the given setting.
static std::string mode_chain(int size, const char *last) {
  std::string source;
  for (int i = 0; i < size; i++) {
    std::string token = "t" + to_string(i), next = i + 1 < size ? "$t" + to_string(i + 1) : last;
    source += "@token " + token + ": 0; @mode a" + to_string(i) + "=on { " + token + ": " + next + " }\n";
  }
  return source + "@property p: $t0;";
}

static bool follows_a_chain_of_modes() {
  style::Widget widget = {"A"};
  for (int i = 0; i < 5000; i++) widget.modes["a" + to_string(i)] = "on";
  style::Style style = style::Sheet(mode_chain(5000, "7px")).resolve({widget});
  return style.at("p").pixels() == 7 && style.at("p").origin.tokens.size() == 5000 && style.modes.size() == 5000;
}

static bool refuses_a_long_loop_of_modes() try {
  style::Sheet sheet(mode_chain(100000, "$t0"));
  return false;
} catch (const style::CompileError &error) {
  return error.problem == style::Problem::token_cycle && error.line == 100000;
}

// The rule tests the state at every depth, and each of those depends on all that are above it.
static bool passes_a_state_down_a_deep_path() {
  style::Sheet sheet("@pass-down busy; @inherited p: 7px; Row:!busy { p: 1px }");
  style::Path path(2000, {"Row"});
  path[0] = {"Root", "", {}, {"busy"}};
  style::Style style = sheet.resolve(path);
  return style.at("p").pixels() == 7 && style.relevant_states.size() == 2000;
}

static bool passes_many_states_down() {
  std::string source = "@property p: 0; Row:s99999 { p: 7px }\n";
  style::Path path(12, {"Row"});
  for (int i = 0; i < 100000; i++) {
    source += "@pass-down s" + to_string(i) + ";\n";
    path[0].states.push_back("s" + to_string(i));
  }
  std::string text = style::Sheet(source).explain(path, "p");
  return text.rfind("p is 7px", 0) == 0 && std::count(text.begin(), text.end(), '\n') == 100003;
}

// Only the last of the selector's states clashes.
static bool finds_a_clash_among_many_states() {
  std::string source = "@pass-down s99999; @property p: 0; Root";
  for (int i = 0; i < 100000; i++) source += ":s" + to_string(i);
  source += " Row";
  for (int i = 0; i < 100000; i++) source += ":!s" + to_string(i);
  std::string text = style::Sheet(source + " { p: 7px }").explain({{"Root"}, {"Row"}}, "p");
  return text.find("can never match Row[1], since it needs s99999 both on and off\n") != std::string::npos;
}

int main() {
  bool is_right = resolves_a_design_system();
  is_right &= timed("A chain of 200,000 tokens", follows_a_long_chain);
  is_right &= timed("A cycle of 200,000 tokens", refuses_a_long_cycle);
  is_right &= timed("A path that's 2,000 deep", inherits_down_a_deep_path);
  is_right &= timed("A list of 100,000 selectors", reads_a_long_selector_list);
  is_right &= timed("A line of 100,000 themes", follows_a_long_line_of_themes);
  is_right &= timed("30 axes of 3 modes, with 20 themes", mixes_many_axes);
  is_right &= timed("A chain through 5,000 modes", follows_a_chain_of_modes);
  is_right &= timed("A loop through 100,000 modes", refuses_a_long_loop_of_modes);
  is_right &= timed("A state that passes down 2,000 deep", passes_a_state_down_a_deep_path);
  is_right &= timed("100,000 states that pass down", passes_many_states_down);
  is_right &= timed("A clash among 100,000 states", finds_a_clash_among_many_states);
  return is_right ? 0 : 1;
}
