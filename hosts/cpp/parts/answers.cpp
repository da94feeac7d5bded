// Prints every answer and error for many random sheets and paths. A single program says what's
// right, and one that's split into parts has to print the same.
#include <future>
#include <iostream>
#include <random>
#include <sstream>

#include "parts.hpp"

using std::to_string;

static const Jobs jobs;

// Makes up a sheet that declares `count` names of each kind, and paths for it.
struct Inputs {
  unsigned count;
  std::mt19937 random{count};

  std::string name(const char *prefix) { return prefix + to_string(random() % count); }

  // One past the last is unknown.
  std::string any_name(const char *prefix) { return prefix + to_string(random() % (count + 1)); }

  std::string block(const char *prefix, const char *token_prefix = nullptr) {
    std::string text = " {";
    for (unsigned i = 0; i < count; i++) {
      if (random() % 4 == 0) continue;
      text += prefix + to_string(i) + ": " + (token_prefix ? name(token_prefix) : name("") + "px") + ";";
    }
    return text + "}\n";
  }

  std::string sheet() {
    std::string text;
    for (unsigned i = 0; i < count; i++) {
      std::string n = to_string(i);
      text += "@token k" + n + ": 0; @pass-down s" + n + (i % 2 ? "; @property p" : "; @inherited p") + n + ": 0;\n";
      text += "@theme t" + n + block("k");
      text += "@mode a" + n + "=on" + block("k");
      text += "T" + n + name(":s") + ", #i" + n + ", * > .c" + n + block("p", "$k");
    }
    return text;
  }

  style::Path path() {
    style::Path widgets(1 + random() % 4);
    for (style::Widget &widget : widgets) {
      widget = {any_name("T"), any_name("i"), {any_name("c")}, {any_name("s")}, any_name("t"), {{any_name("a"), "on"}}};
    }
    return widgets;
  }
};

static std::string text_of(const style::Style &style) {
  std::ostringstream out;
  out << style.theme;
  for (const auto &mode : style.modes) out << ' ' << mode.axis << '=' << mode.name << mode.depth;
  for (const auto &each : style.relevant_states) out << ' ' << each.depth << each.state;
  for (const auto &property : style.properties) {
    out << '\n' << property.name << ' ' << property.pixels() << ' ' << property.origin.line;
    if (const auto &rule = property.origin.rule) out << ' ' << rule->depth << rule->selector;
    for (const auto &step : property.origin.tokens) {
      out << ' ' << step.name << (step.mode ? step.mode->axis : step.theme) << ' ' << step.line;
    }
    for (const auto &each : property.depends_on) out << ' ' << each.depth << each.state;
  }
  return out.str();
}

template <class Call> static std::string outcome(Call call) try {
  return call() + "\n";
} catch (const std::exception &error) {
  return std::string(typeid(error).name()) + " " + error.what() + "\n";
}

static std::string answers(const style::Sheet &sheet, const style::Path &path, const std::string &property) {
  return outcome([&] { return text_of(jobs.resolve(sheet, path)); }) +
         outcome([&] { return jobs.explain(sheet, path, property); });
}

int main() {
  const std::string huge(too_large, 'x');
  for (unsigned count : {1, 2, 7, 8, 9, 10, 17, 40}) {
    Inputs inputs{count};
    const std::string source = inputs.sheet();
    const style::Sheet sheet = jobs.compile(source);
    for (std::string mistake : {"A {", "@theme t0 {}", "@token k: $k;", "\xff"}) {
      std::cout << outcome([&] { return jobs.compile(source + mistake), std::string(); });
    }
    std::cout << answers(sheet, {}, "p0");

    // Calls that stop: text that isn't UTF-8, and names that there's no memory to copy.
    std::cout << answers(sheet, {{"\xff"}}, "p0") << answers(sheet, {{"T0"}}, "\xff");
    std::cout << answers(sheet, {{"T0", "", {}, {}, huge}}, "p0");
    std::cout << outcome([&] { return jobs.compile(huge + " {}"), std::string(); });

    std::vector<std::future<std::string>> threads;
    for (int i = 0; i < 20; i++) {
      threads.push_back(std::async(std::launch::async, answers, sheet, inputs.path(), inputs.any_name("p")));
    }
    for (auto &thread : threads) std::cout << thread.get();
  }
}
