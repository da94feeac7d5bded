// The C++17 interface of the style resolver. It converts values to and from the generated C
// interface, and turns failures into exceptions. Everything that it returns owns its data.
#pragma once

#include <algorithm>
#include <cstdint>
#include <map>
#include <memory>
#include <new>
#include <optional>
#include <stdexcept>
#include <string>
#include <string_view>
#include <type_traits>
#include <variant>
#include <vector>

// Without this the C types are hidden, and GCC warns about each class that holds one.
#ifndef STET_HIDES_NOTHING
#define STET_HIDES_NOTHING
#endif
#include "style_resolver.h"

namespace style {

struct Widget {
  std::string type;
  std::string id = {};  // Empty if it has none.
  std::vector<std::string> classes = {};
  std::vector<std::string> states = {};  // The ones that are on.
  std::string theme = {};                // Empty if it has its parent's.
  // A mode for each of some axes, as in {{"density", "compact"}}. On an axis that's left out, or
  // whose mode is empty, it has its parent's.
  std::map<std::string, std::string> modes = {};
};

// A widget's ancestors from the root down, and then the widget. A depth is an index in this.
using Path = std::vector<Widget>;

struct Color {
  std::uint8_t red, green, blue, alpha = 255;

  bool operator==(const Color &other) const {
    return red == other.red && green == other.green && blue == other.blue && alpha == other.alpha;
  }
  bool operator!=(const Color &other) const { return !(*this == other); }
};

struct WidgetState { std::size_t depth; std::string state; };
struct ModeInEffect { std::string axis, name; std::size_t depth; };  // The widget at `depth` chose it.
struct MatchedRule { std::string selector; std::size_t depth; };
struct ModeName { std::string axis, name; };

// A token, with the theme or the mode whose setting of it was used, and that setting's line.
struct TokenStep {
  std::string name;
  std::string theme;  // Empty if a mode's setting was used.
  std::int64_t line;
  std::optional<ModeName> mode = {};  // Empty if a theme's was.
};

struct Origin {
  std::optional<MatchedRule> rule;  // Empty if the property has its initial value.
  std::int64_t line;                // The line that sets the property.
  std::vector<TokenStep> tokens;    // The tokens that lead from that line to the value.
};

struct Property {
  std::string name;
  std::variant<Color, double> value;  // A size is in pixels.
  Origin origin;
  std::vector<WidgetState> depends_on;

  // Each of these throws std::bad_variant_access if the property is of the other kind.
  Color color() const { return std::get<Color>(value); }
  double pixels() const { return std::get<double>(value); }
};

struct Style {
  std::string theme;
  std::vector<Property> properties;  // In the order that the sheet declares them.
  std::vector<WidgetState> relevant_states;
  std::vector<ModeInEffect> modes = {};  // In the order that the sheet declares them.

  // Throws std::out_of_range if the sheet has no such property.
  const Property &at(std::string_view name) const {
    for (const Property &property : properties) {
      if (property.name == name) return property;
    }
    throw std::out_of_range("there's no property " + std::string(name));
  }

  // Returns whether to resolve again when this state of the widget at `depth` goes on or off.
  bool needs_restyle(std::size_t depth, std::string_view state) const {
    return std::any_of(relevant_states.begin(), relevant_states.end(), [&](const WidgetState &each) {
      return each.depth == depth && each.state == state;
    });
  }
};

enum class Problem {
  syntax = style_resolver_Problem_syntax,
  unknown_name = style_resolver_Problem_unknown_name,
  duplicate_name = style_resolver_Problem_duplicate_name,
  wrong_kind = style_resolver_Problem_wrong_kind,
  token_cycle = style_resolver_Problem_token_cycle,
};

// The library throws this, or std::bad_alloc. A widget's text or a property's name that isn't UTF-8
// gives a plain Error.
struct Error : std::runtime_error { using std::runtime_error::runtime_error; };

struct ResolveError : Error { using Error::Error; };

struct CompileError : Error {
  Problem problem;
  std::int64_t line, column;

  CompileError(Problem problem, std::int64_t line, std::int64_t column, const std::string &message)
      : Error(std::to_string(line) + ":" + std::to_string(column) + ": " + message),
        problem(problem), line(line), column(column) {}
};

namespace detail {

// A program, its toolkit and its plugins may each link a copy of the library, with its own hash
// seed, allocator and way of stopping a call. Only the copy that compiled a sheet can read or free
// it, so every other part has to reach it through these virtual functions.
class CompiledSheet {
 public:
  virtual ~CompiledSheet() = default;
  virtual Style resolve(const Path &path) const = 0;
  virtual std::string explain(const Path &path, std::string_view property) const = 0;
};

// Whatever calls the library belongs in this unnamed namespace. Outside it, the loader may swap an
// inline function for another part's, which would call that part's copy.
namespace {

// Owns all the memory that a call of the library takes, including its result's. Without a heap, a
// call that ran out of memory would leak what it had.
class Heap {
 public:
  Heap() = default;
  Heap(const Heap &) = delete;
  ~Heap() { style_resolver_free_heap(&heap_); }

  // Runs a call so that, if it stops, it throws instead of ending the process.
  template <class Call> auto attempt(Call call) {
    decltype(call()) result;
    style_resolver_TryStatus status = style_resolver_TRY(&heap_, result = call());
    if (status == style_resolver_OUT_OF_MEMORY) throw std::bad_alloc();
    if (status != style_resolver_RETURNED) throw Error(why_stopped());
    return result;
  }

 private:
  // The C interface tests a call's arguments, but doesn't say what it found. Of what this header
  // passes, only text that isn't UTF-8 can fail that test.
  static std::string why_stopped() {
    std::string reason = style_resolver_stopped();
    if (reason.rfind("Where at the boundary", 0) != 0) return reason;
    return "a widget's text or a property's name isn't UTF-8";
  }

  style_resolver_Heap heap_ = {};
};

template <class Text> std::string to_string(const Text &text) { return {text.data, text.size}; }

// Lends a Path to the library, without copying its strings.
class LentPath {
 public:
  explicit LentPath(const Path &path) {
    std::size_t name_count = 0, mode_count = 0;
    for (const Widget &widget : path) {
      name_count += widget.classes.size() + widget.states.size();
      mode_count += widget.modes.size();
    }
    names_.reserve(name_count);  // The widgets point into these two, so they must never move.
    modes_.reserve(mode_count);
    widgets_.reserve(path.size());
    for (const Widget &widget : path) {
      widgets_.push_back({lend(widget.type), lend_unless_empty(widget.id), lend(widget.classes),
                          lend(widget.states), lend_unless_empty(widget.theme), lend(widget.modes)});
    }
  }
  LentPath(const LentPath &) = delete;

  style_resolver_WidgetSlice slice() const { return {widgets_.data(), widgets_.size()}; }

 private:
  static style_resolver_Text lend(const std::string &text) { return {text.data(), text.size(), 0}; }

  static style_resolver_TextOrNone lend_unless_empty(const std::string &text) {
    return {!text.empty(), lend(text)};
  }

  style_resolver_TextList lend(const std::vector<std::string> &names) {
    std::size_t start = names_.size();
    for (const std::string &name : names) names_.push_back(lend(name));
    return {names_.data() + start, names.size(), 0};
  }

  style_resolver_ModeNameList lend(const std::map<std::string, std::string> &modes) {
    std::size_t start = modes_.size();
    for (const auto &[axis, name] : modes) {
      if (!name.empty()) modes_.push_back({lend(axis), lend(name)});
    }
    return {modes_.data() + start, modes_.size() - start, 0};
  }

  std::vector<style_resolver_Text> names_;
  std::vector<style_resolver_ModeName> modes_;
  std::vector<style_resolver_Widget> widgets_;
};

// Lets emplace_back build a function's result in the vector, where push_back would have to move
// each of its strings.
template <class Make> struct InPlace {
  Make make;
  operator std::invoke_result_t<Make>() const { return make(); }
};

template <class List, class Convert> auto convert_each(const List &list, Convert convert) {
  std::vector<decltype(convert(*list.data))> items;
  items.reserve(list.size);
  for (std::size_t i = 0; i < list.size; i++) {
    auto make = [&] { return convert(list.data[i]); };
    items.emplace_back(InPlace<decltype(make)>{make});
  }
  return items;
}

inline WidgetState to_state(const style_resolver_WidgetState &state) {
  return {std::size_t(state.depth), to_string(state.state)};
}

inline ModeInEffect to_mode_in_effect(const style_resolver_ModeInEffect &each) {
  return {to_string(each.mode.axis), to_string(each.mode.name), std::size_t(each.depth)};
}

inline TokenStep to_step(const style_resolver_TokenStep &step) {
  std::optional<ModeName> mode;
  if (step.mode.is_some) mode = {to_string(step.mode.value.axis), to_string(step.mode.value.name)};
  return {to_string(step.name), to_string(step.theme), step.line, std::move(mode)};
}

inline Origin to_origin(const style_resolver_Origin &origin) {
  std::optional<MatchedRule> rule;
  if (origin.rule.is_some) {
    rule = {to_string(origin.rule.value.selector), std::size_t(origin.rule.value.depth)};
  }
  return {std::move(rule), origin.line, convert_each(origin.tokens, to_step)};
}

inline std::variant<Color, double> to_value(const style_resolver_Value &value) {
  if (value.kind == style_resolver_Value_size) return double(value.size) / 1000;
  return Color{value.color.red, value.color.green, value.color.blue, value.color.alpha};
}

inline Property to_property(const style_resolver_ResolvedProperty &property) {
  return {to_string(property.name), to_value(property.value), to_origin(property.origin),
          convert_each(property.depends_on, to_state)};
}

[[noreturn]] inline void throw_error(const style_resolver_ResolveError &error) {
  if (error.kind == style_resolver_ResolveError_empty_path) throw ResolveError("the path is empty");
  if (error.kind == style_resolver_ResolveError_unknown_theme) {
    throw ResolveError("there's no theme " + to_string(error.unknown_theme));
  }
  if (error.kind == style_resolver_ResolveError_unknown_mode) {
    const style_resolver_ModeName &mode = error.unknown_mode;
    throw ResolveError("there's no mode " + to_string(mode.axis) + "=" + to_string(mode.name));
  }
  throw ResolveError("there's no property " + to_string(error.unknown_property));
}

// A sheet in the copy of the library that this source file is linked with.
class LocalSheet final : public CompiledSheet {
 public:
  explicit LocalSheet(std::string_view source) {
    style_resolver_Bytes bytes = {reinterpret_cast<const std::uint8_t *>(source.data()), source.size()};
    auto made = heap_.attempt([&] { return style_resolver_Sheet_compile(bytes); });
    if (made.kind == style_resolver_SheetOrCompileError_failed) {
      const style_resolver_CompileError &error = made.failed;
      throw CompileError(Problem(error.problem), error.line, error.column, to_string(error.message));
    }
    sheet_ = made.ok;
  }

  Style resolve(const Path &path) const override {
    LentPath lent(path);
    Heap heap;
    auto made = heap.attempt([&] { return style_resolver_Sheet_resolve(&sheet_, lent.slice()); });
    if (made.kind == style_resolver_StyleOrResolveError_failed) throw_error(made.failed);
    return {to_string(made.ok.theme), convert_each(made.ok.properties, to_property),
            convert_each(made.ok.relevant_states, to_state), convert_each(made.ok.modes, to_mode_in_effect)};
  }

  std::string explain(const Path &path, std::string_view property) const override {
    LentPath lent(path);
    Heap heap;
    auto made = heap.attempt([&] {
      return style_resolver_Sheet_explain(&sheet_, lent.slice(), {property.data(), property.size()});
    });
    if (made.kind == style_resolver_TextOrResolveError_failed) throw_error(made.failed);
    return to_string(made.ok);
  }

 private:
  Heap heap_;
  style_resolver_Sheet sheet_;
};

}  // namespace
}  // namespace detail

// A compiled style sheet. It never changes, so copies share it, and any thread can use it. So can
// any part of a program, but a plugin has to stay loaded until the sheets that it compiled are gone.
class Sheet {
 public:
  // Throws CompileError if the sheet has a mistake, or isn't UTF-8.
  explicit Sheet(std::string_view source) : compiled_(std::make_shared<detail::LocalSheet>(source)) {}

  // Declaring these makes a move copy too, so that no Sheet is ever left empty.
  Sheet(const Sheet &) = default;
  Sheet &operator=(const Sheet &) = default;

  // Resolves the last widget of the path. Throws ResolveError if the path is empty, or if the sheet
  // doesn't have the widget's theme or one of its modes.
  Style resolve(const Path &path) const { return compiled_->resolve(path); }

  // Says why a property has its value, in a few lines that are meant for people. Throws
  // ResolveError as resolve does, and if the sheet doesn't have the property.
  std::string explain(const Path &path, std::string_view property) const {
    return compiled_->explain(path, property);
  }

 private:
  std::shared_ptr<const detail::CompiledSheet> compiled_;
};

}  // namespace style
