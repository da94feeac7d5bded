// Tests that a call which runs out of memory throws std::bad_alloc, and gives back all that it took.
#include <cstring>

#include "expect.hpp"
#include "style_resolver.hpp"

// The library and `new` get memory from here. Allocations fail once `allowance` of them have been made.
static const long unlimited = -1;
static long allowance = unlimited, blocks_in_use = 0;

static void *resize(void *block, std::size_t size) {
  if (allowance == 0) return nullptr;
  if (allowance != unlimited) allowance--;
  if (!block) blocks_in_use++;
  return std::realloc(block, size);
}

static void *allocate(std::size_t size) { return resize(nullptr, size); }

static void *allocate_zeros(std::size_t size) {
  void *block = allocate(size);
  return block ? std::memset(block, 0, size) : nullptr;
}

static void release(void *block) {
  if (block) blocks_in_use--;
  std::free(block);
}

void *operator new(std::size_t size) {
  if (void *block = allocate(size)) return block;
  throw std::bad_alloc();
}

void operator delete(void *block) noexcept { release(block); }
void operator delete(void *block, std::size_t) noexcept { release(block); }

static void a_sheet_that_is_too_large_leaves_nothing_behind() {
  std::string source;
  for (int i = 0; i < 1000; i++) {
    source += "@token t" + std::to_string(i) + ": 0; @theme m" + std::to_string(i) + " {}";
  }
  const long blocks_before = blocks_in_use;
  allowance = 100;
  EXPECT(thrown<std::bad_alloc>([&] { style::Sheet sheet(source); }));
  allowance = unlimited;
  EXPECT(blocks_in_use == blocks_before);
}

// Runs out of memory at a call's first allocation, then at its second, and so on until it has
// enough. The call returns whether it got the right answer.
template <class Call> static void run_out_everywhere(Call call) {
  const long blocks_before = blocks_in_use;
  for (long count = 0;; count++) {
    allowance = count;
    bool ran_out = thrown<std::bad_alloc>([&] { EXPECT(call()); }).has_value();
    allowance = unlimited;
    EXPECT(blocks_in_use == blocks_before);
    if (!ran_out) return EXPECT(count > 0);
  }
}

static void any_call_can_run_out_anywhere() {
  const char source[] = R"(@token ink: #000; @token text: $ink; @theme dark { ink: #fff; }
    @mode contrast=high { text: $ink; }
    @inherited color: $text; @property padding: 0;
    Dialog:active, .modal { color: $text; } Dialog > Button:hover { padding: 2px; })";
  const style::Path path = {{"Dialog", "", {"modal"}, {}, "dark", {{"contrast", "high"}}},
                            {"Button", "ok", {}, {"hover"}}};
  const style::Path unthemed = {{"Button", "", {}, {}, "drak"}}, garbled = {{"\xff"}};
  const style::Path unknown_mode = {{"Button", "", {}, {}, "", {{"motion", "off"}}}};
  const style::Sheet sheet(source);
  const std::string explanation = sheet.explain(path, "color");

  run_out_everywhere([&] { return style::Sheet(source).explain(path, "color") == explanation; });
  run_out_everywhere([&] { return sheet.resolve(path).at("padding").pixels() == 2; });
  run_out_everywhere([&] { return sheet.explain(path, "color") == explanation; });

  run_out_everywhere([&] { return thrown<style::CompileError>([] { style::Sheet("A { b"); }); });
  run_out_everywhere([&] { return thrown<style::CompileError>([] { style::Sheet("@token a: $a;"); }); });
  run_out_everywhere([&] { return thrown<style::CompileError>([] { style::Sheet("@token a: 0; @mode b=c { a: $a }"); }); });
  run_out_everywhere([&] { return thrown<style::CompileError>([] { style::Sheet("\r// \xa9"); }); });
  run_out_everywhere([&] { return thrown<style::ResolveError>([&] { sheet.resolve(unthemed); }); });
  run_out_everywhere([&] { return thrown<style::ResolveError>([&] { sheet.resolve(unknown_mode); }); });
  run_out_everywhere([&] { return thrown<style::ResolveError>([&] { sheet.explain(path, "gap"); }); });
  run_out_everywhere([&] { return thrown<style::Error>([&] { sheet.resolve(garbled); }); });
}

static void passing_a_state_down_can_run_out_anywhere() {
  const char source[] = "@pass-down busy; @property padding: 0; Button:busy { padding: 2px }";
  const style::Path path = {{"Dialog", "", {}, {"busy"}}, {"Button"}};
  const std::string explanation = style::Sheet(source).explain(path, "padding");

  run_out_everywhere([&] { return style::Sheet(source).resolve(path).at("padding").pixels() == 2; });
  run_out_everywhere([&] { return style::Sheet(source).explain(path, "padding") == explanation; });
  run_out_everywhere([&] { return thrown<style::CompileError>([] { style::Sheet("@pass-down a; @pass-down a;"); }); });
}

int main() {
  static const style_resolver_Allocator allocator = {allocate, allocate_zeros, resize, release};
  style_resolver_use_allocator(&allocator);
  any_call_can_run_out_anywhere();
  passing_a_state_down_can_run_out_anywhere();
  a_sheet_that_is_too_large_leaves_nothing_behind();
}
