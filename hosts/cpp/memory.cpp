// Tests that a call which runs out of memory throws std::bad_alloc, and gives back all that it took.
#include <cstring>

#include "expect.hpp"
#include "style_resolver.hpp"

// The library gets its memory from here. An allocation fails once `allowance` others have been made.
static const long unlimited = -1;
static long allowance = unlimited, blocks_in_use = 0;

static void *resize(void *block, std::size_t size) {
  if (allowance == 0) return nullptr;
  if (allowance != unlimited) allowance--;
  if (!block) blocks_in_use++;
  return std::realloc(block, size);
}

static void *allocate(std::size_t size) { return resize(nullptr, size); }

static void *allocate_zeros(std::size_t size) {
  void *block = allocate(size);
  return block ? std::memset(block, 0, size) : nullptr;
}

static void release(void *block) {
  if (block) blocks_in_use--;
  std::free(block);
}

static void a_sheet_that_is_too_large_leaves_nothing_behind() {
  std::string source;
  for (int i = 0; i < 1000; i++) {
    source += "@token t" + std::to_string(i) + ": 0; @theme m" + std::to_string(i) + " {}";
  }
  allowance = 100;
  EXPECT(thrown<std::bad_alloc>([&] { style::Sheet sheet(source); }));
  allowance = unlimited;
  EXPECT(blocks_in_use == 0);
}

int main() {
  static const style_resolver_Allocator allocator = {allocate, allocate_zeros, resize, release};
  style_resolver_use_allocator(&allocator);
  a_sheet_that_is_too_large_leaves_nothing_behind();
}
