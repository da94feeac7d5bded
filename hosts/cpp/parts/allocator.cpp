// Gives one part's copy of the library an allocator of its own, which has to get back each block
// that it gave, and refuses a very large one.
#include <atomic>

#include "parts.hpp"

namespace {

std::atomic<long> blocks_in_use;

void *counted(void *block) {
  if (block) blocks_in_use++;
  return block;
}

const style_resolver_Allocator allocator = {
    [](std::size_t size) { return size < too_large ? counted(std::malloc(size)) : nullptr; },
    [](std::size_t size) { return size < too_large ? counted(std::calloc(size, 1)) : nullptr; },
    [](void *block, std::size_t size) { return size < too_large ? std::realloc(block, size) : nullptr; },
    [](void *block) {
      if (block) blocks_in_use--;
      std::free(block);
    },
};

const struct Audit {
  Audit() { style_resolver_use_allocator(&allocator); }
  ~Audit() { EXPECT(blocks_in_use == 0); }
} audit;

}  // namespace
