// What the C++ tests share.
#pragma once

#include <cstdio>
#include <cstdlib>
#include <optional>

#define EXPECT(...) \
  ((__VA_ARGS__) ? void() : (std::fprintf(stderr, "line %d: %s\n", __LINE__, #__VA_ARGS__), std::exit(1)))

template <class Exception, class Call> static std::optional<Exception> thrown(Call call) {
  try {
    call();
  } catch (const Exception &exception) {
    return exception;
  }
  return std::nullopt;
}
