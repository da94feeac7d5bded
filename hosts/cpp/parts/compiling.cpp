#include "parts.hpp"

const Compiling compiling_job = {[](std::string_view source) { return style::Sheet(source); }};
