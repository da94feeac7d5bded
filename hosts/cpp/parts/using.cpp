#include "parts.hpp"

const Using using_job = {
    [](const style::Sheet &sheet, const style::Path &path) { return sheet.resolve(path); },
    [](const style::Sheet &sheet, const style::Path &path, std::string_view property) {
      return sheet.explain(path, property);
    },
};
