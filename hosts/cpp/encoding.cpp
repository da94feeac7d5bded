// Tests what a C++ caller is told about bytes that aren't UTF-8.
#include <typeinfo>

#include "expect.hpp"
#include "style_resolver.hpp"

static const std::string first_line = "@property padding: 0;\n";

static bool mentions_utf8(const style::Error &error) {
  return std::string_view(error.what()).find("UTF-8") != std::string_view::npos;
}

static bool is_refused_at(std::string_view source, int line, int column) {
  try {
    style::Sheet sheet(source);
  } catch (const style::CompileError &error) {
    return error.problem == style::Problem::syntax && error.line == line && error.column == column &&
           mentions_utf8(error);
  } catch (const style::Error &) {
  }
  return false;
}

template <class Call> static bool throws_a_plain_utf8_error(Call call) {
  try {
    call();
  } catch (const style::Error &error) {
    return typeid(error) == typeid(style::Error) && mentions_utf8(error);
  }
  return false;
}

static void a_sheet_is_refused_where_it_stops_being_utf8() {
  EXPECT(is_refused_at(first_line + "// \xa9", 2, 4));
  EXPECT(is_refused_at(first_line + "// \xc0\x80", 2, 4));
  EXPECT(is_refused_at(first_line + "// \xed\xa0\x80", 2, 4));
  EXPECT(!thrown<style::Error>([] { style::Sheet(first_line + "// \xc2\xa9"); }));
  EXPECT(is_refused_at("\xff\xfe", 1, 1));
  EXPECT(is_refused_at("\xef\xbb\xbf/* \xc3\xa9 \xff", 1, 6));
  EXPECT(is_refused_at("oops!\r// \xc3", 2, 4));
}

static void a_widget_is_refused_and_leaves_the_sheet_usable() {
  style::Sheet sheet(first_line);
  EXPECT(throws_a_plain_utf8_error([&] { sheet.resolve({{"Button", "", {"\xff"}}}); }));
  EXPECT(sheet.resolve({{"Button"}}).at("padding").pixels() == 0);
}

int main() {
  a_sheet_is_refused_where_it_stops_being_utf8();
  a_widget_is_refused_and_leaves_the_sheet_usable();
}
