// Tests what a C++ caller is told about bytes that aren't UTF-8.
#include <random>
#include <typeinfo>

#include "expect.hpp"
#include "style_resolver.hpp"

static const std::string first_line = "@property padding: 0;\n";

static bool mentions_utf8(const style::Error &error) {
  return std::string_view(error.what()).find("UTF-8") != std::string_view::npos;
}

static bool is_refused_at(std::string_view source, int line, int column) {
  try {
    style::Sheet sheet(source);
  } catch (const style::CompileError &error) {
    return error.problem == style::Problem::syntax && error.line == line && error.column == column &&
           mentions_utf8(error);
  } catch (const style::Error &) {
  }
  return false;
}

template <class Call> static bool throws_a_plain_utf8_error(Call call) {
  try {
    call();
  } catch (const style::Error &error) {
    return typeid(error) == typeid(style::Error) && mentions_utf8(error);
  }
  return false;
}

static void a_sheet_is_refused_where_it_stops_being_utf8() {
  EXPECT(is_refused_at(first_line + "// \xa9", 2, 4));
  EXPECT(is_refused_at(first_line + "// \xc0\x80", 2, 4));
  EXPECT(is_refused_at(first_line + "// \xed\xa0\x80", 2, 4));
  EXPECT(!thrown<style::Error>([] { style::Sheet(first_line + "// \xc2\xa9"); }));
  EXPECT(is_refused_at("\xff\xfe", 1, 1));
  EXPECT(is_refused_at("\xef\xbb\xbf/* \xc3\xa9 \xff", 1, 6));
  EXPECT(is_refused_at("oops!\r// \xc3", 2, 4));
}

static void a_widget_is_refused_and_leaves_the_sheet_usable() {
  style::Sheet sheet(first_line);
  EXPECT(throws_a_plain_utf8_error([&] { sheet.resolve({{"Button", "", {"\xff"}}}); }));
  EXPECT(sheet.resolve({{"Button"}}).at("padding").pixels() == 0);
}

// Returns the size of the character that starts some bytes, or 0 if they don't start with one.
static std::size_t char_size(std::string_view bytes) {
  unsigned lead = std::uint8_t(bytes[0]);
  if (lead < 0x80) return 1;
  std::size_t size = 0;
  while (lead & (0x80 >> size)) size++;
  if (size < 2 || size > 4 || size > bytes.size()) return 0;

  unsigned code = lead & (0x7f >> size);
  for (std::uint8_t byte : bytes.substr(1, size - 1)) {
    if (byte >> 6 != 2) return 0;
    code = code << 6 | (byte & 0x3f);
  }
  const unsigned least[] = {0, 0, 0x80, 0x800, 0x10000};
  return code >= least[size] && code <= 0x10ffff && !(0xd800 <= code && code <= 0xdfff) ? size : 0;
}

// How many characters an editor shows on each line, up to the first invalid sequence.
struct Shown {
  std::vector<int> widths = {0};
  bool is_valid = true;

  explicit Shown(std::string_view bytes) {
    if (bytes.substr(0, 3) == "\xef\xbb\xbf") bytes.remove_prefix(3);
    while (is_valid && !bytes.empty()) {
      std::size_t size = bytes.substr(0, 2) == "\r\n" ? 2 : char_size(bytes);
      if (size == 0) is_valid = false;
      else if (bytes[0] == '\r' || bytes[0] == '\n') widths.push_back(0);
      else widths.back()++;
      bytes.remove_prefix(size);
    }
  }
};

// Mixes pieces of a sheet with any bytes, and with sequences at the edges of what UTF-8 allows.
static std::string random_bytes() {
  static std::mt19937 random(1);
  static const char *const pieces[] = {
      "\n", "\r", "\r\n", "\t", " ", "//", "/*", "*/", "A", ".a", "{}", "{ p: 0 }", "@property p: 0;",
      "@token t: $t;", "\xef\xbb\xbf", "\xc3\xa9", "\xef\xbf\xbd", "\xf0\x9f\x8e\xa8"};
  static const char leads[] = "\xc0\xc1\xc2\xdf\xe0\xe1\xed\xef\xf0\xf1\xf4\xf5\xf8";
  static const char tails[] = "\x7f\x80\x8f\x90\x9f\xa0\xbf\xc0";

  std::string bytes;
  for (int count = random() % 12; count > 0; count--) {
    if (random() % 8 > 0) {
      bytes += pieces[random() % std::size(pieces)];
    } else if (random() % 3 == 0) {
      bytes += char(random());
    } else {
      bytes += leads[random() % (sizeof leads - 1)];
      for (int more = random() % 4; more > 0; more--) bytes += tails[random() % (sizeof tails - 1)];
    }
  }
  return bytes;
}

static void any_bytes_compile_or_are_refused_at_a_place_that_they_have() {
  for (int i = 0; i < 100000; i++) {
    std::string source = random_bytes();
    Shown shown(source);
    int line_count = shown.widths.size();
    if (!shown.is_valid) {
      EXPECT(is_refused_at(source, line_count, shown.widths.back() + 1));
    } else if (auto error = thrown<style::CompileError>([&] { style::Sheet sheet(source); })) {
      EXPECT(!mentions_utf8(*error) && 1 <= error->line && error->line <= line_count);
      EXPECT(1 <= error->column && error->column <= shown.widths[error->line - 1] + 1);
    }
  }
}

static void any_name_is_blamed_on_utf8_just_if_it_is_invalid() {
  style::Sheet sheet(first_line);
  for (int i = 0; i < 2000; i++) {
    std::string name = random_bytes();
    bool is_invalid = !Shown(name).is_valid;
    EXPECT(throws_a_plain_utf8_error([&] { sheet.explain({{"A"}}, name); }) == is_invalid);

    const style::Path widgets = {
        {name}, {"A", name}, {"A", "", {"a", name}}, {"A", "", {}, {"a", name}}, {"A", "", {}, {}, name},
        {"A", "", {}, {}, "", {{name, "a"}}}, {"A", "", {}, {}, "", {{"a", name}}}};
    for (const style::Widget &widget : widgets) {
      style::Path path(3, {"A", "", {}, {}, "base"});
      path[i % 3] = widget;
      EXPECT(throws_a_plain_utf8_error([&] { sheet.resolve(path); }) == is_invalid);
      EXPECT(throws_a_plain_utf8_error([&] { sheet.explain(path, "padding"); }) == is_invalid);
    }
  }
}

int main() {
  any_bytes_compile_or_are_refused_at_a_place_that_they_have();
  any_name_is_blamed_on_utf8_just_if_it_is_invalid();
  a_sheet_is_refused_where_it_stops_being_utf8();
  a_widget_is_refused_and_leaves_the_sheet_usable();
}
