// Sheets with too many names to be searched one by one, so that the library hashes them.
#include "parts.hpp"

static const Jobs jobs;

// Repeats a text for each number from 1 to 20, with that in place of each N.
static std::string twenty(std::string_view pattern) {
  std::string text;
  for (int number = 1; number <= 20; number++) {
    for (char c : pattern) text += c == 'N' ? std::to_string(number) : std::string(1, c);
  }
  return text;
}

static void a_rule_is_found_among_many_types() {
  style::Sheet sheet = jobs.compile("@property padding: 0; A, B, C, D, E, F, G, H, Button:hover { padding: 6px; }");
  style::Path path = {{"Button", "", {}, {"hover"}}};
  EXPECT(jobs.resolve(sheet, path).at("padding").pixels() == 6);
  EXPECT(jobs.resolve(sheet, path).needs_restyle(0, "hover"));
  EXPECT(jobs.explain(sheet, path, "padding") ==
         "padding is 6px in theme base\n"
         "  set by `Button:hover` on line 1\n"
         "  depends on hover of Button[0]\n");
}

static void a_theme_and_a_mode_are_found_among_many() {
  style::Sheet sheet = jobs.compile("@token gap: 0; @property padding: $gap;" +
                                    twenty("@theme tN { gap: Npx; } @mode size=mN { gap: Npx; }"));
  EXPECT(jobs.resolve(sheet, {{"Button", "", {}, {}, "t3"}}).at("padding").pixels() == 3);
  EXPECT(jobs.resolve(sheet, {{"Button", "", {}, {}, "t3", {{"size", "m7"}}}}).at("padding").pixels() == 7);
  auto error = thrown<style::ResolveError>([&] { jobs.resolve(sheet, {{"Button", "", {}, {}, "t21"}}); });
  EXPECT(error && error->what() == std::string("there's no theme t21"));
}

static void a_passed_state_and_each_setting_are_found_among_many() {
  style::Sheet sheet = jobs.compile(twenty("@pass-down sN; @token kN: 0; @property pN: 0;") +
                                    "@mode size=big {" + twenty("kN: Npx;") + "}" +
                                    "Button:s3 {" + twenty("pN: $kN;") + "}");
  style::Style on = jobs.resolve(sheet, {{"Panel", "", {}, {"s3"}, "", {{"size", "big"}}}, {"Button"}});
  style::Style off = jobs.resolve(sheet, {{"Panel", "", {}, {}, "", {{"size", "big"}}}, {"Button"}});
  for (int number = 1; number <= 20; number++) {
    EXPECT(on.at("p" + std::to_string(number)).pixels() == number);
    EXPECT(off.at("p" + std::to_string(number)).pixels() == 0);
  }
}

int main() {
  a_rule_is_found_among_many_types();
  a_theme_and_a_mode_are_found_among_many();
  a_passed_state_and_each_setting_are_found_among_many();
}
