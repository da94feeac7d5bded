// A sheet means the same however an editor saved it.

import random
import /compiler/errors { CompileError }
import /core/widget { Widget }
import /style_resolver { Sheet }
import ./drafts { one_of, property_names, random_draft }
import ./helpers { path_of }

test "a carriage return ends a comment and a line" {
  sheet = Sheet.compile("@property padding: 0;\r// Buttons.\rButton \{ padding: 1px }\r")
  padding = sheet.resolve(path_of("Button")).properties[0]
  expect padding.value == :size(1) and padding.origin.line == 3
}

test "a byte order mark is skipped, and isn't a column" {
  expect Sheet.compile("\u{feff}/**/").resolve(path_of("Button")).properties.is_empty()
  expect Sheet.compile("\u{feff}@tokens") fails CompileError { line: 1, column: 1, .. }
  expect Sheet.compile("\u{feff}@token a: $b;") fails CompileError { line: 1, column: 8, .. }
}

test "a sheet that's saved as Latin-1 is refused there, ahead of any other mistake" {
  expect Sheet.compile(concat(["oops!\r\n// ", [0xa9], " 2027"])) fails CompileError {
    problem: :syntax,
    message: "a sheet must be UTF-8, and this isn't",
    line: 2,
    column: 4,
  }
}

// Returns what a maintainer is told: the mistake and where it is, or why each property is as it is.
fn outcome(source: Str, path: [Widget]) -> Text {
  sheet = Sheet.compile(source) catch e { return "{e.line}:{e.column}: {e.message}" }
  property_names.map(name => sheet.explain(path, name)).join("")
}

test "line endings and a byte order mark change no value, line or column" (seed: u64) {
  var rng = random.new(seed), draft = random_draft(edit rng)
  var lines = draft.write(edit rng)
    .lines()
    .map(line => { line + one_of(edit rng, ["", " // Why.", " /* Why. */"]) })

  // Most sheets get a mistake, which is often on the first line.
  if rng.below(3) > 0 {
    at = if rng.below(2) == 0 { 0 } else { rng.below(lines.size) }
    lines[at] = one_of(edit rng, ["?", "/* é */ ?", "@token lost: $missing; "]) + lines[at]
  }

  var saved = one_of(edit rng, ["", "\u{feff}"])
  for line in lines { saved.add(line + one_of(edit rng, ["\n", "\r\n", "\r"])) }
  path = draft.random_path(edit rng, 4)
  expect outcome(saved, path) == outcome(lines.join("\n") + "\n", path)
}
