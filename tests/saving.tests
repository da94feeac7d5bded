// A sheet means the same however an editor saved it.

import /compiler/errors { CompileError }
import /style_resolver { Sheet }
import ./helpers { path_of }

test "a carriage return ends a comment and a line" {
  sheet = Sheet.compile("@property padding: 0;\r// Buttons.\rButton \{ padding: 1px }\r")
  padding = sheet.resolve(path_of("Button")).properties[0]
  expect padding.value == :size(1) and padding.origin.line == 3
}

test "a byte order mark isn't a column" {
  expect Sheet.compile("\u{feff}@tokens") fails CompileError { line: 1, column: 1, .. }
  expect Sheet.compile("\u{feff}@token a: $b;") fails CompileError { line: 1, column: 8, .. }
}
