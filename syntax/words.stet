// The words and comments of a style sheet.

import scan { Scanner }

pub const name_bytes = ascii_set_where(c => c.is_letter() or c.is_digit() or c is '-' | '_')

const byte_order_mark = "\u{feff}"

// Returns a sheet as an editor shows it. The scan package only ends a line or a comment at an LF,
// and would count a byte order mark as a column.
pub fn plain_text(source: [u8]) -> Text {
  source.utf8_lossy().trim_prefix(byte_order_mark).replace("\r\n", "\n").replace("\r", "\n")
}

pub fn new_scanner(source: Str) -> Scanner {
  scan.new(source, scan.Comments { line: "//", open: "/*", close: "*/" })
}

// Skips the `/* */` comments that start right here, but no white space. Returns whether it found
// any.
pub fn skip_block_comments(edit scanner: Scanner) -> Bool {
  claim scanner.remaining() <= old scanner.remaining()

  start = scanner.offset()
  while scanner.rest.strip_prefix("/*") is some(inside) and inside.contains("*/") {
    _ = scanner.eat("/*")
    _ = scanner.eat_until_text("*/")
    _ = scanner.eat("*/")
  }

  scanner.offset() > start
}

// Reads a name that starts right here, with no space before it.
pub fn read_name(edit scanner: Scanner, what: Str) -> Text {
  name = scanner.eat_while(name_bytes)
  if name.is_empty() { fail scanner.error("expected {what}") }
  name
}
