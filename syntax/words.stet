// The words and comments of a style sheet.

import scan { Scanner }

pub const name_bytes = ascii_set_where(c => c.is_letter() or c.is_digit() or c is '-' | '_')

const byte_order_mark = "\u{feff}"

// Returns a sheet as an editor shows it. The scan package only ends a line or a comment at an LF,
// and would count a byte order mark as a column. `compile` only passes valid UTF-8, so nothing is
// lost.
pub fn plain_text(source: [u8]) -> Text {
  source.utf8_lossy().trim_prefix(byte_order_mark).replace("\r\n", "\n").replace("\r", "\n")
}

pub fn new_scanner(source: Str) -> Scanner {
  scan.new(source, scan.Comments { line: "//", open: "/*", close: "*/" })
}

// Skips white space and comments, and returns the next byte. The scan package just stops at a
// comment that's never closed, so call this before failing anywhere that a comment may stand.
pub fn skip_gap(edit scanner: Scanner) -> u8? {
  claim scanner.remaining() <= old scanner.remaining()

  next = scanner.skip_to_token()
  if scanner.rest.starts_with("/*") { fail scanner.error("this comment is never closed") }
  next
}

// Reads punctuation that has to come next, after any white space and comments.
pub fn expect_mark(edit scanner: Scanner, mark: Str) {
  claim if succeeds { scanner.remaining() <= old scanner.remaining() - mark.size }

  _ = skip_gap(edit scanner)
  scanner.expect_token(mark)
}

// Skips the `/* */` comments that start right here, but no white space. Returns whether it found
// any.
pub fn skip_block_comments(edit scanner: Scanner) -> Bool {
  claim scanner.remaining() <= old scanner.remaining()

  start = scanner.offset()
  while scanner.rest.strip_prefix("/*") is some(inside) and inside.contains("*/") {
    _ = scanner.eat("/*")
    _ = scanner.eat_until_text("*/")
    _ = scanner.eat("*/")
  }

  scanner.offset() > start
}

// Reads a name that starts right here, with no space before it.
pub fn read_name(edit scanner: Scanner, what: Str) -> Text {
  name = scanner.eat_while(name_bytes)
  if name.is_empty() { fail scanner.error("expected {what}") }
  name
}
