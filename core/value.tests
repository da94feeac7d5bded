expect Value.parse("#1a73E8") == :color(Color { red: 0x1a, green: 0x73, blue: 0xe8 })
expect Value.parse("#1a73e880") == :color(Color { red: 0x1a, green: 0x73, blue: 0xe8, alpha: 0x80 })
expect Value.parse("#f80") == Value.parse("#ff8800")
expect Value.parse("#f804") == Value.parse("#ff880044")
expect Value.parse("12px") == :size(12)
expect Value.parse("-0.125px") == :size(-0.125)
expect Value.parse("0") == :size(0)

test "anything else is refused, and never rounded" {
  text = each(
    "",
    "#",
    "#12",
    "#12345",
    "#1234567",
    "#ggg",
    "12",
    "px",
    "1em",
    "blue",
    "0.0001px",
    "1.0000px",
    "1e3px",
    "1E3px",
    "1.5e0px",
    "99999999999999999999px",
  )
  expect Value.parse(text) is none
}

test "a value reads back as it's printed" (value: Value) { expect Value.parse("{value}") == value }

// Works out a size in thousandths of a pixel, from a sign, digits and up to three decimals.
fn plain_size(number: Str) -> Int? {
  unsigned = number.strip_prefix("-") else number.trim_prefix("+")
  (whole, after_point) = unsigned.cut('.')
  decimals = after_point else ""
  digits = whole + decimals
  if digits.is_empty() or decimals.size > 3 or not digits.bytes.all(byte => byte.is_digit()) {
    return none
  }

  size = (try digits.to_int()) * 10.pow(3 - decimals.size)
  if number.starts_with("-") { -size } else { size }
}

test "every short spelling of a size is read just as a plain reader does" {
  var numbers: List<Text> = [""]
  for _ in 0..6 {
    numbers = numbers.flat_map(start => ["0", "7", ".", "-", "+", "e"].map(last => start + last))
    for number in numbers {
      expected = plain_size(number).map(size => Value.size(Pixels.units(size)))
      expect (number, Value.parse("{number}px")) == (number, expected)
    }
  }
}
