expect Value.parse("#1a73E8") == :color(Color { red: 0x1a, green: 0x73, blue: 0xe8 })
expect Value.parse("#1a73e880") == :color(Color { red: 0x1a, green: 0x73, blue: 0xe8, alpha: 0x80 })
expect Value.parse("#f80") == Value.parse("#ff8800")
expect Value.parse("#f804") == Value.parse("#ff880044")
expect Value.parse("12px") == :size(12)
expect Value.parse("-0.125px") == :size(-0.125)
expect Value.parse("0") == :size(0)

test "anything else is refused, and never rounded" {
  text = each(
    "",
    "#",
    "#12",
    "#12345",
    "#1234567",
    "#ggg",
    "12",
    "px",
    "1em",
    "blue",
    "0.0001px",
    "99999999999999999999px",
  )
  expect Value.parse(text) is none
}

test "a value reads back as it's printed" (value: Value) { expect Value.parse("{value}") == value }
