// The values that tokens and properties have: colors and sizes.

import codec

// An alpha of 255 is opaque.
pub data Color { red: u8, green: u8, blue: u8, alpha: u8 = 255 }

pub type Pixels = Decimal(3)
pub type Value = color(Color) | size(Pixels)
pub type ValueKind = color | size

pub fn Value.kind(self) -> ValueKind {
  match self {
    :color(_) => :color
    :size(_) => :size
  }
}

// Reads a color such as #1a73e8, or a size such as -1.5px.
pub fn Value.parse(text: Str) -> Value? {
  if text.strip_prefix("#") is some(digits) { return :color(try parse_color(digits)) }
  if text == "0" { return :size(0) }
  :size(try parse_pixels(try text.strip_suffix("px")))
}

// `Pixels.read` alone would also take an exponent, and zeros after the third decimal.
fn parse_pixels(number: Str) -> Pixels? {
  if number.has('e') or number.has('E') { return none }
  if number.cut('.').1 is some(decimals) and decimals.size > 3 { return none }
  Pixels.read(number)
}

// Reads rgb, rgba, rrggbb or rrggbbaa. In the short forms, each digit stands for two.
fn parse_color(digits: [u8]) -> Color? {
  channels = match digits.size {
    3 | 4 => try codec.from_hex(digits.flat_map(digit => [digit, digit]))
    6 | 8 => try codec.from_hex(digits)
    else => return none
  }

  Color { red: channels[0], green: channels[1], blue: channels[2], alpha: channels.get(3) else 255 }
}

pub Value is Shown {
  fn text(self) -> Text {
    match self {
      :color(color) => {
        alpha = if color.alpha == 255 { "" } else { color.alpha.hex(2) }
        "#{color.red.hex(2)}{color.green.hex(2)}{color.blue.hex(2)}{alpha}"
      }
      :size(pixels) => "{pixels.text().without_trailing_zeros()}px"
    }
  }
}
