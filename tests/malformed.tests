import random
import /core/widget { Widget }
import /style_resolver { Sheet }

const sample = """
  @token ink: #000; @token text: $ink; @token gap: 1.5px;  // Tökens.
  @theme dark \{ ink: #fff8; } @theme night extends dark \{ gap: 0 }
  @mode d=compact \{ gap: 1px } @mode c = high \{ text: $ink; }
  @inherited color: $text; /* and */ @property padding: $gap;
  @pass-down d; @pass-down e;
  A#b.c:d > *:!e B, .c \{ color: $ink; padding: -2px }
  """

fn use_sheet(source: Str, path: [Widget]) {
  sheet = Sheet.compile(source) catch e {
    expect 1 <= e.line <= source.count("\n") + 1 and e.column >= 1 and not e.message.is_empty()
    return
  }

  style = sheet.resolve(path) catch _ {
    expect path.is_empty()
      or path.any(widget => widget.theme is not none or not widget.modes.is_empty())
    return
  }

  for property in style.properties {
    expect sheet.explain(path, property.name).starts_with(property.name)
  }
}

test "a damaged sheet either works or is refused at a line that it has" (seed: u64, noise: Text) {
  var rng = random.new(seed), chars = sample.char_list()
  spares = (sample + noise).char_list()
  for _ in 0..=rng.below(3) {
    at = rng.below(chars.size)
    chars.remove_range(at, min(at + rng.below(4), chars.size))
    if rng.below(2) == 0 { chars.insert(at, spares[rng.below(spares.size)]) }
  }

  use_sheet(chars.map(char => "{char}").join(""), [Widget { type_name: "B", classes: ["c"] }])
}

test "so does a sheet that's cut off anywhere" {
  for size in 0..=sample.size {
    use_sheet(sample.first_bytes(size), [Widget { type_name: "B" }])
  }
}

test "any path is either resolved or refused" (path: List<Widget>) { use_sheet(sample, path) }
